# Reviews

## 2027-01-09, at 8ef4b36

A cell such as (5, 4) is row 5, cell 4. Everything here was seen in the built site, in Chromium.

### Bugs

**1. After the browser resets its graphics, the grass and the paving stones are gone.**

- *Input.* Open Garden 17 in a Chromium that draws canvases on the GPU, and have its GPU process restart, as a driver reset would. I ran it with `--use-angle=swiftshader --enable-unsafe-swiftshader --ignore-gpu-blocklist --enable-gpu-rasterization`, and sent DevTools' `Browser.crashGpuProcess`. The tab lives on, and the browser tells it that its canvas was lost and then restored. Write 1 at (5, 4).
- *Right answer.* The lawn looks as it did. Rings bend around the stones, so the puzzle can't be reasoned out without seeing them.
- *What it did.* The whole lawn went blank, and so did the key's pictures, with no message. The clues and rings came back with the next move, but on an empty background, where a stone looks just like an unmarked cell. Writing, flipping a switch, resizing and waiting didn't bring back the stones. That takes a reload or another lawn, and either one ends Undo. The key's pictures came back only with a reload.

**2. The advice says that a year may be right, when the clue in its own cell rules it out.** This one is minor.

- *Input.* On a blank Garden 17, with both switches off, write 1 on the untouched soil at (2, 3). Or write 1 on the label that says 2, at (6, 5).
- *Right answer.* The advice doesn't say that the year may be right. No other ring could make it so, and the player can see that. README.md has the advice hedge "when it can't tell what's amiss".
- *What it did.* It said, "Your years go against 6 clues, but they may still be right. Try another ring, or moving or rubbing out a start." The same panel said, "What you have here doesn't fit the untouched soil, which was never reached." On the label it said the same of 2 clues.

### For the owner to decide

README.md names each of these, or the choice behind it. I tried them, and they could hurt a player.

1. **A browser that's killed loses recent work, with no warning.** I wrote seven years on Garden 17, four seconds apart, and killed Chromium. Two were there when it reopened. Is plain storage enough?
2. **Another tab can take back a move, even from a different lawn.** While one tab opened a new Courtyard about six times a second, 17 of 200 years written on Garden 17 in another were lost. The two have to save at almost the same moment, so in real play this will be rare.
3. **Start over is final once the lawn is left.** It asks nothing, and sits beside Redo. After Start over, "The lawn after" and "The lawn before", the years and notes are gone and Undo is disabled.
4. **With the ages hidden, the slowest lawn is slow every time.** Common 1471 took 22 seconds to reload, and 12 to come back to from the next lawn, against 2 to open with the switch off. When the switch was flipped in play, its labels stayed for 9 to 16 seconds, and the description and the clash's reason still gave their years.
5. **"Hide the ages" may hide few, or none.** Courtyard 4748 says "0 of 1", Garden 339 "0 of 2" and Orchard 8645 "1 of 4". Hiding more would indeed give each a second answer.
6. **On a 390 by 800 screen, a hint's sentence can be off the bottom.** On Garden 17, write 4 at (5, 5), (6, 4) and (5, 7), write 1 at (6, 6), and press Hint twice. The second hint's true year clashes with a false one, so the screen shows only that the hinted cell "would spread too soon".
7. **By hand, a lawn with false years still wins.** On Garden 17, write 4 at (5, 5) and (6, 5), and 1 at (5, 4), so that three cells clash. Then 1 at (6, 6) solves it.

### What I tried, and found right

- **The proved rules, in the JavaScript that players get.** I read 64 Courtyards, Gardens and Orchards off the page, with ages shown and hidden, and tried every planting with a solver of my own. Each had one answer both ways, only labels changed, and no more could be hidden. Meadows and Commons are too large for that solver.
- **780 random steps in two tabs,** on all five levels, against a model written from README.md: years, notes, drags, hints, Undo, Redo, both switches and reloads. The saved years, the tallies, the count of clashes and whether Undo and Redo could be pressed all agreed. Every reason that showed fitted on 390 by 800.
- **Saved work:** full storage, a frozen tab, a tab brought back by Back, a switch flipped in a tab that had missed a save, and 3,000 saved lawns.
- **The slow hiding:** writing, noting and dragging while it ran, nine quick flips, and leaving for another lawn.
- **The controls:** keys with the help open or after a button was disabled, a drag that ends off the lawn, a second finger, going from one solved lawn to another, odd addresses, and fourteen screen sizes. At 320 wide the page overflows by 10 pixels.
