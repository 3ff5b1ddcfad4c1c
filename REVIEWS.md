# Reviews

## 2027-01-09, at 8ef4b36

A cell such as (5, 4) is row 5, cell 4. Everything here was seen in the built site, in Chromium.

### Bugs

**1. After the browser resets its graphics, the grass and the paving stones are gone.**

- *Input.* Open Garden 17 in a Chromium that draws canvases on the GPU, and have its GPU process restart, as a driver reset would. I ran it with `--use-angle=swiftshader --enable-unsafe-swiftshader --ignore-gpu-blocklist --enable-gpu-rasterization`, and sent DevTools' `Browser.crashGpuProcess`. The tab lives on, and the browser tells it that its canvas was lost and then restored. Write 1 at (5, 4).
- *Right answer.* The lawn looks as it did. Rings bend around the stones, so the puzzle can't be reasoned out without seeing them.
- *What it did.* The whole lawn went blank, and so did the key's pictures, with no message. The clues and rings came back with the next move, but on an empty background, where a stone looks just like an unmarked cell. Writing, flipping a switch, resizing and waiting didn't bring back the stones. That takes a reload or another lawn, and either one ends Undo. The key's pictures came back only with a reload.

**2. The advice says that a year may be right, when the clue in its own cell rules it out.** This one is minor.

- *Input.* On a blank Garden 17, with both switches off, write 1 on the untouched soil at (2, 3). Or write 1 on the label that says 2, at (6, 5).
- *Right answer.* The advice doesn't say that the year may be right. No other ring could make it so, and the player can see that. README.md has the advice hedge "when it can't tell what's amiss".
- *What it did.* It said, "Your years go against 6 clues, but they may still be right. Try another ring, or moving or rubbing out a start." The same panel said, "What you have here doesn't fit the untouched soil, which was never reached." On the label it said the same of 2 clues.

### For the owner to decide

README.md names each of these, or the choice behind it. I tried them, and they could hurt a player.

1. **A browser that's killed loses recent work, with no warning.** I wrote seven years on Garden 17, four seconds apart, and killed Chromium. Two were there when it reopened. Is plain storage enough?
2. **Another tab can take back a move, even from a different lawn.** While one tab opened a new Courtyard about six times a second, 17 of 200 years written on Garden 17 in another were lost. The two have to save at almost the same moment, so in real play this will be rare.
3. **Start over is final once the lawn is left.** It asks nothing, and sits beside Redo. After Start over, "The lawn after" and "The lawn before", the years and notes are gone and Undo is disabled.
4. **With the ages hidden, the slowest lawn is slow every time.** Common 1471 took 22 seconds to reload, and 12 to come back to from the next lawn, against 2 to open with the switch off. When the switch was flipped in play, its labels stayed for 9 to 16 seconds, and the description and the clash's reason still gave their years.
5. **"Hide the ages" may hide few, or none.** Courtyard 4748 says "0 of 1", Garden 339 "0 of 2" and Orchard 8645 "1 of 4". Hiding more would indeed give each a second answer.
6. **On a 390 by 800 screen, a hint's sentence can be off the bottom.** On Garden 17, write 4 at (5, 5), (6, 4) and (5, 7), write 1 at (6, 6), and press Hint twice. The second hint's true year clashes with a false one, so the screen shows only that the hinted cell "would spread too soon".
7. **By hand, a lawn with false years still wins.** On Garden 17, write 4 at (5, 5) and (6, 5), and 1 at (5, 4), so that three cells clash. Then 1 at (6, 6) solves it.

### What I tried, and found right

- **The proved rules, in the JavaScript that players get.** I read 64 Courtyards, Gardens and Orchards off the page, with ages shown and hidden, and tried every planting with a solver of my own. Each had one answer both ways, only labels changed, and no more could be hidden. Meadows and Commons are too large for that solver.
- **780 random steps in two tabs,** on all five levels, against a model written from README.md: years, notes, drags, hints, Undo, Redo, both switches and reloads. The saved years, the tallies, the count of clashes and whether Undo and Redo could be pressed all agreed. Every reason that showed fitted on 390 by 800.
- **Saved work:** full storage, a frozen tab, a tab brought back by Back, a switch flipped in a tab that had missed a save, and 3,000 saved lawns.
- **The slow hiding:** writing, noting and dragging while it ran, nine quick flips, and leaving for another lawn.
- **The controls:** keys with the help open or after a button was disabled, a drag that ends off the lawn, a second finger, going from one solved lawn to another, odd addresses, and fourteen screen sizes. At 320 wide the page overflows by 10 pixels.

## 2027-01-09, a second review, at fac9516

This one looked where the first didn't, in the built site. **It found no new bug.** The code hasn't changed, so the two above are still open.

### For the owner to decide

1. **"Not yet" can call a ring late when it's exactly on time.** On Garden 1, write the true start, 1 at (5, 4). The spent soil at (5, 7) gets the mark, which the key explains as "your ring is late". But that ring really did get there in year 4, when the other ring met it. The help warns that a true year can draw a cross, and says nothing like that of this mark. Spent soil that went barren in the present year is on 39% of Gardens and 49% of Orchards.
2. **A save that can't be read empties every lawn, with no message.** I cut five characters off what was saved, and another time changed one year to 0. Each time, the page opened with no years and nothing solved, and saved that at once. The old text stays in storage as `notebook.unread`, but the page doesn't offer it. I found no way for the page to spoil a save by itself.
3. **"Play it again" appears just where the winning button was.** On Garden 17 at 1400 by 1050, write 1 at (5, 4), pick (6, 6), click the 1 button, and click again 0.6 seconds later. The solved lawn is cleared, though it still counts as solved, and Undo is offered. A true double click is harmless. On a phone, one tap too many on Hint leaves Meadow 1 for Meadow 2 in the same way.
4. **With the ages hidden, the label that stays may be on a start.** Courtyard 2489 keeps the 1 at (6, 5), and copying it solves the lawn. One Garden (8653) and 30 Orchards, such as 41, keep a label on a start too.
5. **On a touch screen of 390 by 800, Undo and Hint are just off the bottom.** Touch gets larger text and buttons than the tests' window of that size, where they fit. The lawn, the pad and a clash's reason do fit, as README.md promises, with 12 pixels to spare.
6. **Smaller things.** Another tab's year can rename and recolor the rings in this one. In a dark high-contrast theme, the slider's knob can't be seen. With a Russian keyboard layout, the B key does nothing, though Ctrl+Z works.

### What I tried, and found right

- **Meadows and Commons, which the first review couldn't solve.** I ran the built site's worker script in Node, and gave 150 of each, and 100 of each smaller level, to a SAT solver of my own. Each had one answer with the ages shown and hidden, only labels changed, and no more could be hidden.
- **All 29,997 Courtyards, Gardens and Orchards, in that JavaScript.** Each was made and had its ages hidden with no panic, and its history matched my own model of the rules. No two are the same.
- **Touch:** a tap on each of Common 1's 169 places, a tap when zoomed in, a drag, 800 by 360, and the longest reasons for a clash on 390 by 800.
- **A failing browser or network:** storage that's blocked (the page says so, and plays on), a worker script that's missing or is the wrong file, and going offline in play.
- **Leaving and coming back:** Back with no page cache after another tab flipped a switch, leaving Common 1471 in the middle of hiding its ages while another tab wrote on it, and the site in a subfolder.
- **Long play:** after 1,001 changes, just 1,000 Undos and 1,000 Redos. The page's elements and heap barely grew over 150 lawns in one tab.
- **Keys:** with a switch or the slider in focus, the number pad, Caps Lock, digits that need Shift, Escape in the help, and Enter held on Hint.
