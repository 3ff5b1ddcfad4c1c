# Broken Fairy Rings

This is a puzzle that you play in a browser. Fungi have been spreading in rings over a hexagonal lawn for years, and all that's left to see is some arcs of mushrooms, a few cells of spent or untouched soil, and a few labels that give a cell's age. You work out where and when each ring began, and then watch the lawn's history play out.

## Solve your first lawn

You need Stet, and Node 22.15 or later. Run this in the project's folder:

    stet run

Then open http://127.0.0.1:8080/?lawn=courtyard-1. Stet's pages are experimental, and this one has been tried only in Chromium. It's year 4 on this lawn, and one fungus grew here.

    1      . . . . .
    2     . m m m m .        m  mushrooms, reached this year
    3    . m . . s m .       s  spent soil, which is used but bare
    4   . . s . . . m u      u  untouched soil, never reached
    5  u . . . s # m . .     3  a label: reached in year 3
    6   . # . . . # . .      #  a paving stone
    7    # m 3 . # . .       .  unmarked, so it could be anything
    8     u m m # . .
    9      . . . . .

Rows are numbered from the top, and a row's cells are counted from the left, stones included.

1. The cells just inside an arc of mushrooms were reached last year. Click row 3, cell 4, and press 3. A small ring grows from there, and "Clues that fit" says "5 of 18".
2. Trace the ring back a year. Click row 4, cell 5, and press 2. Now "11 of 18" fit.
3. Click row 5, cell 5, and press 1. The lawn is solved, and the page says "Chanterelle began in year 1, at row 5, cell 5".

There are five levels, with one to five fungi, and 9,999 lawns in each. "How to play", at the top of the page, explains the marks and the keys.

## What's proved

Stet's compiler has proved these for every lawn and every move, whenever the code gives an answer. They're about the rules, and about the list of what to draw in each cell. The page that shows them is only tested.

**The puzzles**

- A lawn has each unpaved place once and no other, and two cells are neighbors just when they touch.
- The true history, and the one that grows from your years, both keep the rules of growth. Every clue is true.
- Every puzzle has just one answer, even with its ages hidden.
- A puzzle has its level's size, year and number of fungi, and each fungus has some marked mushrooms.
- Hiding the ages only turns labels into spent soil, and no way of hiding more would leave one answer.
- No two lawns share an address.

**Playing**

- You win just when your years give the true starts and none is being dragged. Your history is then the true one.
- Each clue gets the tick, cross or "not yet" that the rules below give it. "Not yet" always means that the clue was really reached sooner, or that it's spent soil where two rings met this year.
- While your rings show and aren't right, at least one thing that the advice offers is needed. If it offers only to move or rub out a start, a start really has a false year. It never offers more rings than the lawn has, and says that no clue is against you only if your rings fit all that they reach.
- The advice says that crossed years "may still be right" just when the rules below say so. If it leaves that out, one of your years is false.
- Hints solve a lawn from any position, in at most two for each cell. A hint changes only the cell that it names, never gives a false year, and never changes a true one.
- Writing changes only the picked cell. You can lift a year just when it shows, a drag moves only that year to a blank cell, and a canceled drag changes no year.
- One Undo brings back all the years and notes from before the latest change. One Redo reverses it, and one Undo reverses that. This takes Stet's own undo library as it comes.
- The slider shows the lawn as it stood in that year, with its rings' mushrooms on that year's ground alone. By hand, no ring, tick, cross or "not yet" shows, and the advice says only whether the lawn is blank.
- Hiding or showing the ages keeps all that you've done, and the marks and clashes then go by the new clues.

**Notes and clashes**

- Toggling a note changes only that note, and Rub out clears only those that show in the picked cell. Both return to the present. Start over clears every note, and writing, drags and hints touch none.
- Notes and clashes show just in the present year of an unsolved lawn.
- A change of notes never changes the years, rings, ticks, crosses or win. That includes another tab's note, and undoing or redoing one while no year is being dragged.
- A cell clashes just when the rules below say so, and has the reason that they give it. Clashes go only by what you can see, and the truth never clashes.

**Saving**

- Saving one lawn leaves the others alone, and a solved lawn stays solved. That's proved of what's handed to the browser, and not of what the browser does with it.
- Looking up a lawn gives its latest years and notes, which are an earlier version's if this one hasn't changed them. It opens with those, but without all of the years, or all of the notes, if they can't be that lawn's.
- Work that there was no room to save is given up only for another tab's work on the same lawn. Saving it late undoes nothing that the other tab saved on any lawn.

## What's only tested

- The whole page is only tested: what each button, key, switch and drag does, every sentence and count, the painting, the rings' colors, which cells are drawn as starts, the address bar, and the fit on small screens. The tests play it, and read back its words and some of its pixels.
- So is the browser's storage: that earlier versions' progress opens, that the switches are saved, and that tabs hear of each other's work in time, even as storage fills and empties. Scripts also kill a real Chromium, and reset its emulated graphics card.
- Tests show that an address keeps its puzzle, for 269 lawns from all levels, with their ages shown and hidden.
- Tests compare longer runs of Undo and Redo, and the search for a second answer, with slow and simple versions. They also check that the tallies, advice and hints ignore notes, that the page picks the clues that match "Hide the ages", and that a new lawn never shows a hidden label.
- The proofs rest on a few small definitions that are only tested: when a cell was reached, when it has mushrooms, which soil each clue fits, which notes a lawn can have, and how rings, crosses and labels are counted.
- It isn't proved that making a puzzle or hiding its ages ever ends, or that a puzzle needs only a few labels. Both jobs have been run once for all 49,995 lawns, outside the browser. On the hardest level, making a lawn usually takes under a second and now and then a few, and hiding its ages usually takes a tenth. The slowest to hide, Common 1471, takes about twenty seconds in the tests' Chromium.
- Only choosing a hint is proved never to panic. Elsewhere, any index or sum that isn't proved safe is checked as the page runs.

## The rules

### What must always hold

- Every start is *deducible*, which means that only one choice of starts, with no more fungi than the lawn has, fits the clues. The reasoning may still be long. This outranks hiding every label.
- A lawn's address, such as `?lawn=orchard-12`, gives everyone the same puzzle in every version.
- Progress that any earlier version saved still opens.
- Work on one lawn never undoes another's, unless two tabs save at the same moment.
- The truth never clashes. If just the barren cells are noted Barren, the written years are true, and each pencilled list includes the truth, no cell clashes.
- Clashes go only by what the player can see, and never by the answer.
- Notes and clashes never change the rings, ticks, crosses, tallies, advice, hints or win.
- "Hide the ages" moves no stone or start, and changes no clue but a label.
- Until the lawn is solved, only a hint can give away a hidden label's year.

### Growth and clues

1. A fungus starts in one cell, and spreads a step outward every year, around paving stones.
2. It never enters used soil, and can't start in soil that another has reached, even in that same year.
3. Mushrooms stand only on the ground that it took this year.
4. A cell that two or more fungi reach in the same year goes barren. It spreads nothing and has no mushrooms, so any clue there is spent soil or a label.
5. Every other used cell is a start, or follows a neighbor by exactly one year.
6. Clues are added until every start is deducible. The player is told the year and the number of fungi.

A label shows an age as the year that it gives, and picking its cell gives both. It may fall on a start.

### Playing

- The player picks a cell, whose address then shows, and writes the year that it was reached. A ring grows from there and fills in the later years. An earlier year beside a start traces its ring back, and a year can be dragged. Keys can stand in for the mouse.
- The player wins when every clue fits with no extra rings. So the right starts win, even with false years elsewhere, and the other cells needn't be written.
- A clue that fits gets a tick, which for untouched soil is counted but not painted. A clue gets a cross if the rings get there too soon or leave its mushrooms barren, but spent soil never does. Any other clue that a ring reaches is marked "not yet".
- A true year can draw a cross, if a ring that isn't placed or traced back yet would get in its way. It can also draw "not yet", on spent soil where another ring meets it this year.
- The advice goes only by what the player can see. When it can't tell what's amiss, it offers each thing that might be: an earlier year, another ring, or moving or rubbing out a start.
- It says that crossed years "may still be right" unless it offers only that last remedy, or some written year is ruled out by the clue in its own cell. Untouched soil rules out every year, mushrooms all but the present, a label all but its own, and spent soil none. It doesn't look at neighbors' clues.
- The slider shows any earlier year of the player's rings, which are the true history once the lawn is solved. Until then, an earlier year shows all the clues faintly, with no ticks, crosses or "not yet". The tallies, and the count of clashes and their reasons, stay about the present.
- "Fill in the years by hand" hides the rings and those three marks until the starts are right.
- A hint goes one step toward the answer.
- Undo goes back up to 1,000 steps, and ends on leaving the lawn. A drag, a hint or a change of notes is one step, and so is Start over, which clears both years and notes.
- A new ring takes the least used of six species. A solved lawn lists its rings from the earliest, and offers the next level and a later lawn of its own, where there is one.
- An address that names no lawn opens the one that was open last, or else Courtyard 1.
- The lawn and the writing buttons fit together on a screen of 800 by 360. On one of 390 by 800, so does a picked cell's reason for clashing, which changes places with the advice.
- If the browser resets its graphics, the lawn and the key are painted again, and the game and Undo carry on.

### Notes

- With Pencil on (N), the digits and year buttons toggle pencilled years in the picked cell, and Rub out clears the notes that show there. Untouched (U) and Barren (B) toggle with Pencil on or off. Pencil is each tab's own, and is off after a reload.
- Pencilled years and Untouched list what the cell may be. A written year hides and freezes them until it's rubbed out or dragged away. Barren shows either way.
- Drags and hints leave notes alone, and no note can be changed during a drag.
- Notes show, on the lawn and in the picked cell's description, only in the present year of an unsolved lawn. From an earlier year, the buttons and keys act as they would in the present, and a change returns there.

### Clashes

A cell's *options* are its written year, or else its pencilled years and Untouched, or else whatever fits its clue, which is anything if it's unmarked. Untouched counts as next year. Spent soil fits this year only if it's noted Barren, whoever's options they are. With rings shown or by hand, there are four clashes.

1. None of the player's options for a cell fits its clue.
2. All of a cell's options are two or more years before all of a neighbor's, and the earlier cell isn't noted Barren. Each of the two clashes if its options are the player's.
3. A Barren note is on mushrooms, untouched soil or a lawn with one fungus, or its cell has no option, up to this year, for which two neighbors may be one year earlier.
4. A written year without a Barren note must be a start if no neighbor may be one year earlier. If these outnumber the fungi, they all clash.

In 3 and 4, neighbors noted Barren don't count. A clashing cell has a triangle, which shows when notes do. The panel counts these cells, and picking one gives its lowest-numbered reason, which for 2 names the first such neighbor in reading order.

### Hiding the ages

- "Hide the ages" turns as many of a lawn's labels into spent soil as it can, and the panel says how many. Some lawns keep a label or more, and a few keep them all. If there's a choice, it goes by where the labels are, so it's the same for everyone.
- A hidden label is spent soil in every way, and a lawn that's solved with its ages hidden counts as solved.
- The switch is off at first, applies to every lawn, and isn't part of the address. Flipping it keeps the years, notes, picked cell, slider's year, Undo and Redo, and isn't an Undo step.
- Hiding may take a while on a large lawn. One that's opened with the switch on doesn't show until that's done. One that's in play keeps its labels meanwhile, and the panel says "Hiding the ages…".

### Saving

- Years, notes, solved lawns, "Fill in the years by hand" and "Hide the ages" are kept in the browser, and shared between its tabs. When one tab changes a lawn's years or notes, Undo starts afresh in any other that has it open.
- They outlast a browser that's killed two seconds after the change, and come back a moment after the page opens. Until then it may show them as they were up to a minute before the kill, and a change in that moment may be lost.
- If there's no room to save, a notice says so, and the tab keeps its work. Its first change once there's room saves all of that, and the notice goes.
- If two tabs changed the same lawn or switch meanwhile, the first to save wins. The other tab takes that up in place of its own unsaved work, though a lawn that it solved still counts.
- The earliest versions saved in the browser's plain storage, which is still read and is never changed. A lawn or a switch goes by it until it's changed in a later version.

## The code

The page is written in Stet, and drawn on a 2D canvas.

    stet run --watch       # serves it, and rebuilds it as you edit
    stet test              # runs the tests, most of the page's in Chromium
    stet test --scripts    # also runs site/test, which needs node and chromium on the PATH
    stet prove             # proves the claims
    stet release           # writes the site to site/dist

| In site/src | What it holds |
|-|-|
| rules/ | The rules, with their claims beside them. It has no vars or views. |
| rules/hex, lawn, growth, clues, level | The ground, how fungi spread, what can be seen of them, and the lawns' names. |
| rules/puzzle, gardener, rivals, ages | Making a puzzle with one answer, and hiding its ages. |
| rules/theory, advice, hints, notes, clashes, species | What comes of the player's years and notes. |
| rules/game, and its parts in game/ | One lawn in play. Undo, drags, notes, hints and clashes each have a part. |
| rules/sheet, changes, old_notebook, progress | What's saved. A `Sheet` is one lawn's years and notes. `Progress` is this version's `Changes`, on top of the earliest versions' `OldNotebook`. |
| rules/causality, and files ending in _proof or _spec | Proofs, and the rules as the claims word them. None of this runs, and it's kept apart from the code that it checks. |
| art/ | What's drawn in each cell (scene.stet), how it's painted, and how it moves. |
| session.stet | The game that's on the page, and each change to it. |
| saving.stet | The browser's storage, and other tabs. |
| words.stet, keys.stet | The sentences, and the keyboard's shortcuts. |
| The other .stet files | The views, beginning with app.stet. |
| player.tests, rules/helpers.tests | The tests' ways to play the page and a game. They name a cell by its row and cell, as the page does. |

A puzzle is made afresh from its name, so any change to the generator changes the lawns behind saved years and shared addresses. `addresses.tests` notices if one of its 269 lawns changes.

Of Stet's parts, the page uses the look, icons, dialog, tooltips, shortcuts and extra/undo. It leaves out extra/zoomable, whose dragging would compete with dragging a year, and widgets/tabs, since the levels are links with addresses of their own.
