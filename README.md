# Broken Fairy Rings

A puzzle on a hexagonal lawn. Fungi have been spreading for years, and all that's left to see is some arcs of mushrooms, a few cells of spent or untouched soil, and a few ages. Work out where and when each ring began, and then scrub through the lawn's history.

It's a web page, written in Stet and drawn on a 2D canvas. Stet's pages are experimental, and this one has been tried only in Chromium.

    stet run --watch       # serves it at http://127.0.0.1:8080 (needs Node 22.15 or later)
    stet test              # runs the tests, most of the page's in Chromium
    stet test --scripts    # also plays the built site in a Chromium that's killed, or loses its GPU
    stet prove             # proves the claims
    stet release           # writes the site to site/dist

## How to play

Pick a cell, and write the year that it was reached. A ring grows from there and fills in the later years, and the clues that it reaches get ticks and crosses. Write an earlier year beside a start to trace its ring back, or drag a year to move it. You've won when every clue fits with no extra rings. The slider shows any earlier year, of your own guess or of the true history.

"Fill in the years by hand" hides the rings, ticks and crosses until your starts are right, and "Hide the ages" turns labels into plain spent soil. In any case, you can pencil in what a cell may be, or note it as barren, and a cell where you've broken the rules gets a triangle and a reason. There's also Undo, a Hint that goes one step at a time, and keys for playing without a mouse.

There are five levels, with one to five fungi, and 9,999 lawns in each. A lawn's address, such as `?lawn=orchard-12`, gives everyone the same puzzle. Your years and notes are kept in the browser.

## The rules

1. A fungus starts in one cell, and spreads a step outward every year, around paving stones.
2. It never enters soil that has been used.
3. Mushrooms stand only on the ground that it took this year.
4. A cell that two fungi reach in the same year goes barren, and spreads nothing.
5. Every other used cell is a start, or follows a neighbor by exactly one year.
6. Clues are added until every start is deducible.

The brief leaves some things open, and they're settled like this.

- The player is told the present year and the number of fungi. *Deducible* means that only one choice of starts, of that number or fewer, fits the clues. It doesn't promise a short chain of reasoning.
- A fungus can't start in soil that another has reached, even in that same year.
- Barren soil has no mushrooms, and its clue says "spent" or gives its year.
- An age is shown as the year that it gives, so that all the lawn's numbers count the same way. Picking the cell gives both. An age may fall on a start.
- The starts decide every other year, so the right starts win, even with false years elsewhere, and the other cells needn't be written.
- A cross says that the rings, as they stand, get to a clue too soon or leave its mushrooms barren. True years can draw one, if a ring that isn't placed or traced back yet would get in the way.
- A clue that a ring reaches too late gets no cross. It has a "not yet" mark, which shows when crosses do. Spent soil with this mark may instead be where another ring meets yours this year, so a true year can draw the mark. What's visible can't tell the two apart.
- The advice goes only by what the player can see. When it can't tell what's amiss, it offers each thing that might be: an earlier year, another ring, or moving or rubbing out a start.
- It doesn't say that crossed years "may still be right" if any written year, a start or not, is ruled out by the clue in its own cell. That's any year on untouched soil, any but the present on mushrooms, and any but a label's own on that label. Spent soil rules out none, even where it's a hidden label. It checks no further, so it may still say that of years that a neighbor's clue rules out.
- The clues are about the present. Until the lawn is solved, an earlier year shows them faintly, marks of mushrooms included, with no ticks or crosses.
- Rows are numbered from the top, and a row's cells are counted from the left, stones included. The picked cell's address shows beside the lawn.
- The lawn and the writing buttons fit together on a screen of 800 by 360. On one of 390 by 800, so does the reason for a clash, which changes places with the advice while that cell is picked.
- Undo goes back up to 1,000 steps, and a drag or a hint is one step. It ends on leaving a lawn.
- If the browser resets its graphics, the lawn and the key are painted again, and the game and Undo are as they were.
- Tabs that are open on the same lawn share its years and notes. When one changes them, the others' Undo starts afresh.

### Saving

- Years, notes, solved lawns and both switches outlast a browser that's killed two seconds after the change. They come back a moment after the page opens. Until then it may show them as they were up to a minute before the kill, and a change that's made in that moment may be lost.
- If there's no room to save, a notice says so, and the tab keeps its work. Its first change once there's room saves all of that, and the notice goes.
- If two tabs changed the same lawn meanwhile, **the first to save wins.** The other tab takes up that lawn's years and notes in place of its own unsaved ones, though a lawn that it solved still counts. The same goes for a switch.
- Earlier versions saved in the browser's plain storage. That's still read, and is never changed. A lawn or a switch goes by it until it's changed in this version.

These must always hold.

- Progress that any earlier version saved still opens.
- Work on one lawn never undoes another's, unless two tabs save at the same moment.

### Notes

- With Pencil on (N), the digits and year buttons toggle pencilled years in the picked cell, and Rub out clears the notes showing there. Untouched (U) and Barren (B) toggle with Pencil on or off.
- Pencilled years and Untouched list what the cell may be. A written year hides and freezes them until it's rubbed out or dragged away. Barren shows either way.
- Drags and hints leave notes alone, and no note can be changed during a drag.
- Each change of notes is one Undo step, in order with the years, and Start over clears both in one step. Notes are saved and shared between tabs, as years are. The Pencil switch is each tab's own, and is off after a reload.
- Notes show, on the lawn and in the picked cell's description, only in the present year of an unsolved lawn. From an earlier year, the buttons and keys act as they would in the present, and a change returns there.

### Clashes

A cell's *options* are its written year; failing that, its pencilled years and Untouched; failing that, whatever fits its clue, or anything if it's unmarked. Untouched counts as next year. Spent soil fits this year only if it's noted Barren, whoever's options they are. With rings shown or by hand, there are four clashes.

1. None of the player's options for a cell fits its clue.
2. All of a cell's options are two or more years before all of a neighbor's, and the earlier cell isn't noted Barren. Each of the two clashes if its options are the player's.
3. A Barren note is on mushrooms, untouched soil or a lawn with one fungus, or its cell has no option, up to this year, for which two neighbors may be one year earlier.
4. A written year without a Barren note must be a start if no neighbor may be one year earlier. If these outnumber the fungi, they all clash.

In 3 and 4, neighbors noted Barren don't count. A clashing cell has a triangle, which shows when notes do. The panel counts these cells, and picking one gives its lowest-numbered reason, which for 2 names the first such neighbor in reading order. Like the tallies, the count and the reason are about the present, whichever year the slider shows.

These must always hold.

- If every barren cell, and no other, is noted Barren, written years are true, and each pencilled list includes the truth, nothing clashes.
- Clashes go only by what the player can see, never by the answer.
- Notes and clashes never change the rings, ticks, crosses, tallies, advice, hints or win, and progress that was saved before there were notes still opens.

### Hiding the ages

- "Hide the ages" turns as many of a lawn's labels into spent soil as can be, while every start stays deducible. Rule 6 outranks hiding them all, so some lawns keep a label or more, and a few keep every one. The panel says how many are hidden.
- If there are several ways to hide that many, the choice goes by where the labels are, so it's the same for everyone.
- A hidden label is spent soil in every way, with rings shown or by hand.
- The switch is off at first, and applies to every lawn. It's saved and shared between tabs, and isn't part of the address. A lawn that's solved with it on counts as solved.
- Flipping it keeps the years, the notes, the picked cell, the slider's year, Undo and Redo, and isn't an Undo step.
- Finding which labels can go may take a while on a large lawn. One that's opened with the switch on doesn't show until that's done. One that's already in play keeps its labels meanwhile, and the panel says "Hiding the ages…".

These must always hold.

- The switch moves no stone or start, and changes no clue but a label. With it off, every lawn is as it was before there was a switch, and progress that was saved then still opens.
- Until the lawn is solved, only a hint can give away a hidden label's year.

## What's proved

These hold for every lawn and every input, whenever the code returns. They're proved of the rules, and of the list of what to draw in each cell. The page around them is only tested: what each button, key and switch does, the painting, the sentences, and the browser's storage.

**The puzzle**

- **A lawn has every unpaved place just once,** and no other. Cells are neighbors just when they touch (`lawn.stet`, `hex.stet`).
- **Every history keeps rules 1, 2, 4 and 5,** both the true one and the one that grows from the player's years (`growth.stet`).
- **Every clue is true** of the lawn's history, so a mark of mushrooms is always on this year's ground, and never on barren ground (`puzzle.stet`, `clues.stet`).
- **Every puzzle has just one answer.** No other starts explain its clues with as many fungi or fewer. The search for a rival answer skips most of the possibilities, and it's proved to miss none (`rivals.stet`).
- **A puzzle has its level's size, year and number of fungi,** and each fungus has at least one cell of marked mushrooms (`puzzle.stet`).
- **Hiding the ages changes no stone, start or history, and no clue but a label,** which turns to spent soil. What's left is a puzzle, so all that's said of puzzles and games here holds of it, including that it has just one answer (`puzzle.stet`).
- **As many ages are hidden as can be.** No way of turning more labels to spent soil leaves just one answer (`ages.stet`).
- **A lawn's address reads back as that lawn's name** (`level.stet`). That a name goes on giving the same puzzle is only tested.

**The game**

- **The game is won just when the years give the true starts,** and no year is being dragged. They then give the true history too (`game.stet`, `theory.stet`).
- **A clue is ticked just when it fits,** and crossed just when the rings get there too soon or leave its mushrooms barren. Spent soil is never crossed. Any other clue that a ring reaches, and no clue that none does, is "not yet" (`theory.stet`). The tick of untouched soil is counted, but isn't painted.
- **"Not yet" has just two meanings.** The clue was really reached sooner than your ring reaches it, or it's spent soil where two rings met this year (`theory.stet`).
- **At least one thing that the advice offers is what the lawn needs,** while your rings are shown and aren't right. The other things that it offers may not help. If it offers only to move or rub out a start, then a start really has a false year. It says that no clue is against you only if your rings fit every clue that they reach. It never offers more rings than the lawn has, and by hand it says only whether the lawn is blank (`advice.stet`).
- **Crossed years "may still be right"** just when each written year could fit the clue in its own cell, and the advice offers more than moving or rubbing out a start. If it leaves that out, some written year really is false (`advice.stet`).
- **Hints lead to the answer,** from any years at all, in at most two for each cell. A hint is written in the cell that it names, and changes no other. It never names a false year, and never changes a true one (`hints.stet`, `game.stet`).
- **Writing changes just the selected cell, and a drag moves just one year,** to a blank cell. A drag that's canceled leaves every year as it was, and a year can be lifted just when it shows (`game.stet`, `art/scene.stet`).
- **Undo brings back all of the years and notes from before the latest change,** whatever made it in this tab. Redo reverses an Undo, and Undo a Redo. The proof looks one step each way, and takes extra/undo as Stet supplies it. Longer runs are only tested.
- **The slider shows the lawn as it stood in that year,** grown by the rules from what's written. The rings' mushrooms are on that year's ground alone, which is rule 3. By hand, there are no rings, ticks, crosses or marks of "not yet" (`game.stet`, `art/scene.stet`). Which color a cell gets, and which cells are drawn as starts, aren't proved.
- **Hiding or showing the ages keeps all that the player has done:** the years, notes, picked cell, slider's year, Undo and Redo, and also the rings and the win. The ticks, crosses and clashes then go by the new clues (`game.stet`). That the page picks the clues that match the switch is only tested.
- **Saving one lawn's years and notes leaves the others' alone,** and a solved lawn stays solved (`notebook.stet`). That's proved of what's handed to the browser, which can lose a save if two tabs make one at the same moment.
- **A lawn has its latest years and notes,** which are an earlier version's if this one hasn't changed them. Work that there was no room for is given up only for another tab's on the same lawn, and saving it late undoes nothing that the other tab saved on any lawn (`notebook.stet`). That the page hears of the other tab's save in time is only tested, and so are the switches.
- **A lawn opens with its saved years and notes,** leaving out all of the years, or all of the notes, if they can't be that lawn's (`game.stet`). Telling which notes can be a lawn's is only tested.

**Notes and clashes**

- **Making or removing a note changes just that note, in the picked cell.** Rubbing out clears just the cell's notes that aren't hidden by a written year, which freezes all but Barren. A change returns to the present. Writing, drags and hints leave every note alone, and Start over clears them all (`game.stet`).
- **Changing a note never changes the years, the rings or the win,** or any clue's tick or cross. The same goes for another tab's note, and for undoing or redoing a note while no year is being dragged (`game.stet`). That the tallies, advice and hints take no notice of notes is only tested.
- **A cell clashes just when one of the four rules says so,** and its reason is the lowest-numbered, with the first such neighbor for 2 (`clashes.stet`, against the rules as `clashes_spec.stet` words them).
- **Clashes go only by what the player can see:** the lawn, the year, the level's number of fungi, the clues, the written years and the notes that those don't hide (`game.stet`).
- **The truth never clashes.** If just the barren cells are noted Barren, written years are true, and each list that shows includes the truth, no cell clashes (`clashes_proof.stet`).
- **Notes and clashes show just in the present of an unsolved lawn,** with rings shown or by hand (`art/scene.stet`).

The claims and the code share a few small definitions, which are only tested: the year in which a cell was reached, the year in which it has mushrooms, which soil each kind of clue fits, and the counting of rings, crosses and labels.

## What's only tested

- That making a puzzle ends, with only a few ages. The tests try a sample, and all 49,995 lawns have been made once, as native code. On the hardest level it usually takes under a second, and now and then a few.
- That hiding the ages ends. It too has been done once for every lawn, as native code. On the hardest level that usually takes a tenth of a second, and under one for 99 lawns in 100. The slowest, Common 1471, takes under four seconds, or about twenty in the tests' Chromium.
- That an address gives everyone the same puzzle. The stones, clues and starts of 269 lawns are pinned, from every level, with their ages shown and hidden, both as native code and as the JavaScript that players get (`addresses.tests`).
- Several Undos and Redos in a row, against a plain list of the versions of the lawn's years and notes.
- That work outlasts a killed browser, and that every canvas comes back after a graphics reset. The scripts in site/test do both to a real Chromium, with a GPU that's emulated.
- Two tabs whose storage fills and empties at random, against a plain model of what each shows and saves.
- Where the arrow keys move the selection.
- The sentences, including a clash's reason, the tallies, the counts of clashes and hidden ages and the slider's caption, and that each ring has a species.
- All of the page: the painting, the row numbers, the fit on small screens, which change each button, key and drag makes with Pencil on or off, when the rings are hidden, the address bar, the browser's storage, that each earlier version's progress still opens, that a new lawn never shows its hidden labels, and the sharing of years, notes and switches between tabs. The tests read back its words, and some of the canvas's pixels.

The search, and the number of ages that are hidden, are also compared with trying every way to plant some small lawns.

Indexes and arithmetic that aren't proved safe are checked at run time. Only choosing a hint is proved never to panic.

## The code

| In site/src | What it holds |
|-|-|
| rules/ | The lawn, growth, clues, the making and judging of puzzles, hiding ages, hints, advice, notes, clashes and a game's state. It has no vars or views. |
| art/ | What's drawn on the canvas, and how it moves. |
| session.stet | The page's state, and what it saves. |
| The other files | The views, each with its styles and tests. |

A puzzle is made afresh from its name, so any change to the generator changes the lawns behind saved years and shared addresses. `addresses.tests` notices if one of the pinned lawns changes.

Of Stet's parts, the page uses the look, icons, dialog, tooltips, shortcuts and extra/undo. It leaves out extra/zoomable, whose dragging would compete with dragging a year, and widgets/tabs, since the levels are links with addresses of their own.
