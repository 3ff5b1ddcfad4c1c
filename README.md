# Broken Fairy Rings

A puzzle on a hexagonal lawn. Fungi have been spreading for years, and all that's left to see is some arcs of mushrooms, a few cells of spent or untouched soil, and a few ages. Work out where and when each ring began, and then scrub through the lawn's history.

It's a web page, written in Stet and drawn on a 2D canvas. Stet's pages are experimental, and this one has been tried only in Chromium.

    stet run --watch    # serves it at http://127.0.0.1:8080 (needs Node 22.15 or later)
    stet test           # runs the tests, most of the page's in Chromium
    stet prove          # proves the claims
    stet release        # writes the site to site/dist

## How to play

Pick a cell, and write the year that it was reached. A ring grows from there and fills in the later years, and each clue gets a tick or a cross. Write an earlier year beside a start to trace its ring back, or drag a year to move it. You've won when every clue fits with no extra rings. The slider shows any earlier year, of your own guess or of the true history.

"Fill in the years by hand" hides the rings, ticks and crosses until your starts are right. There's also Undo, a Hint that goes one step at a time, and keys for playing without a mouse.

There are five levels, with one to five fungi, and 9,999 lawns in each. A lawn's address, such as `?lawn=orchard-12`, gives everyone the same puzzle. Your years are kept in the browser.

## The rules

1. A fungus starts in one cell, and spreads a step outward every year, around paving stones.
2. It never enters soil that has been used.
3. Mushrooms stand only on the ground that it took this year.
4. A cell that two fungi reach in the same year goes barren, and spreads nothing.
5. Every other used cell is a start, or follows a neighbor by exactly one year.
6. Clues are added until every start is deducible.

The brief leaves some things open, and they're settled like this.

- The player is told the present year and the number of fungi. *Deducible* means that only one choice of starts, of that number or fewer, fits the clues. It doesn't promise a short chain of reasoning.
- A fungus can't start in soil that another has reached, even in that same year.
- Barren soil has no mushrooms, and its clue says "spent".
- An age is shown as the year that it gives, so that all the lawn's numbers count the same way. Picking the cell gives both.
- The starts decide every other year, so the right starts win, and the other cells needn't be written.
- If two tabs write on the same lawn, the later one's years are kept.

## What's proved

These hold for every lawn and every input, whenever the code returns.

- **Every history keeps rules 1, 2, 4 and 5,** both the true one and the one that grows from the player's years (`growth.stet`). No cell is paved, and cells are neighbors just when they're one step apart (`lawn.stet`).
- **Every clue is true** of the lawn's history, so a mark of mushrooms is always on this year's ground, and never on barren ground (`puzzle.stet`, `clues.stet`).
- **Every puzzle has just one answer.** No other starts explain its clues with as many fungi or fewer. The search for a rival answer skips most of the possibilities, and it's proved to miss none (`rivals.stet`).
- **The player's years are judged right just when they give the true starts.** They then give the true history too (`theory.stet`).
- **A hint never names a false year,** and never says that a true one is wrong (`hints.stet`).

The claims and the code share a few small definitions, which are only tested: the distance between hexagons, the year of a soil, and which soil each kind of clue fits.

## What's only tested

- That making a puzzle ends, with its level's number of fungi and only a few ages. A sample of lawns is tried. On the hardest level it usually takes under a second, and now and then a few.
- That hints lead all the way to the answer.
- The ticks, crosses and tallies, and what the timeline shows for an earlier year.
- All of the page: the drawing, dragging, keys, Undo, addresses and saving. The tests read back its words, and some of the canvas's pixels.

The search is also compared with trying every way to plant some small lawns.

## The code

| In site/src | What it holds |
|-|-|
| rules/ | The lawn, growth, clues, the making and judging of puzzles, and a game's state. It has no vars or views. |
| art/ | What's drawn on the canvas, and how it moves. |
| session.stet | The page's state, and what it saves. |
| The other files | The views, each with its styles and tests. |

A puzzle is made afresh from its name, so any change to the generator changes the lawns behind saved years and shared addresses. A test notices if the first lawns' starts move.

Of Stet's parts, the page uses the look, icons, dialog, tooltips, shortcuts and extra/undo. It leaves out extra/zoomable, whose dragging would compete with dragging a year, and widgets/tabs, since the levels are links with addresses of their own.
