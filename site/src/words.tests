import random
import ./rules/helpers { blank, jot_at, place_at, played, write_at }
import ./rules/level { LawnNumber, Level }

fn advice_for(level: Level, number: LawnNumber, years: [(Int, Int, Year)]) -> Text {
  next_step(played(level, number, years), true)
}

test "a true start that's crossed for want of the other ring isn't called wrong" {
  expect advice_for(:garden, 17, [(5, 4, 1)])
    == "Your years go against 1 clue, but they may still be right. Try another ring, or moving or rubbing out a start."
}

// Both are true years of the same ring, and they leave the mushrooms between them barren.
test "two true years inside an arc are offered an earlier one" {
  expect advice_for(:courtyard, 1, [(3, 3, 3), (3, 4, 3)])
    == "Your years go against 1 clue, but they may still be right. Try an earlier year beside a start, or moving or rubbing out a start."
}

test "a lone ring that's crossed is wrong" {
  expect advice_for(:courtyard, 1, [(4, 2, 2)])
    == "Your years go against 2 clues. Try moving or rubbing out a start."
}

test "a start that its own clue rules out isn't said to be maybe right" {
  expect advice_for(:garden, 17, [(2, 3, 1)])
    == "Your years go against 6 clues. Try another ring, or moving or rubbing out a start."
  expect advice_for(:garden, 17, [(5, 9, 3)])
    == "Your years go against 1 clue. Try an earlier year beside a start, or another ring, or moving or rubbing out a start."
}

test "nor is a year that starts nothing, since a ring gets to its label first" {
  expect advice_for(:garden, 17, [(5, 4, 1), (6, 5, 4)])
    == "Your years go against 1 clue. Try another ring, or moving or rubbing out a start."
}

test "a label rules a year out only while it shows" {
  game = played(:garden, 17, [(6, 5, 1)])
  expect next_step(game, true)
    == "Your years go against 2 clues. Try another ring, or moving or rubbing out a start."
  expect next_step(game.with_clues_of(game.puzzle.with_ages_hidden()), true)
    == "Your years go against 1 clue, but they may still be right. Try another ring, or moving or rubbing out a start."
}

test "this year on mushrooms, and any year on spent soil, may still be right" {
  for (row, cell) in [(5, 2), (5, 7)] {
    expect advice_for(:garden, 17, [(5, 4, 1), (row, cell, 4)])
      == "Your years go against 1 clue, but they may still be right. Try another ring, or moving or rubbing out a start."
  }
}

test "an unfinished lawn is offered only what's open to it" {
  expect advice_for(:garden, 17, [(6, 5, 4)])
    == "Your rings reach 1 clue that they don’t fit yet. Try an earlier year beside a start, or another ring, or moving or rubbing out a start."
  expect advice_for(:garden, 17, [(7, 6, 4)])
    == "No clue is against you. Try an earlier year beside a start, or another ring, or moving or rubbing out a start."
  expect advice_for(:courtyard, 1, [(3, 4, 3)])
    == "Your rings reach 1 clue that they don’t fit yet. Try an earlier year beside a start, or moving or rubbing out a start."
  expect advice_for(:courtyard, 1, [(2, 2, 4)])
    == "No clue is against you. Try an earlier year beside a start, or moving or rubbing out a start."
}

// The first writes 4 on the label that says 3, and the second puts mushrooms on two spent cells.
test "a year that contradicts a clue isn't told that no clue is against it" {
  expect advice_for(:courtyard, 1, [(7, 3, 4)])
    == "Your rings reach 1 clue that they don’t fit yet. Try an earlier year beside a start, or moving or rubbing out a start."
  expect advice_for(:courtyard, 1, [(5, 4, 3)]).starts_with("Your rings reach 2 clues that")
}

test "a stray ring beside the right one can be rubbed out" {
  expect advice_for(:courtyard, 1, [(6, 8, 4), (5, 5, 1)])
    .ends_with("or moving or rubbing out a start.")
}

test "a year that's held over the answer isn't called one ring too many" {
  var game = played(:courtyard, 1, [(5, 4, 1)])
  game.pick_up()
  game.drag_to(place_at(game, 5, 5))
  expect next_step(game, true) == "Every clue fits. Put the year down to finish."
  expect next_step(game, false).starts_with("Each used cell is a start")
}

test "a blank lawn sends the player to an arc" {
  expect advice_for(:courtyard, each(4218, 5195), []).ends_with("Pick one, and write 3.")
}

test "each true start, written alone, is told to try another ring" {
  set_time_limit(120s)
  var crossed = 0
  for level in [Level.garden, :orchard] {
    for number in 1..=40 {
      unplayed = blank(level, number)
      for start in growth.starts(unplayed.puzzle.truth.history) {
        var game = copy unplayed
        game.select(game.puzzle.lawn.places[start.cell])
        game.write(start.year)
        said = next_step(game, true)
        expect said.contains("another ring")
        if game.theory.count(:crossed) == 0 { continue }
        expect said.contains("but they may still be right")
        crossed += 1
      }
    }
  }

  expect crossed > 0
}

// The reason for the last of these cells of Garden 17, each given as (row, cell, year, notes).
fn reason(cells: [(Int, Int, Year?, List<Note>)]) -> Text? {
  var game = blank(:garden, 17)
  for (row, cell, year, jotted) in cells {
    jot_at(edit game, row, cell, jotted)
    write_at(edit game, row, cell, year)
  }

  about_clash(game, try game.clashes()[try game.selected()])
}

test "a clash with a clue says what the clue asks for" {
  expect reason([(5, 9, 3, [])])
    == "What you have here doesn’t fit the mushrooms, which stand on this year’s ground."
  expect reason([(5, 7, none, [:year(4), :untouched])])
    == "What you have here doesn’t fit the spent soil, which was reached before this year, or this year if it’s noted barren."
  expect reason([(1, 1, 4, [:barren])])
    == "What you have here doesn’t fit the untouched soil, which was never reached."
}

test "a clash with a neighbor names it by its year, or else its notes, or else its clue" {
  expect reason([(5, 6, 4, [:year(2)]), (5, 5, 1, [])])
    == "A ring here would spread too soon for your 4 at row 5, cell 6, unless this cell is barren."
  expect reason([(4, 6, none, [:year(1), :year(2)]), (5, 6, 4, [])])
    == "A ring would spread here sooner than you have it, from what you’ve pencilled at row 4, cell 6, unless that cell is barren."
  expect reason([(3, 4, none, [:barren]), (4, 5, 3, [])])
    == "A ring here would spread too soon for the untouched soil at row 3, cell 4, unless this cell is barren."
}

test "a false Barren note, and a start too many, are explained" {
  expect reason([(5, 9, none, [:barren])]) == "A cell with mushrooms can’t be barren."
  expect reason([(5, 5, 1, [:barren])])
    == "Two rings can’t have met here, since it takes two neighbors that may be one year earlier and aren’t barren."
  expect reason([(5, 4, 1, []), (5, 5, 1, []), (5, 6, 1, [])])
    == "No neighbor may be a year earlier, so this must be a start. That makes 3 starts, and the lawn has only 2 fungi."
}

test "every clash has a sentence, whatever is put on the lawn" (seed: u32) {
  var game = blank(:garden, 17), rng = random.new(seed)
  for _ in 0..40 {
    game.select(game.puzzle.lawn.places[rng.below(game.puzzle.lawn.size())])
    year = Year(rng.between(1, 4))
    if rng.chance(0.3) {
      game.write(year)
    } else {
      game.toggle_note([Note.year(year), :untouched, :barren][rng.below(3)])
    }
  }

  for clash in game.clashes() {
    if clash is some(why) { expect about_clash(game, why).ends_with(".") }
  }
}

test "the hidden ages are counted once they're known" {
  puzzle = blank(:orchard, 1).puzzle
  expect ages_hidden(puzzle, none) == "Hiding the ages…"
  expect ages_hidden(puzzle, puzzle.with_ages_hidden()) == "Ages hidden: 2 of 3"
}
