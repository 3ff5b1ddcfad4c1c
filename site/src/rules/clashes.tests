import random
import ./game { Game }
import ./helpers { address_of, blank, cell_at, jot_at, write_at }
import ./level { Level }
import ./sheet { Sheet }

// Each clash, after its row and cell.
fn found(game: Game) -> List<(Int, Int, Clash)> {
  var all = List<(Int, Int, Clash)>()
  for at, clash in game.clashes() {
    (row, cell) = address_of(game.puzzle.lawn.places[at], game.puzzle.lawn.radius)
    if clash is some(why) { all.push((row, cell, why)) }
  }

  all
}

test "a list clashes only if all of it does" {
  var game = blank(:courtyard, 1)
  jot_at(edit game, 5, 5, [:year(1), :year(2)])
  expect found(game) == []
  jot_at(edit game, 3, 3, [:year(1), :year(2)])
  expect found(game) == [(3, 3, :too_early_for(cell_at(game, 2, 2)))]
  jot_at(edit game, 3, 3, [:year(3)])
  expect found(game) == []
  jot_at(edit game, 3, 3, [:barren])
  expect found(game) == [(3, 3, :barren_with_one_fungus)]
}

test "a true year clashes until it's noted barren, and then needs two rings to meet there" {
  var game = blank(:garden, 17)
  write_at(edit game, 4, 5, 3)
  expect found(game) == [(4, 5, :too_early_for(cell_at(game, 3, 4)))]
  jot_at(edit game, 4, 5, [:barren])
  expect found(game) == []
  write_at(edit game, 5, 5, 3)
  write_at(edit game, 5, 6, 3)
  expect found(game) == []
  write_at(edit game, 3, 5, 4)
  expect found(game) == [(4, 5, :barren_with_no_meeting)]
}

test "spent soil fits this year only if it's noted barren" {
  var game = blank(:garden, 1)
  write_at(edit game, 5, 7, 4)
  expect found(game) == [(5, 7, :against(:spent))]
  jot_at(edit game, 5, 7, [:barren])
  expect found(game) == []
}

test "starts that outnumber the fungi all clash" {
  var game = blank(:garden, 17)
  write_at(edit game, 5, 4, 1)
  write_at(edit game, 5, 5, 1)
  expect found(game) == []
  write_at(edit game, 5, 6, 1)
  expect found(game) == [4, 5, 6].map(cell => (5, cell, Clash.too_many_starts(3)))
  write_at(edit game, 5, 6, 4)
  expect found(game)
    == [(5, 5, :too_early_for(cell_at(game, 5, 6))), (5, 6, :too_late_for(cell_at(game, 5, 5)))]
}

test "a start that clashes for another reason still counts" {
  var game = blank(:garden, 17)
  for (row, cell) in [(5, 4), (5, 5), (9, 1)] { write_at(edit game, row, cell, 1) }
  expect found(game) == [
    (5, 4, :too_many_starts(3)),
    (5, 5, :too_many_starts(3)),
    (9, 1, :too_early_for(cell_at(game, 8, 1))),
  ]
}

test "Barren can't be on mushrooms or untouched soil, or on a cell that may only be untouched" {
  var game = blank(:garden, 17)
  jot_at(edit game, 1, 1, [:barren])
  jot_at(edit game, 1, 3, [:untouched, :barren])
  jot_at(edit game, 5, 9, [:year(4), :barren])
  expect found(game) == [
    (1, 1, :barren_on(:untouched)), (1, 3, :barren_with_no_meeting), (5, 9, :barren_on(:mushrooms)),
  ]
}

test "Untouched counts as next year, and a written year hides it" {
  var game = blank(:garden, 17)
  jot_at(edit game, 4, 7, [:untouched])
  expect found(game) == [(4, 7, :too_late_for(cell_at(game, 4, 6)))]
  write_at(edit game, 4, 7, 3)
  expect found(game) == []
}

test "nothing clashes on a blank lawn, or on one where all that's put down is true" {
  set_time_limit(120s)
  puzzle = blank(each(Level.all), each(1, 17, 110)).puzzle
  expect Game(puzzle, Sheet.blank(puzzle)).clashes().all(clash => clash is none)
  var rng = random.new(1)
  for _ in 0..30 {
    var written = growth.no_spores(puzzle.lawn), jotted = Set<(Cell, Note)>()
    share = rng.float()
    for cell, soil in puzzle.truth.history {
      if soil is :barren(_) { jotted.add((cell, :barren)) }
      if rng.chance(share) { written[cell] = soil.year() }
      if not rng.chance(share) { continue }
      jotted.add((cell, soil.year().map(year => Note.year(year)) else Note.untouched))
      if rng.chance(0.5) { jotted.add((cell, :year(Year(rng.between(1, puzzle.now))))) }
    }

    game = Game(puzzle, Sheet { years: written, notes: jotted })
    expect game.notes == jotted and game.clashes().all(clash => clash is none)
  }
}
