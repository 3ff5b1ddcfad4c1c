import ./level { LawnName, Level }

fn garden() -> Puzzle { Puzzle(LawnName { level: :garden, number: 1 }) }

test "a clue is crossed by growth that comes too soon, not yet if it comes too late, and open until it comes" {
  soils: List<Soil> = [:untouched, :used(1, 0), :used(2, 0), :used(4, 0), :barren(4)]
  expect soils.map(it => standing(:mushrooms, it, 4))
    == [:open, :crossed, :crossed, :fits, :crossed]
  expect soils.map(it => standing(:spent, it, 4)) == [:open, :fits, :fits, :not_yet, :fits]
  expect soils.map(it => standing(:untouched, it, 4))
    == [:fits, :crossed, :crossed, :crossed, :crossed]
  expect soils.map(it => standing(:dated(2), it, 4)) == [:open, :crossed, :fits, :not_yet, :not_yet]
}

test "the starts alone solve a lawn, and so does the year of every cell" {
  puzzle = garden()
  expect not Theory(puzzle, growth.no_spores(puzzle.lawn)).is_solved
  expect Theory(puzzle, puzzle.truth.starts).is_solved
  full = Theory(puzzle, puzzle.truth.history.map(soil => soil.year()))
  expect full.is_solved and full.ring_count() == 2 and full.count(:fits) == full.clue_count()
}

test "explaining every clue with too many rings doesn't solve a lawn" {
  puzzle = garden()
  var written: Spores = copy puzzle.truth.starts
  for cell, soil in puzzle.truth.history {
    if soil is :untouched and puzzle.clues[cell] is none { written[cell] = puzzle.now }
  }

  theory = Theory(puzzle, written)
  expect theory.count(:fits) == theory.clue_count() and not theory.is_solved
}

test "a year is overrun only if a ring gets there sooner" {
  puzzle = garden()
  var written = growth.no_spores(puzzle.lawn)
  (written[0], written[1], written[2]) = (1, 2, 4)
  theory = Theory(puzzle, written)
  expect [0, 1, 2, 3].map(cell => theory.is_overrun(Size(cell))) == [false, false, true, false]
  expect theory.ring_count() == 1
}
