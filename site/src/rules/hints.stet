// Helps a player who's stuck, by one small step.
import ./growth { Start, Year }
import ./lawn { Cell }
import ./puzzle { Puzzle }
import ./theory { Theory }

// A cell, and what should be written there. None means that what's there is wrong.
pub data Hint { cell: Cell, year: Year? }

// A wrong start is dealt with first, and then a ring is traced back by a year.
pub fn next(puzzle: Puzzle, theory: Theory) -> Hint? {
  require theory.written.size == puzzle.lawn.size()
    and theory.story.starts.size == puzzle.lawn.size()

  // A hint never gives a false year, and never rubs out a true one.
  claim if result is some(hint) {
    truth = puzzle.truth.history[hint.cell].year()
    if hint.year is none { theory.written[hint.cell] != truth } else { hint.year == truth }
  }

  for cell, soil in puzzle.truth.history {
    is_a_start = theory.story.starts[cell] is not none
    if is_a_start and theory.written[cell] != soil.year() { return Hint { cell, year: none } }
  }

  missing = try growth.starts(puzzle.truth.history)
    .first_where(start => theory.written[start.cell] != start.year)
  cell = step_back(puzzle, theory, missing)
  Hint {
    cell,
    year: puzzle.truth.history[cell].year() else panic("a ring's cells have been reached"),
  }
}

// A cell of this ring from the year before the earliest that the player knows, beside as many of
// the known cells as can be.
fn step_back(puzzle: Puzzle, theory: Theory, ring: Start) -> Cell {
  history = puzzle.truth.history
  var known = List<Cell>()
  for cell, soil in history {
    :used(year, fungus) = soil else continue
    is_known = theory.written[cell] == year or puzzle.clues[cell] == :mushrooms
    if fungus == ring.cell and is_known { known.push(cell) }
  }

  earliest = known.filter_map(cell => history[cell].year()).min() else puzzle.now
  List
      .filled_by(history.size, cell => cell)
      .filter(cell => history[cell].fruiting_in(earliest - 1) == ring.cell)
      .max_by(cell => puzzle.lawn.neighbors[cell].count(other => known.has(other)))
    else panic("a ring has cells from every year since it began")
}
