// Helps a player who's stuck, by one small step.
import ./causality
import ./growth { Soil, Start, Year }
import ./lawn { Cell }
import ./puzzle { Puzzle }
import ./theory { Theory }

// A cell, and what should be written there. None means that what's there is wrong.
pub data Hint { cell: Cell, year: Year? }

// At worst, a cell takes one hint to rub out a false year, and another to write the true one.
pub spec fn most_needed(puzzle: Puzzle, written: [Year?]) -> Int {
  require written.size == puzzle.lawn.size()
  claim 0 <= result <= 2 * written.size

  range_list(0, written.size).sum(cell => needed_in(written[cell], puzzle.truth.history[cell]))
}

spec fn needed_in(written: Year?, truth: Soil) -> Int {
  if written == truth.year() { 0 } else if written is none { 1 } else { 2 }
}

// A wrong start is dealt with first, and then a ring is traced back by a year.
pub fn next(puzzle: Puzzle, theory: Theory) -> Hint? {
  require theory.written.size == puzzle.lawn.size()
    and theory.story.starts.size == puzzle.lawn.size()
  proved require theory.is_about(puzzle)

  // There's always a hint until the lawn is solved, and it always changes a cell.
  claim never panics
  claim terminates
  claim (result is none) == theory.is_solved
  claim if result is some(hint) {
    hint.cell < puzzle.lawn.size() and hint.year != theory.written[hint.cell]
  }

  // A hint never gives a false year, and never rubs out a true one.
  claim if result is some(hint) {
    truth = puzzle.truth.history[hint.cell].year()
    if hint.year is none { theory.written[hint.cell] != truth } else { hint.year == truth }
  }

  proof causality.history_decides_starts(puzzle.lawn, puzzle.now, puzzle.truth)
  proof causality.history_decides_starts(puzzle.lawn, puzzle.now, theory.story)
  proof causality.every_fungus_has_a_start(
    puzzle.lawn, theory.written, puzzle.now, theory.story.history,
  )
  for cell, soil in puzzle.truth.history {
    is_a_start = theory.story.starts[cell] is not none
    if is_a_start and theory.written[cell] != soil.year() { return Hint { cell, year: none } }
  }

  proof if causality.includes(theory.written, puzzle.truth.starts) {
    causality.true_years_give_the_truth(
      puzzle.lawn, puzzle.now, theory.written, theory.story, puzzle.truth, puzzle.now,
    )
  }

  missing = try growth.starts(puzzle.truth.history)
    .first_where(start => theory.written[start.cell] != start.year)
  cell = step_back(puzzle, theory, missing)
  Hint {
    cell,
    year: puzzle.truth.history[cell].year() else panic("a ring's cells have been reached"),
  }
}

// A cell of this ring from the year before the earliest that the player knows, beside as many of
// the known cells as can be.
fn step_back(puzzle: Puzzle, theory: Theory, ring: Start) -> Cell {
  proved require theory.written.size == puzzle.lawn.size() and ring.cell < puzzle.lawn.size()
  proved require puzzle.truth.starts[ring.cell] == ring.year
    and theory.written[ring.cell] != ring.year
  claim never panics
  claim result < puzzle.lawn.size()
    and puzzle.truth.history[result] is :used(year, _)
    and theory.written[result] != year

  history = puzzle.truth.history
  var known = List<Cell>(), earliest = Int(puzzle.now)
  proof causality.rings_have_no_gaps(puzzle.lawn, puzzle.now, puzzle.truth, ring.cell, ring.year)
  for cell, soil in history {
    invariant ring.year < earliest <= puzzle.now
    invariant every done in 0..cell {
      if history[done] is :used(year, fungus)
          and fungus == ring.cell
          and theory.written[done] == year {
        earliest <= year
      }
    }

    :used(year, fungus) = soil else continue
    is_known = theory.written[cell] == year or puzzle.clues[cell] == :mushrooms
    if fungus == ring.cell and is_known {
      known.push(cell)
      earliest = min(earliest, year)
    }
  }

  choices = cells_fruiting(history, ring.cell, earliest - 1)
  choices.max_by(cell => puzzle.lawn.neighbors[cell].count(other => known.has(other)))
    else panic("a ring has cells from every year since it began")
}

fn cells_fruiting(history: [Soil], fungus: Cell, year: Int) -> List<Cell> {
  claim every cell in result {
    cell < history.size and history[cell].fruiting_in(year) == fungus
  }

  claim if result.is_empty() {
    every soil in history { soil.fruiting_in(year) != fungus }
  }

  var cells = List<Cell>()
  for cell, soil in history {
    if soil.fruiting_in(year) == fungus { cells.push(cell) }
  }

  cells
}
