// One lawn in play: what's written on it, and what the player is looking at.
import ./growth { Spores, Year }
import ./hex { Hex }
import ./lawn { Cell }
import ./puzzle { Puzzle }
import ./species { Species }
import ./theory { Theory }

pub type Game {
  pub readonly puzzle: Puzzle,
  pub readonly theory: Theory,
  // The species of each ring, by the cell that it starts in.
  pub readonly species: Map<Cell, Species> = Map(),
  pub readonly cursor: Hex? = none,
  // The year that the lawn is shown in. Year 0 is before any fungus.
  pub readonly year: Int,
}

pub fn Game.new(puzzle: Puzzle) -> Game {
  Game { puzzle, theory: Theory(puzzle, growth.no_spores(puzzle.lawn)), year: puzzle.now }
}

pub fn Game.is_solved(self) -> Bool { @theory.is_solved }

// None if nothing is selected, or a stone is.
pub fn Game.selected(self) -> Cell? { @puzzle.lawn.cell_at(try @cursor) }

pub fn Game.selected_year(self) -> Year? { @theory.written[try @selected()] }

pub fn Game.select(edit self, place: Hex?) { @cursor = place }

pub fn Game.go_to_year(edit self, year: Int) { @year = year.clamp(0, @puzzle.now) }

pub fn Game.can_write(self) -> Bool { @selected() is not none and not @is_solved() }

// Writes a year in the selected cell, or with none rubs it out.
pub fn Game.write(edit self, year: Year?) {
  cell = @selected() else return
  if not @can_write() or (year else 1) > @puzzle.now { return }
  var written: Spores = copy @theory.written
  written[cell] = year
  @show(written)
}

// The clues are about the present, so any change goes back there.
fn Game.show(edit self, written: [Year?]) {
  @year = @puzzle.now
  @theory = Theory(@puzzle, written)
  starts = growth.starts(@theory.story.history).map(start => start.cell)
  @species = species.share_out(starts, @species)
}
