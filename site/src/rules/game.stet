// One lawn in play: what's written on it, and what the player is looking at.
import extra/undo
import ./growth { Spores, Year }
import ./hex { Heading, Hex }
import ./hints { Hint }
import ./lawn { Cell }
import ./puzzle { Puzzle }
import ./species { Species }
import ./theory { Theory }

// A year that's being dragged. Nothing is kept until it's put down.
data Carried { from: Cell, before: Spores }

pub type Game {
  pub readonly puzzle: Puzzle,
  pub readonly theory: Theory,
  // The species of each ring, by the cell that it starts in.
  pub readonly species: Map<Cell, Species> = Map(),
  pub readonly cursor: Hex? = none,
  // The year that the lawn is shown in. Year 0 is before any fungus.
  pub readonly year: Int,
  // The hint that made the latest change, if one did.
  pub readonly hint: Hint? = none,
  carried: Carried? = none,
  edits: undo.History<Spores> = undo.History<Spores>.new(),
}
  claim @theory.is_about(@puzzle)

// The saved years come from the browser's storage, so any that can't be this lawn's are left out.
pub fn Game.new(puzzle: Puzzle, saved: [Year?] = []) -> Game {
  var game = Game {
    puzzle,
    theory: Theory(puzzle, growth.no_spores(puzzle.lawn)),
    year: puzzle.now,
  }

  if saved.size == puzzle.lawn.size() and saved.all(year => (year else 1) <= puzzle.now) {
    game.show(saved)
  }

  game
}

// What's written, apart from a drag that isn't over.
pub fn Game.settled_years(self) -> Spores { @carried?.before else @theory.written }

// Dragging a start across the right cell doesn't count.
pub fn Game.is_solved(self) -> Bool { @theory.is_solved and @carried is none }

// None if nothing is selected, or a stone is.
pub fn Game.selected(self) -> Cell? { @puzzle.lawn.cell_at(try @cursor) }

pub fn Game.selected_year(self) -> Year? { @theory.written[try @selected()] }

pub fn Game.select(edit self, place: Hex?) {
  @cancel_drag()
  @cursor = place
}

pub fn Game.move_cursor(edit self, heading: Heading) {
  if @cursor?.next(heading, @puzzle.lawn.radius) is some(place) { @select(place) }
}

pub fn Game.go_to_year(edit self, year: Int) { @year = year.clamp(0, @puzzle.now) }

pub fn Game.can_write(self) -> Bool { @selected() is not none and not @is_solved() }

// Writes a year in the selected cell, or with none rubs it out.
pub fn Game.write(edit self, year: Year?) {
  @cancel_drag()
  cell = @selected() else return
  if not @can_write() or (year else 1) > @puzzle.now { return }
  var written: Spores = copy @theory.written
  written[cell] = year
  @commit(written)
}

pub fn Game.take_hint(edit self) {
  @cancel_drag()
  if @is_solved() { return }
  hint = hints.next(@puzzle, @theory) else return
  @select(@puzzle.lawn.places[hint.cell])
  @write(hint.year)
  @hint = hint
}

pub fn Game.is_blank(self) -> Bool { growth.spore_count(@theory.written) == 0 }

pub fn Game.start_over(edit self) {
  @cancel_drag()
  @commit(growth.no_spores(@puzzle.lawn))
}

pub fn Game.is_dragging(self) -> Bool { @carried is not none }

// Lifts the year that's written in the selected cell, if there is one.
pub fn Game.pick_up(edit self) {
  @cancel_drag()
  from = @selected() else return
  if @can_write() and @selected_year() is not none {
    @carried = Carried { from, before: @theory.written }
  }
}

// The year stays where it last was if this place is paved or has a year of its own.
pub fn Game.drag_to(edit self, place: Hex) {
  Carried { from, before } = @carried else return
  to = @puzzle.lawn.cell_at(place) else return
  if @cursor == place or (to != from and before[to] is not none) { return }
  var moved: Spores = copy before
  moved.swap(from, to)
  @cursor = place
  @show(moved)
}

pub fn Game.put_down(edit self) {
  Carried { before, .. } = @carried.take() else return
  if before != @theory.written { @edits.record(before) }
}

pub fn Game.cancel_drag(edit self) {
  Carried { from, before } = @carried.take() else return
  @cursor = @puzzle.lawn.places[from]
  @show(before)
}

pub fn Game.can_undo(self) -> Bool { @edits.can_undo() }

pub fn Game.can_redo(self) -> Bool { @edits.can_redo() }

pub fn Game.undo(edit self) {
  @cancel_drag()
  var written: Spores = copy @theory.written
  if @edits.undo(edit written) { @show(written) }
}

pub fn Game.redo(edit self) {
  @cancel_drag()
  var written: Spores = copy @theory.written
  if @edits.redo(edit written) { @show(written) }
}

// Makes a change that can be undone.
fn Game.commit(edit self, written: [Year?]) {
  if written != @theory.written { @edits.record(@theory.written) }
  @show(written)
}

// The clues are about the present, so any change goes back there.
fn Game.show(edit self, written: [Year?]) {
  @year = @puzzle.now
  @hint = none
  @theory = Theory(@puzzle, written)
  starts = growth.starts(@theory.story.history).map(start => start.cell)
  @species = species.share_out(starts, @species)
}
