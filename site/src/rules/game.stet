// One lawn in play: what's written on it, and what the player is looking at.
import json { Json }
import extra/undo
import ./causality
import ./clashes { Clash, Sight }
import ./clashes_spec { Seen }
import ./growth { History, Spores, Year }
import ./hex { Heading, Hex }
import ./hints { Hint }
import ./lawn { Cell }
import ./notes { Note, Notes }
import ./puzzle { Puzzle }
import ./species { Species }
import ./theory { Theory }

const undo_steps = 1000

// A year that's being dragged. Nothing is kept until it's put down.
data Carried { from: Cell, before: Spores }

// All that the player has put on a lawn. Undo goes from one of these to another.
pub data Sheet { years: Spores, notes: Notes }

Sheet is Json

pub type Game {
  pub readonly puzzle: Puzzle,
  pub readonly theory: Theory,
  pub readonly notes: Notes = Set(),
  // The species of each ring, by the cell that it starts in.
  pub readonly species: Map<Cell, Species> = Map(),
  pub readonly cursor: Hex? = none,
  // The year that the lawn is shown in. Year 0 is before any fungus.
  pub readonly year: Int,
  // The hint that made the latest change to the years, if one did.
  pub readonly hint: Hint? = none,
  carried: Carried? = none,
  edits: undo.History<Sheet> = undo.History<Sheet>.new(max_steps: undo_steps),
}
  claim @theory.is_about(@puzzle) and 0 <= @year <= @puzzle.now
  claim @edits.max_steps == undo_steps
  // A drag moves one year to the selected cell, which was blank, and leaves the rest alone.
  claim if @carried is some(Carried { from, before }) {
    @cursor is some(place) and any to, there in @puzzle.lawn.places {
      there == place and is_moved(before, @theory.written, from, to)
    }
  }
  // The hint that's described is the one that's on the lawn.
  claim if @hint is some(hint) {
    hint.cell < @puzzle.lawn.size() and @theory.written[hint.cell] == hint.year
  }
  claim every method { identical(@puzzle, old @puzzle) }
  // Whatever changes the years or the notes is one step for Undo, which brings back all of both as
  // they were. Whatever doesn't leaves Undo and Redo alone.
  claim every method except [undo, redo, regrow, restore] {
    if @sheet() == old @sheet() {
      identical(@edits, old @edits)
    } else {
      @sheet_if_undone() == old @sheet() and @sheet_if_redone() is none
    }
  }
  // Writing, drags and hints leave the notes alone.
  claim every method except [
    toggle_note,
    rub_out_notes,
    start_over,
    undo,
    redo,
    commit_notes,
    restore,
  ] { @notes == old @notes }

spec fn is_moved(before: [Year?], after: [Year?], from: Cell, to: Cell) -> Bool {
  before.size == after.size
    and from < before.size
    and to < before.size
    and before[from] is not none
    and after[to] == before[from]
    and (to == from or (before[to] is none and after[from] is none))
    and every cell, year in before { cell == from or cell == to or after[cell] == year }
}

// What's saved comes from the browser's storage, so years or notes that can't be this lawn's are
// left out.
pub fn Game.new(puzzle: Puzzle, saved: [Year?] = [], saved_notes: Notes = Set()) -> Game {
  claim identical(result.puzzle, puzzle) and result.year == puzzle.now
  claim not result.is_dragging() and not result.can_undo() and not result.can_redo()
  claim if saved.size == puzzle.lawn.size()
      and every year in saved { (year else 1) <= puzzle.now } {
    result.theory.written == saved
  } else {
    every year in result.theory.written { year is none }
  }

  claim if puzzle.can_hold_notes(saved_notes) {
    result.notes == saved_notes
  } else {
    result.notes.is_empty()
  }

  var game = Game {
    puzzle,
    theory: Theory(puzzle, growth.no_spores(puzzle.lawn)),
    year: puzzle.now,
  }

  if puzzle.can_hold(saved) { game.regrow(saved) }
  if puzzle.can_hold_notes(saved_notes) { game.notes = saved_notes }
  game
}

// This game with notes that were made elsewhere. Undo begins afresh, or it would erase them.
pub fn Game.with_notes(self, jotted: Notes) -> Game {
  claim result.notes == jotted and result.year == @puzzle.now
  claim not result.can_undo() and not result.can_redo()
  claim identical(result.puzzle, @puzzle) and differs_only_in_notes(result, self)

  var game = Game { ..self, notes: jotted, year: @puzzle.now }
  game.edits.clear()
  game
}

// This game with its lawn's ages hidden, or shown again. It isn't a step for Undo.
pub fn Game.with_clues_of(self, puzzle: Puzzle) -> Game {
  require puzzle.differs_only_in_clues(@puzzle)
  claim identical(result, Game { ..self, puzzle, theory: result.theory })
  claim result.sheet() == @sheet() and result.theory.written == @theory.written
  claim result.theory.story == @theory.story and result.is_solved() == @is_solved()

  theory = Theory(puzzle, @theory.written)
  proof {
    causality.spores_decide_history(
      puzzle.lawn, theory.written, puzzle.now, theory.story.history, @theory.story.history,
      puzzle.now,
    )
    causality.history_decides_starts(puzzle.lawn, puzzle.now, theory.story)
    causality.history_decides_starts(puzzle.lawn, puzzle.now, @theory.story)
  }

  Game { ..self, puzzle, theory }
}

// What's written, apart from a drag that isn't over.
pub fn Game.settled_years(self) -> Spores { @carried?.before else @theory.written }

pub fn Game.sheet(self) -> Sheet { Sheet { years: @settled_years(), notes: @notes } }

// Dragging a start across the right cell doesn't count.
pub fn Game.is_solved(self) -> Bool {
  claim result == (@theory.story.starts == @puzzle.truth.starts and not @is_dragging())

  @theory.is_solved and @carried is none
}

// None if nothing is selected, or a stone is.
pub fn Game.selected(self) -> Cell? { @puzzle.lawn.cell_at(try @cursor) }

pub fn Game.selected_year(self) -> Year? { @theory.written[try @selected()] }

pub fn Game.select(edit self, place: Hex?) {
  claim @cursor == place and not @is_dragging() and @theory.written == old @settled_years()

  @cancel_drag()
  @cursor = place
}

pub fn Game.move_cursor(edit self, heading: Heading) {
  claim @settled_years() == old @settled_years()

  if @cursor?.next(heading, @puzzle.lawn.radius) is some(place) { @select(place) }
}

pub fn Game.go_to_year(edit self, year: Int) {
  claim if 0 <= year <= @puzzle.now { @year == year }
  claim identical(self, Game { ..old self, year: @year })

  @year = year.clamp(0, @puzzle.now)
}

// The lawn in the year that's shown.
pub fn Game.shown(self) -> History {
  // It's the one lawn that the rules allow at the end of that year, given what's written.
  claim every history: History {
    growth.is_lawful(@puzzle.lawn, @theory.written, @year, history) == (history == result)
  }

  history = growth.as_of(@theory.story.history, @year)
  prove growth.is_lawful(@puzzle.lawn, @theory.written, @year, history)
  prove every other: History {
    if growth.is_lawful(@puzzle.lawn, @theory.written, @year, other) { other == history }
  } by {
    causality.spores_decide_history(@puzzle.lawn, @theory.written, @year, history, other, @year)
  }

  history
}

pub fn Game.can_write(self) -> Bool {
  // Any unpaved place can be written in, until the lawn is solved.
  claim result == (not @is_solved() and @cursor is some(place) and @puzzle.lawn.places.has(place))

  @selected() is not none and not @is_solved()
}

// Writes a year in the selected cell, or with none rubs it out.
pub fn Game.write(edit self, year: Year?) {
  spec is_allowed = old @can_write() and (year else 1) <= old @puzzle.now
  claim if not old @is_dragging() {
    if is_allowed and old @selected() is some(cell) {
      @theory.written == (old @theory.written).with_item_at(cell, year)
    } else {
      identical(self, old self)
    }
  }

  claim every cell, was in old @settled_years() {
    @theory.written[cell] == was or @selected() == cell
  }

  claim not @is_dragging()

  @cancel_drag()
  cell = @selected() else return
  if not @can_write() or (year else 1) > @puzzle.now { return }
  var written: Spores = copy @theory.written
  written[cell] = year
  @commit(written)
}

pub fn Game.shows_notes(self) -> Bool { @year == @puzzle.now and not @is_solved() }

// The selected cell's notes, apart from any that its year hides.
pub fn Game.selected_notes(self) -> List<Note> {
  cell = @selected() else return []
  notes.visible(@notes, cell, @theory.written[cell])
}

pub fn Game.can_note(self, note: Note) -> Bool {
  claim result
    == (@can_write() and match note {
      :year(year) => year <= @puzzle.now and @selected_year() is none
      :untouched => @selected_year() is none
      :barren => true
    })

  @can_write() and note.is_possible_by(@puzzle.now) and not note.is_hidden_by(@selected_year())
}

// Adds a note to the selected cell, or takes it away if it's there.
pub fn Game.toggle_note(edit self, note: Note) {
  spec is_allowed = old @can_note(note) and not old @is_dragging()
  claim if not is_allowed { identical(self, old self) }
  claim if is_allowed { @year == @puzzle.now }
  claim every cell: Cell, other: Note {
    is_toggled = is_allowed and @selected() == cell and other == note
    @notes.has((cell, other)) == ((old @notes).has((cell, other)) != is_toggled)
  }

  claim differs_only_in_notes(self, old self)

  cell = @selected() else return
  if not @can_note(note) or @is_dragging() { return }
  var jotted: Notes = copy @notes
  if not jotted.swap_remove((cell, note)) { jotted.add((cell, note)) }
  @commit_notes(jotted)
}

// Clears the notes that show in the selected cell.
pub fn Game.rub_out_notes(edit self) {
  spec is_allowed = old @can_write() and not old @is_dragging()
  claim every cell: Cell, note: Note {
    is_rubbed_out = is_allowed and @selected() == cell and not note.is_hidden_by(@selected_year())
    @notes.has((cell, note)) == ((old @notes).has((cell, note)) and not is_rubbed_out)
  }

  claim if @notes == old @notes { identical(self, old self) } else { @year == @puzzle.now }
  claim differs_only_in_notes(self, old self)

  cell = @selected() else return
  if not @can_write() or @is_dragging() { return }
  written = @selected_year()
  @commit_notes(@notes.filter(((at, note)) => at != cell or note.is_hidden_by(written)))
}

// The rings, their colors, the clues' marks, the tallies, the advice, the hints and the win all
// come from the fields that are left.
spec fn differs_only_in_notes(one: Game, other: Game) -> Bool {
  identical(one.theory, other.theory)
    and identical(one.species, other.species)
    and one.hint == other.hint
    and one.cursor == other.cursor
    and one.carried == other.carried
}

// What the player can see in each cell, in the present year.
pub fn Game.sights(self) -> List<Sight> {
  claim result.size == @puzzle.lawn.size()
  claim every cell, sight in result {
    sight.clue == @puzzle.clues[cell]
      and sight.written == @theory.written[cell]
      and every note: Note {
        sight.notes.has(note)
          == (@notes.has((Size(cell), note)) and (note is :barren or sight.written is none))
      }
  }

  List.filled_by(@puzzle.lawn.size(), cell => {
    written = @theory.written[cell]
    Sight { clue: @puzzle.clues[cell], written, notes: notes.visible(@notes, cell, written) }
  })
}

// They go only by what the player can see, and the number of fungi that the level is known to have.
pub fn Game.clashes(self) -> List<Clash?> {
  spec seen = Seen {
    lawn: @puzzle.lawn,
    now: @puzzle.now,
    fungi: Size(@puzzle.name.level.fungi),
    sights: @sights(),
  }

  claim result.size == @puzzle.lawn.size()
  claim every cell, clash in result { clashes_spec.is_lowest_clash(seen, cell, clash) }

  clashes.find(@puzzle.lawn, @puzzle.now, @puzzle.fungus_count(), @sights())
}

pub fn Game.take_hint(edit self) {
  // The hint is written in the cell that it names, and that cell is selected.
  claim not @is_dragging()
  claim (@is_solved() and @theory.written == old @settled_years())
    or (@hint is some(hint)
      and @selected() == hint.cell
      and @theory.written == (old @settled_years()).with_item_at(hint.cell, hint.year))

  // It never spoils a true year, and any year that it writes is true.
  claim every cell, was in old @settled_years() {
    (truth, year) = (@puzzle.truth.history[cell].year(), @theory.written[cell])
    year == was or (was != truth and (year is none or year == truth))
  }

  // So hints can't go on for ever.
  claim (@is_solved() and @theory.written == old @settled_years())
    or hints.most_needed(@puzzle, @theory.written)
      < hints.most_needed(@puzzle, old @settled_years())

  @cancel_drag()
  if @is_solved() { return }
  hint = hints.next(@puzzle, @theory) else panic("an unsolved lawn has a hint")
  @select(@puzzle.lawn.places[hint.cell])
  prove @selected() == hint.cell
  prove (hint.year else 1) <= @puzzle.now
  @write(hint.year)
  @hint = hint
}

pub fn Game.is_blank(self) -> Bool { growth.spore_count(@theory.written) == 0 }

pub fn Game.can_start_over(self) -> Bool { not @is_blank() or not @notes.is_empty() }

pub fn Game.start_over(edit self) {
  claim not @is_dragging() and every year in @theory.written { year is none }
  claim @notes.is_empty()

  @cancel_drag()
  blank = Sheet { years: growth.no_spores(@puzzle.lawn), notes: Set() }
  if blank != @sheet() { @edits.record(@sheet()) }
  @restore(blank)
}

pub fn Game.is_dragging(self) -> Bool { @carried is not none }

// Lifts the year that's written in the selected cell, unless it's later than the one that's shown.
pub fn Game.pick_up(edit self) {
  claim @theory.written == old @settled_years() and @settled_years() == old @settled_years()
  claim @is_dragging() == (@can_write() and @selected_year() is some(year) and year <= @year)

  @cancel_drag()
  from = @selected() else return
  if @can_write() and @selected_year() is some(year) and year <= @year {
    @carried = Carried { from, before: @theory.written }
  }
}

// The year stays where it last was if this place is paved or has a year of its own.
pub fn Game.drag_to(edit self, place: Hex) {
  claim @settled_years() == old @settled_years() and @carried == old @carried
  claim if @is_dragging()
      and @puzzle.lawn.cell_at(place) is some(to)
      and (@settled_years()[to] is none or @carried?.from == to) {
    @cursor == place
  }

  Carried { from, before } = copy @carried else return
  to = @puzzle.lawn.cell_at(place) else return
  if @cursor == place or (to != from and before[to] is not none) { return }
  var moved: Spores = copy before
  moved.swap(from, to)
  @carried = none
  @regrow(moved)
  @cursor = place
  @carried = Carried { from, before }
}

pub fn Game.put_down(edit self) {
  claim not @is_dragging() and @theory.written == old @theory.written

  Carried { before, .. } = @carried.take() else return
  if before != @theory.written { @edits.record(Sheet { years: before, notes: @notes }) }
}

pub fn Game.cancel_drag(edit self) {
  claim not @is_dragging() and @theory.written == old @settled_years()
  claim if not old @is_dragging() { identical(self, old self) }

  Carried { from, before } = @carried.take() else return
  @cursor = @puzzle.lawn.places[from]
  @regrow(before)
}

pub fn Game.can_undo(self) -> Bool {
  claim result == (@sheet_if_undone() is not none)

  @edits.can_undo()
}

pub fn Game.can_redo(self) -> Bool {
  claim result == (@sheet_if_redone() is not none)

  @edits.can_redo()
}

// These two are for the claims, which can't see the steps that `edits` keeps.
fn Game.sheet_if_undone(self) -> Sheet? {
  var edits = copy @edits, sheet = Sheet { years: [], notes: Set() }
  if edits.undo(edit sheet) { sheet } else { none }
}

fn Game.sheet_if_redone(self) -> Sheet? {
  var edits = copy @edits, sheet = Sheet { years: [], notes: Set() }
  if edits.redo(edit sheet) { sheet } else { none }
}

pub fn Game.undo(edit self) {
  claim not @is_dragging()
  claim if old @sheet_if_undone() is some(sheet) {
    @sheet() == sheet and @sheet_if_redone() == old @sheet() and @year == @puzzle.now
  } else {
    @sheet() == old @sheet() and identical(@edits, old @edits)
  }

  claim if not old @is_dragging() and @theory.written == old @theory.written {
    differs_only_in_notes(self, old self)
  }

  @cancel_drag()
  var sheet = @sheet()
  if @edits.undo(edit sheet) { @restore(sheet) }
}

pub fn Game.redo(edit self) {
  claim not @is_dragging()
  claim if old @sheet_if_redone() is some(sheet) {
    @sheet() == sheet and @sheet_if_undone() == old @sheet() and @year == @puzzle.now
  } else {
    @sheet() == old @sheet() and identical(@edits, old @edits)
  }

  claim if not old @is_dragging() and @theory.written == old @theory.written {
    differs_only_in_notes(self, old self)
  }

  @cancel_drag()
  var sheet = @sheet()
  if @edits.redo(edit sheet) { @restore(sheet) }
}

// Makes a change that can be undone.
fn Game.commit(edit self, written: [Year?]) {
  proved require @carried is none

  if written != @theory.written { @edits.record(@sheet()) }
  @regrow(written)
}

// Notes show only in the present, so a change to them goes back there.
fn Game.commit_notes(edit self, take jotted: Notes) {
  proved require @carried is none

  if jotted == @notes { return }
  @edits.record(@sheet())
  @notes = jotted
  @year = @puzzle.now
}

// If just the notes differ, the latest hint is still described.
fn Game.restore(edit self, sheet: Sheet) {
  proved require @carried is none

  @year = @puzzle.now
  @notes = sheet.notes
  if sheet.years != @theory.written { @regrow(sheet.years) }
}

// Grows the rings afresh from these years. The clues are about the present, so it goes back there.
fn Game.regrow(edit self, written: [Year?]) {
  proved require @carried is none

  @year = @puzzle.now
  @hint = none
  @theory = Theory(@puzzle, written)
  starts = growth.starts(@theory.story.history).map(start => start.cell)
  @species = species.share_out(starts, @species)
}
