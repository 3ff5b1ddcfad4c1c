// One lawn in play: what's written on it, and what the player is looking at.
//
// This file has the game itself, the selection, the year that's shown and the writing of years.
// Each other topic has a part of its own.
import extra/undo
import ./causality
import ./clashes { Clash, Sight }
import ./clashes_spec { Seen }
import ./growth { History, Spores, Year }
import ./hex { Heading, Hex }
import ./hints { Hint }
import ./lawn { Cell, Lawn }
import ./notes { Note, Notes }
import ./puzzle { Puzzle }
import ./sheet { Sheet }
import ./species { Species }
import ./theory { Theory }

part game/clashes, game/drags, game/hints, game/notes, game/undo

pub type Game {
  pub readonly puzzle: Puzzle,
  pub readonly theory: Theory,
  pub readonly notes: Notes = Set(),
  // The species of each ring, by the cell that it starts in.
  pub readonly species: Map<Cell, Species> = Map(),
  pub readonly cursor: Hex? = none,
  // The year that the lawn is shown in. Year 0 is before any fungus.
  pub readonly year: Int,
  // The hint that made the latest change to the years, if one did.
  pub readonly hint: Hint? = none,
  carried: Carried? = none,
  edits: undo.History<Sheet> = undo.History<Sheet>.new(max_steps: undo_steps),
}
  claim @theory.is_about(@puzzle) and 0 <= @year <= @puzzle.now
  claim @edits.max_steps == undo_steps
  claim if @carried is some(carried) { carried.leads_to(@puzzle.lawn, @cursor, @theory.written) }
  // The hint that's described is the one that's on the lawn.
  claim if @hint is some(hint) {
    hint.cell < @puzzle.lawn.size() and @theory.written[hint.cell] == hint.year
  }
  claim every method { identical(@puzzle, old @puzzle) }
  claim every method except [undo, redo, record_step, regrow, restore] {
    is_one_step_for_undo(old self, self)
  }
  // Writing, drags and hints leave the notes alone.
  claim every method except [
    toggle_note,
    rub_out_notes,
    start_over,
    undo,
    redo,
    commit_notes,
    restore,
  ] { @notes == old @notes }

// What's saved comes from the browser's storage, so years or notes that can't be this lawn's are
// left out.
pub fn Game.new(puzzle: Puzzle, saved: Sheet) -> Game {
  claim identical(result.puzzle, puzzle) and result.year == puzzle.now
  claim not result.is_dragging() and not result.can_undo() and not result.can_redo()
  claim if saved.years.size == puzzle.lawn.size()
      and every year in saved.years { (year else 1) <= puzzle.now } {
    result.theory.written == saved.years
  } else {
    every year in result.theory.written { year is none }
  }

  claim if puzzle.can_hold_notes(saved.notes) {
    result.notes == saved.notes
  } else {
    result.notes.is_empty()
  }

  var game = Game {
    puzzle,
    theory: Theory(puzzle, growth.no_spores(puzzle.lawn)),
    year: puzzle.now,
  }

  game.restore(saved.fitted_to(puzzle, game.sheet()))
  game
}

// This game with its lawn's ages hidden, or shown again. It isn't a step for Undo.
pub fn Game.with_clues_of(self, puzzle: Puzzle) -> Game {
  require puzzle.differs_only_in_clues(@puzzle)
  claim identical(result, Game { ..self, puzzle, theory: result.theory })
  claim result.sheet() == @sheet() and result.theory.written == @theory.written
  claim result.theory.story == @theory.story and result.is_solved() == @is_solved()

  theory = Theory(puzzle, @theory.written)
  proof {
    causality.spores_decide_history(
      puzzle.lawn, theory.written, puzzle.now, theory.story.history, @theory.story.history,
      puzzle.now,
    )
    causality.history_decides_starts(puzzle.lawn, puzzle.now, theory.story)
    causality.history_decides_starts(puzzle.lawn, puzzle.now, @theory.story)
  }

  Game { ..self, puzzle, theory }
}

pub fn Game.sheet(self) -> Sheet { Sheet { years: @settled_years(), notes: @notes } }

// Dragging a start across the right cell doesn't count.
pub fn Game.is_solved(self) -> Bool {
  claim result == (@theory.story.starts == @puzzle.truth.starts and not @is_dragging())

  @theory.is_solved and @carried is none
}

// None if nothing is selected, or a stone is.
pub fn Game.selected(self) -> Cell? { @puzzle.lawn.cell_at(try @cursor) }

pub fn Game.selected_year(self) -> Year? { @theory.written[try @selected()] }

pub fn Game.select(edit self, place: Hex?) {
  claim @cursor == place and not @is_dragging() and @theory.written == old @settled_years()

  @cancel_drag()
  @cursor = place
}

pub fn Game.move_cursor(edit self, heading: Heading) {
  claim @settled_years() == old @settled_years()

  if @cursor?.next(heading, @puzzle.lawn.radius) is some(place) { @select(place) }
}

pub fn Game.go_to_year(edit self, year: Int) {
  claim if 0 <= year <= @puzzle.now { @year == year }
  claim identical(self, Game { ..old self, year: @year })

  @year = year.clamp(0, @puzzle.now)
}

// The lawn in the year that's shown.
pub fn Game.shown(self) -> History {
  // It's the one lawn that the rules allow at the end of that year, given what's written.
  claim every history: History {
    growth.is_lawful(@puzzle.lawn, @theory.written, @year, history) == (history == result)
  }

  history = growth.as_of(@theory.story.history, @year)
  prove growth.is_lawful(@puzzle.lawn, @theory.written, @year, history)
  prove every other: History {
    if growth.is_lawful(@puzzle.lawn, @theory.written, @year, other) { other == history }
  } by {
    causality.spores_decide_history(@puzzle.lawn, @theory.written, @year, history, other, @year)
  }

  history
}

pub fn Game.can_write(self) -> Bool {
  // Any unpaved place can be written in, until the lawn is solved.
  claim result == (not @is_solved() and @cursor is some(place) and @puzzle.lawn.places.has(place))

  @selected() is not none and not @is_solved()
}

// Writes a year in the selected cell, or with none rubs it out.
pub fn Game.write(edit self, year: Year?) {
  spec is_allowed = old @can_write() and (year else 1) <= old @puzzle.now
  claim if not old @is_dragging() {
    if is_allowed and old @selected() is some(cell) {
      @theory.written == (old @theory.written).with_item_at(cell, year)
    } else {
      identical(self, old self)
    }
  }

  claim every cell, was in old @settled_years() {
    @theory.written[cell] == was or @selected() == cell
  }

  claim not @is_dragging()

  @cancel_drag()
  cell = @selected() else return
  if not @can_write() or (year else 1) > @puzzle.now { return }
  before = @sheet()
  var written: Spores = copy @theory.written
  written[cell] = year
  @regrow(written)
  @record_step(before)
}

pub fn Game.is_blank(self) -> Bool { growth.spore_count(@theory.written) == 0 }

pub fn Game.can_start_over(self) -> Bool { not @is_blank() or not @notes.is_empty() }

pub fn Game.start_over(edit self) {
  claim not @is_dragging() and every year in @theory.written { year is none }
  claim @notes.is_empty()

  @cancel_drag()
  before = @sheet()
  @restore(Sheet.blank(@puzzle))
  @record_step(before)
}

// Puts a whole sheet on the lawn. If just the notes differ, the latest hint is still described.
fn Game.restore(edit self, sheet: Sheet) {
  proved require @carried is none

  @year = @puzzle.now
  @notes = sheet.notes
  if sheet.years != @theory.written { @regrow(sheet.years) }
}

// Grows the rings afresh from these years. The clues are about the present, so it goes back there.
fn Game.regrow(edit self, written: [Year?]) {
  proved require @carried is none

  @year = @puzzle.now
  @hint = none
  @theory = Theory(@puzzle, written)
  starts = growth.starts(@theory.story.history).map(start => start.cell)
  @species = species.share_out(starts, @species)
}
