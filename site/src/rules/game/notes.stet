// Making and rubbing out notes.
part of game

pub fn Game.shows_notes(self) -> Bool { @year == @puzzle.now and not @is_solved() }

// The selected cell's notes, apart from any that its year hides.
pub fn Game.selected_notes(self) -> List<Note> {
  cell = @selected() else return []
  notes.visible(@notes, cell, @theory.written[cell])
}

pub fn Game.can_note(self, note: Note) -> Bool {
  claim result
    == (@can_write() and match note {
      :year(year) => year <= @puzzle.now and @selected_year() is none
      :untouched => @selected_year() is none
      :barren => true
    })

  @can_write() and note.is_possible_by(@puzzle.now) and not note.is_hidden_by(@selected_year())
}

// Adds a note to the selected cell, or takes it away if it's there.
pub fn Game.toggle_note(edit self, note: Note) {
  spec is_allowed = old @can_note(note) and not old @is_dragging()
  claim if not is_allowed { identical(self, old self) }
  claim if is_allowed { @year == @puzzle.now }
  claim every cell: Cell, other: Note {
    is_toggled = is_allowed and @selected() == cell and other == note
    @notes.has((cell, other)) == ((old @notes).has((cell, other)) != is_toggled)
  }

  claim differs_only_in_notes(self, old self)

  cell = @selected() else return
  if not @can_note(note) or @is_dragging() { return }
  var jotted: Notes = copy @notes
  if not jotted.swap_remove((cell, note)) { jotted.add((cell, note)) }
  @commit_notes(jotted)
}

// Clears the notes that show in the selected cell.
pub fn Game.rub_out_notes(edit self) {
  spec is_allowed = old @can_write() and not old @is_dragging()
  claim every cell: Cell, note: Note {
    is_rubbed_out = is_allowed and @selected() == cell and not note.is_hidden_by(@selected_year())
    @notes.has((cell, note)) == ((old @notes).has((cell, note)) and not is_rubbed_out)
  }

  claim if @notes == old @notes { identical(self, old self) } else { @year == @puzzle.now }
  claim differs_only_in_notes(self, old self)

  cell = @selected() else return
  if not @can_write() or @is_dragging() { return }
  written = @selected_year()
  @commit_notes(@notes.filter(((at, note)) => at != cell or note.is_hidden_by(written)))
}

// Notes show only in the present, so a change to them goes back there.
fn Game.commit_notes(edit self, take jotted: Notes) {
  proved require @carried is none

  if jotted == @notes { return }
  before = @sheet()
  @notes = jotted
  @year = @puzzle.now
  @record_step(before)
}

// This game with notes that were made elsewhere. Undo begins afresh, or it would erase them.
pub fn Game.with_notes(self, jotted: Notes) -> Game {
  claim result.notes == jotted and result.year == @puzzle.now
  claim not result.can_undo() and not result.can_redo()
  claim identical(result.puzzle, @puzzle) and differs_only_in_notes(result, self)

  var game = Game { ..self, notes: jotted, year: @puzzle.now }
  game.edits.clear()
  game
}

// The rings, their colors, the clues' marks, the tallies, the advice, the hints and the win all
// come from the fields that are left.
spec fn differs_only_in_notes(one: Game, other: Game) -> Bool {
  identical(one.theory, other.theory)
    and identical(one.species, other.species)
    and one.hint == other.hint
    and one.cursor == other.cursor
    and one.carried == other.carried
}
