// What the player jots down while reasoning. No ring grows from a note.
import json { Json }
import ./growth { Year }
import ./lawn { Cell }

// Pencilled years and `untouched` list what a cell may be.
pub type Note = year(Year) | untouched | barren

Note is Json

// All of a lawn's notes, each with its cell.
pub type Notes = Set<(Cell, Note)>

// In the order that they're read out.
const every_note: List<Note> =
  List.filled_by(growth.last_year, past => Note.year(Year(past + 1))) + [:untouched, :barren]

pub fn Note.is_possible_by(self, now: Year) -> Bool { self is not :year(year) or year <= now }

// A written year hides and freezes the list of what its cell may be.
pub fn Note.is_hidden_by(self, written: Year?) -> Bool {
  claim result == (written is not none and self is :year(_) | :untouched)

  written is not none and self is not :barren
}

// The notes of a cell that has this year written in it, apart from those that it hides.
pub fn visible(jotted: Notes, cell: Cell, written: Year?) -> List<Note> {
  claim every note: Note {
    result.has(note) == (jotted.has((cell, note)) and not note.is_hidden_by(written))
  }

  every_note.filter(note => jotted.has((cell, note)) and not note.is_hidden_by(written))
}
