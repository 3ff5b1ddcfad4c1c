// All that the player has put on one lawn.
import json { Json }
import ./growth { Spores }
import ./notes { Notes }
import ./puzzle { Puzzle }

// This is what's saved of a lawn, and Undo goes from one of these to another.
pub data Sheet { years: Spores, notes: Notes }

Sheet is Json

pub fn Sheet.blank(puzzle: Puzzle) -> Sheet {
  Sheet { years: growth.no_spores(puzzle.lawn), notes: Set() }
}

// What's in the browser's storage may have been spoiled. So if these years or notes can't be this
// lawn's, the stand-in's take their place.
pub fn Sheet.fitted_to(self, puzzle: Puzzle, stand_in: Sheet) -> Sheet {
  Sheet {
    years: if puzzle.can_hold(@years) { @years } else { stand_in.years },
    notes: if puzzle.can_hold_notes(@notes) { @notes } else { stand_in.notes },
  }
}
