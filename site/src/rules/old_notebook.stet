// The format in which earlier versions saved. It's still read, and is never written, so it has to
// stay as it is. Anything new to save belongs in changes.stet.
import json { Json }
import ./growth { Spores }
import ./level { LawnName }
import ./notes { Notes }
import ./sheet { Sheet }

// Each lawn goes by its slug. The earliest versions had no notes, and no switches.
pub data OldNotebook {
  last_opened: Text = "",
  years: Map<Text, Spores> = Map(),
  notes: Map<Text, Notes> = Map(),
  solved: Set<Text> = Set(),
  is_by_hand: Bool = false,
  hides_ages: Bool = false,
}

OldNotebook is Json

// A lawn's years and notes, with the stand-in's for either that was never saved.
pub fn OldNotebook.sheet(self, name: LawnName, stand_in: Sheet) -> Sheet {
  Sheet {
    years: @years.get(name.slug()) else stand_in.years,
    notes: @notes.get(name.slug()) else stand_in.notes,
  }
}
