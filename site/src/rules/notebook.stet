// What the browser keeps between visits.
import json { Json }
import ./growth { Spores }
import ./level { LawnName, LawnNumber, Level }
import ./notes { Notes }
import ./sheet { Sheet }

pub data Notebook {
  // The slug of the lawn that was open last.
  last_opened: Text = "",
  // What's written on each lawn, by its slug.
  years: Map<Text, Spores> = Map(),
  // The notes on each lawn, by its slug.
  notes: Map<Text, Notes> = Map(),
  // The slugs of the lawns that have ever been solved.
  solved: Set<Text> = Set(),
  // Whether the player would rather fill in every year by hand.
  is_by_hand: Bool = false,
  // Whether the player would rather do without the labels.
  hides_ages: Bool = false,
}

Notebook is Json

// What has been put in a notebook since some moment. What isn't here is as it was.
pub data Changes {
  last_opened: Text? = none,
  sheets: Map<Text, Sheet> = Map(),
  solved: Set<Text> = Set(),
  is_by_hand: Bool? = none,
  hides_ages: Bool? = none,
}

Changes is Json

pub fn Changes.keep(edit self, name: LawnName, sheet: Sheet, is_solved: Bool) {
  // A lawn that has been solved stays solved, even if it's started again.
  claim every slug in old @solved { @solved.has(slug) }

  // This lawn's years and notes are kept, and no other lawn's are touched or counted as solved.
  claim @sheets.get(name.slug()) == sheet
  claim every slug: Text {
    slug == name.slug() or @sheets.get(slug) == (old @sheets).get(slug)
  }

  claim if is_solved { @solved.has(name.slug()) }
  claim every slug in @solved {
    (old @solved).has(slug) or (is_solved and slug == name.slug())
  }

  @sheets[name.slug()] = sheet
  if is_solved { @solved.add(name.slug()) }
}

pub fn Changes.then(self, later: Changes) -> Changes {
  // Every lawn that was changed later is kept whole, and no other lawn is touched.
  claim every slug: Text {
    result.sheets.get(slug)
      == if later.sheets.has(slug) { later.sheets.get(slug) } else { @sheets.get(slug) }
  }

  claim every slug: Text {
    result.solved.has(slug) == (@solved.has(slug) or later.solved.has(slug))
  }

  var both = Changes {
    ..self,
    last_opened: later.last_opened else @last_opened,
    is_by_hand: later.is_by_hand else @is_by_hand,
    hides_ages: later.hides_ages else @hides_ages,
  }

  for slug, sheet in later.sheets { both.sheets[slug] = sheet }
  for slug in later.solved { both.solved.add(slug) }
  both
}

// These changes couldn't be saved, and what's saved has since gone from `before` to `now`. They
// give way wherever another tab has changed the same lawn or switch.
pub fn Changes.give_way(edit self, before: Changes, now: Changes) {
  // Unsaved work is given up only for other work on the same lawn, and a win never is.
  claim every slug, sheet in old @sheets {
    if not now.sheets.has(slug) or now.sheets.get(slug) == before.sheets.get(slug) {
      @sheets.get(slug) == sheet
    }
  }

  claim @solved == old @solved

  // Saving what's left undoes nothing that the other tab put on a lawn.
  claim every slug, sheet in now.sheets {
    if before.sheets.get(slug) != sheet { now.then(self).sheets.get(slug) == sheet }
  }

  @sheets.retain(
    (slug, _) => now.sheets.get(slug) is not some(sheet) or before.sheets.get(slug) == sheet
  )
  if now.is_by_hand != before.is_by_hand { @is_by_hand = none }
  if now.hides_ages != before.hides_ages { @hides_ages = none }
}

pub fn Notebook.after(self, changes: Changes) -> Notebook {
  // A lawn that was changed has just its new years and notes, and any other has its old ones.
  claim every slug: Text {
    if changes.sheets.get(slug) is some(sheet) {
      result.years.get(slug) == sheet.years and result.notes.get(slug) == sheet.notes
    } else {
      result.years.get(slug) == @years.get(slug) and result.notes.get(slug) == @notes.get(slug)
    }
  }

  claim every slug: Text {
    result.solved.has(slug) == (@solved.has(slug) or changes.solved.has(slug))
  }

  var notebook = Notebook {
    ..self,
    last_opened: changes.last_opened else @last_opened,
    is_by_hand: changes.is_by_hand else @is_by_hand,
    hides_ages: changes.hides_ages else @hides_ages,
  }

  for slug, sheet in changes.sheets {
    notebook.years[slug] = sheet.years
    notebook.notes[slug] = sheet.notes
  }

  for slug in changes.solved { notebook.solved.add(slug) }
  notebook
}

// A lawn's years and notes, with the stand-in's for either that was never saved.
pub fn Notebook.sheet(self, name: LawnName, stand_in: Sheet) -> Sheet {
  Sheet {
    years: @years.get(name.slug()) else stand_in.years,
    notes: @notes.get(name.slug()) else stand_in.notes,
  }
}

pub fn Notebook.has_solved(self, name: LawnName) -> Bool { @solved.has(name.slug()) }

pub fn Notebook.solved_count(self, level: Level) -> Size {
  @solved.keys().count(slug => LawnName.from_slug(slug)?.level == level)
}

// The first unsolved lawn from this one on. If they're all solved, it's the level's last.
pub fn Notebook.unsolved_from(self, first: LawnName) -> LawnName {
  var name = first
  while @has_solved(name) { name = name.plus(1) else return name }
  name
}

pub fn Notebook.first_unsolved(self, level: Level) -> LawnName {
  @unsolved_from(LawnName { level, number: 1 })
}

test "solved lawns are counted by level, and passed over" {
  var changes = Changes {}
  for number in [1, 2, 3, 4] {
    changes.keep(
      LawnName { level: :garden, number },
      Sheet { years: [], notes: Set() },
      number != 3,
    )
  }

  notebook = (Notebook {}).after(changes)
  expect (notebook.solved_count(:garden), notebook.solved_count(:meadow)) == (3, 0)
  expect notebook.first_unsolved(:garden).number == 3
  expect notebook.unsolved_from(LawnName { level: :garden, number: 4 }).number == 5
}
