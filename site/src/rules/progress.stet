// All that the player has done, which the rest of the page asks about here.
import ./changes { Changes }
import ./level { LawnName, Level }
import ./old_notebook { OldNotebook }
import ./sheet { Sheet }

// A lawn or a switch goes by the old notebook until it has been changed.
pub data Progress { notebook: OldNotebook, changes: Changes }

pub fn Progress.last_opened(self) -> LawnName? {
  LawnName.from_slug(@changes.last_opened else @notebook.last_opened)
}

pub fn Progress.is_by_hand(self) -> Bool { @changes.is_by_hand else @notebook.is_by_hand }

pub fn Progress.hides_ages(self) -> Bool { @changes.hides_ages else @notebook.hides_ages }

// A lawn's years and notes, with the stand-in's for either that was never saved.
pub fn Progress.sheet(self, name: LawnName, stand_in: Sheet) -> Sheet {
  // A lawn that was changed has just its new years and notes, and any other has its old ones.
  claim if @changes.sheets.get(name.slug()) is some(changed) {
    result == changed
  } else {
    result.years == (@notebook.years.get(name.slug()) else stand_in.years)
      and result.notes == (@notebook.notes.get(name.slug()) else stand_in.notes)
  }

  @changes.sheets.get(name.slug()) else @notebook.sheet(name, stand_in)
}

pub fn Progress.has_solved(self, name: LawnName) -> Bool {
  // A win counts, whichever version it was in, and nothing else does.
  claim result == (@notebook.solved.has(name.slug()) or @changes.solved.has(name.slug()))

  slug = name.slug()
  @changes.solved.has(slug) or @notebook.solved.has(slug)
}

// A lawn that was solved in both versions counts once.
pub fn Progress.solved_count(self, level: Level) -> Int {
  @notebook.solved.count(slug => is_of_level(slug, level))
    + @changes.solved.count(slug => not @notebook.solved.has(slug) and is_of_level(slug, level))
}

fn is_of_level(slug: Str, level: Level) -> Bool { LawnName.from_slug(slug)?.level == level }

// The first unsolved lawn from this one on. If they're all solved, it's the level's last.
pub fn Progress.unsolved_from(self, first: LawnName) -> LawnName {
  var name = first
  while @has_solved(name) { name = name.plus(1) else return name }
  name
}

pub fn Progress.first_unsolved(self, level: Level) -> LawnName {
  @unsolved_from(LawnName { level, number: 1 })
}

test "solved lawns are counted by level, and passed over" {
  var changes = Changes {}
  for number in [1, 2, 3, 4] {
    changes.keep(
      LawnName { level: :garden, number },
      Sheet { years: [], notes: Set() },
      number != 3,
    )
  }

  progress = Progress { notebook: OldNotebook {}, changes }
  expect (progress.solved_count(:garden), progress.solved_count(:meadow)) == (3, 0)
  expect progress.first_unsolved(:garden).number == 3
  expect progress.unsolved_from(LawnName { level: :garden, number: 4 }).number == 5
}
