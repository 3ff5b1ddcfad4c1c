// What the browser keeps between visits.
import json { Json }
import ./growth { Spores, Year }
import ./level { LawnName, LawnNumber, Level }
import ./notes { Notes }

pub data Notebook {
  // The slug of the lawn that was open last.
  last_opened: Text = "",
  // What's written on each lawn, by its slug.
  years: Map<Text, Spores> = Map(),
  // The notes on each lawn, by its slug.
  notes: Map<Text, Notes> = Map(),
  // The slugs of the lawns that have ever been solved.
  solved: Set<Text> = Set(),
  // Whether the player would rather fill in every year by hand.
  is_by_hand: Bool = false,
  // Whether the player would rather do without the labels.
  hides_ages: Bool = false,
}

Notebook is Json

pub fn Notebook.keep(edit self, name: LawnName, written: [Year?], jotted: Notes, is_solved: Bool) {
  // A lawn that has been solved stays solved, even if it's started again.
  claim every slug in old @solved { @solved.has(slug) }

  // This lawn's years and notes are kept, and no other lawn's are touched or counted as solved.
  claim @years.get(name.slug()) == written
  claim every slug, years in old @years { slug == name.slug() or @years.get(slug) == years }
  claim @notes.get(name.slug()) == jotted
  claim every slug, kept in old @notes { slug == name.slug() or @notes.get(slug) == kept }
  claim if is_solved { @has_solved(name) }
  claim every slug in @solved {
    (old @solved).has(slug) or (is_solved and slug == name.slug())
  }

  @years[name.slug()] = written
  @notes[name.slug()] = jotted
  if is_solved { @solved.add(name.slug()) }
}

pub fn Notebook.has_solved(self, name: LawnName) -> Bool { @solved.has(name.slug()) }

pub fn Notebook.solved_count(self, level: Level) -> Size {
  @solved.keys().count(slug => LawnName.from_slug(slug)?.level == level)
}

// The first unsolved lawn from this one on. If they're all solved, it's the level's last.
pub fn Notebook.unsolved_from(self, first: LawnName) -> LawnName {
  var name = first
  while @has_solved(name) { name = name.plus(1) else return name }
  name
}

pub fn Notebook.first_unsolved(self, level: Level) -> LawnName {
  @unsolved_from(LawnName { level, number: 1 })
}

test "solved lawns are counted by level, and passed over" {
  var notebook = Notebook {}
  for number in [1, 2, 4] {
    notebook.keep(LawnName { level: :garden, number }, [], Set(), true)
  }

  notebook.keep(LawnName { level: :garden, number: 3 }, [], Set(), false)
  expect (notebook.solved_count(:garden), notebook.solved_count(:meadow)) == (3, 0)
  expect notebook.first_unsolved(:garden).number == 3
  expect notebook.unsolved_from(LawnName { level: :garden, number: 4 }).number == 5
}
