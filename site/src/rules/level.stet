// The kinds of lawn, from the easiest to the hardest.
import ./growth { Year }

// `marked` is roughly the share of the cells without mushrooms that are marked from the outset.
pub table Level | title: Str  | radius: Int | fungi: Int | now: Year | walls: Int | marked: F64 {
  courtyard     | "Courtyard" | 4           | 1          | 4         | 3          | 0.25
  garden        | "Garden"    | 4           | 2          | 4         | 3          | 0.28
  orchard       | "Orchard"   | 5           | 3          | 5         | 5          | 0.26
  meadow        | "Meadow"    | 6           | 4          | 6         | 7          | 0.22
  common        | "Common"    | 7           | 5          | 6         | 10         | 0.20
}

pub const last_number = 9999
pub type LawnNumber = Int where 1 <= it <= last_number

// All that it takes to make the same puzzle again.
pub data LawnName { level: Level, number: LawnNumber }

pub fn LawnName.title(self) -> Text { "{@level.title} {@number}" }

// The name as it's written in an address, such as "orchard-12".
pub fn LawnName.slug(self) -> Text { "{@level.name}-{@number}" }

pub fn LawnName.from_slug(slug: Str) -> LawnName? {
  (word, digits) = slug.cut('-')
  LawnName {
    level: try Level.from_name(word),
    number: try LawnNumber.of(try (try digits).to_int()),
  }
}

// The lawn that's this many further on in the same level, if there is one.
pub fn LawnName.plus(self, count: Int) -> LawnName? {
  LawnName { level: @level, number: try LawnNumber.of(@number + count) }
}

pub const first_lawn = LawnName { level: :courtyard, number: 1 }

// An address names the lawn that it was made from, so no two lawns share an address or saved years.
pub proof fn a_slug_reads_back(name: LawnName) { claim LawnName.from_slug(name.slug()) == name }

test "a name reads back from its slug" (name: LawnName) {
  expect LawnName.from_slug(name.slug()) == name
}

test "a slug that names no lawn is refused" {
  expect LawnName.from_slug(each("", "garden", "garden-0", "garden-10000", "garden--1", "moon-3"))
    is none
}
