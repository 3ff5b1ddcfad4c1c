// The kinds of lawn, from the easiest to the hardest.
import ./growth { Year }

// `marked` is roughly the share of the cells without mushrooms that are marked from the outset.
pub table Level | title: Str  | radius: Int | fungi: Int | now: Year | walls: Int | marked: F64 {
  courtyard     | "Courtyard" | 4           | 1          | 4         | 3          | 0.25
  garden        | "Garden"    | 4           | 2          | 4         | 3          | 0.28
  orchard       | "Orchard"   | 5           | 3          | 5         | 5          | 0.26
  meadow        | "Meadow"    | 6           | 4          | 6         | 7          | 0.22
  common        | "Common"    | 7           | 5          | 7         | 10         | 0.20
}

pub const last_number = 9999
pub type LawnNumber = Int where 1 <= it <= last_number

// All that it takes to make the same puzzle again.
pub data LawnName { level: Level, number: LawnNumber }

pub fn LawnName.title(self) -> Text { "{@level.title} {@number}" }
