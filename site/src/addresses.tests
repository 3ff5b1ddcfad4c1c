// Saved years and shared addresses rely on a name always giving the same puzzle. If one of these
// tests fails, the generator has changed the puzzles, so mend that and leave the test alone.
import codec
import sha256
import test_tabs
import ./app  // A page test needs the page.
import ./rules/growth
import ./rules/hex
import ./rules/level { LawnName, Level }
import ./rules/puzzle { Puzzle }

// A # is a stone, and a digit is a dated cell. The others are mushrooms, spent and untouched.
fn clue_rows(puzzle: Puzzle) -> List<Text> {
  lawn = puzzle.lawn
  var rows = List.filled(2 * lawn.radius + 1, List<Text>())
  for place in hex.within(lawn.radius) {
    rows[place.r + lawn.radius].push(match lawn.cell_at(place) {
      none => "#"
      some(cell) => match puzzle.clues[cell] {
        none => "."
        some(:mushrooms) => "m"
        some(:spent) => "s"
        some(:untouched) => "u"
        some(:dated(year)) => "{year}"
      }
    })
  }

  rows.map(row => row.join(" "))
}

// How many of a level's first lawns are pinned, along with its last.
table sample_size(level: Level) -> Size {
  :courtyard or :garden => 100
  :orchard              => 40
  :meadow or :common    => 12
}

// A digest of those lawns' years, stones, clues and starts, and of the order of their cells, which
// is the order that years are saved in.
fn fingerprint(level: Level) -> Text {
  var digest = sha256.Sha256()
  for number in List.filled_by(sample_size(level), at => at + 1) + [9999] {
    puzzle = Puzzle(LawnName { level, number })
    starts = growth.starts(puzzle.truth.history).map(start => "{start.cell}@{start.year}")
    places = puzzle.lawn.places.map(place => "{place.q},{place.r}")
    digest.add(
      "{puzzle.now}\n{clue_rows(puzzle).join("\n")}\n{starts.join(" ")}\n{places.join(" ")}\n"
    )
  }

  codec.hex(digest.digest()[..8])
}

test "Courtyard 1 has the stones and clues that it has always had" {
  expect clue_rows(Puzzle(level.first_lawn)) == [
    ". . . . .",
    ". m m m m .",
    ". m . . s m .",
    ". . s . . . m u",
    "u . . . s # m . .",
    ". # . . . # . .",
    "# m 3 . # . .",
    "u m m # . .",
    ". . . . .",
  ]
}

table pinned(level: Level) -> Str {
  :courtyard => "e8064670ebba0674"
  :garden    => "dc0e30fd3477c178"
  :orchard   => "73a0ad265d256217"
  :meadow    => "cfdead2948d68fc8"
  :common    => "b6370822dbb8d7cf"
}

test "each level's lawns have the stones, clues and starts that they have always had" {
  set_time_limit(120s)
  level = each(Level.all)
  expect fingerprint(level) == pinned(level)
}

// Other tests of the rules run as native code, but players get JavaScript, as a page test does.
test "the page's JavaScript makes the same lawns" with test_tabs {
  set_time_limit(120s)
  level = each(Level.all)
  expect fingerprint(level) == pinned(level)
}

// A digest of the clues that those lawns have with their ages hidden.
fn ageless_fingerprint(level: Level) -> Text {
  var digest = sha256.Sha256()
  for number in List.filled_by(sample_size(level), at => at + 1) + [9999] {
    digest.add("{clue_rows(Puzzle(LawnName { level, number }).with_ages_hidden()).join("\n")}\n")
  }

  codec.hex(digest.digest()[..8])
}

table pinned_ageless(level: Level) -> Str {
  :courtyard => "e4e2ed79475ec74a"
  :garden    => "9e7c9e4f4d4aa2a2"
  :orchard   => "6f67332db3dac6d7"
  :meadow    => "5155fdf05cdca8ea"
  :common    => "5db45da5241178e5"
}

test "each level's lawns hide the ages that they have always hidden" {
  set_time_limit(120s)
  level = each(Level.all)
  expect ageless_fingerprint(level) == pinned_ageless(level)
}

test "the page's JavaScript hides the same ages" with test_tabs {
  set_time_limit(120s)
  level = each(Level.all)
  expect ageless_fingerprint(level) == pinned_ageless(level)
}
