import ./helpers { picture, sketch }

fn grown(rows: [Str], now: Year) -> List<Text> {
  (ground, spores) = sketch(rows)
  picture(ground, grow(ground, spores, now))
}

test "a fungus spreads a step a year from the year that it starts" {
  expect grown([". . .", ". . . .", ". . 2 . .", ". . . .", ". . ."], 3)
    == [".. .. ..", ".. a3 a3 ..", ".. a3 a2 a3 ..", ".. a3 a3 ..", ".. .. .."]
}

test "a ring bends around stones" {
  expect grown([". . .", ". # . .", "1 # . . .", ". # . .", ". . ."], 5)
    == ["a3 a4 a5", "a2 ## a5 ..", "a1 ## .. .. ..", "a2 ## a5 ..", "a3 a4 a5"]
}

test "a cell that two fungi reach in the same year goes barren" {
  expect grown([". . .", ". . . .", "1 . . . 1", ". . . .", ". . ."], 9)
    == ["a3 x4 b3", "a2 a3 b3 b2", "a1 a2 x3 b2 b1", "a2 a3 b3 b2", "a3 x4 b3"]
}

test "a barren cell spreads nothing, so the ground behind it can stay untouched" {
  expect grown([". . .", "# . # #", ". 1 1 . .", ". . . .", ". . ."], 9)
    == [".. .. ..", "## x2 ## ##", "a2 a1 b1 b2 b3", "a2 x2 b2 b3", "a3 b3 b3"]
}

test "a spore starts nothing in soil that's used, or that's reached in its own year" {
  expect grown([". 2", ". 1 3", ". ."], 3) == ["a2 a2", "a2 a1 a2", "a2 a2"]
}

test "a spore from a year that hasn't come starts nothing" {
  expect grown([". .", ". 4 .", ". ."], 3) == [".. ..", ".. .. ..", ".. .."]
}

// The timeline relies on this.
test "an earlier year's lawn is the present one without the later soil" (
  sown: List<(u8, Year)>,
  year: Year,
) {
  (ground, blank) = sketch([". . .", ". # . .", ". . . # .", ". . . .", ". . ."])
  var spores = copy blank
  for (at, landed) in sown { spores[Int(at) % spores.size] = landed }
  present = grow(ground, spores, last_year)
  expect grow(ground, spores, year)
    == present.map(soil => if soil.is_reached_by(year) { soil } else { Soil.untouched })
}
