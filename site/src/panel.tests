import test_tabs { BrowserTab, css, wait }
import ./player { color, ground_in_row, marks_at, open, pick, press_at, reload, write }

with test_tabs

fn tallies(tab: BrowserTab) -> List<Text> { tab.texts(css(".tallies dd")) }

fn about(tab: BrowserTab, row: Int, cell: Int) -> Text {
  pick(tab, row, cell)
  tab.texts(css("#about-cell"))[0]
}

// Courtyard 1 has 18 clues: 11 of mushrooms, 3 spent, 3 untouched and an age.
test "a ring is traced back from its arc to its start, a year at a time" {
  tab = open()
  expect tab.is_visible("It’s year 4. One fungus grew here. Where and when did it begin?")
  expect tallies(tab) == ["0 of 1", "3 of 18"]
  expect tab.has_text(css(".advice"), "Pick one, and write 3.")

  // This explains the two mushrooms above it, but gets to the spent cell beside it too late.
  write(tab, 3, 4, 3)
  expect tallies(tab) == ["1 of 1", "5 of 18"]
  expect tab.has_text(css(".advice"), "Your rings reach 1 clue that they don’t fit yet.")

  // This explains the six mushrooms that are two steps away, and two of the spent cells.
  write(tab, 4, 5, 2)
  expect tallies(tab) == ["1 of 1", "11 of 18"]
  write(tab, 5, 5, 1)
  expect tab.is_visible("That’s how it happened")
  expect tab.texts(css(".findings li")) == ["Chanterelle began in year 1, at row 5, cell 5"]
}

test "the right place in the wrong year doesn't solve the lawn" {
  tab = open()
  write(tab, 5, 5, 2)
  expect tallies(tab) == ["1 of 1", "4 of 18"]
  expect not tab.is_visible("That’s how it happened")
}

test "the advice counts the clues that a wrong start goes against" {
  tab = open()

  // It reaches the daisies at (5, 1) and the mushrooms at (3, 2) too soon.
  write(tab, 4, 2, 2)
  expect tab.has_text(css(".advice"), "Your years go against 2 clues.")
}

test "a true start that draws a cross is told to try another ring, which clears it" {
  tab = open(address: "/?lawn=garden-17")
  write(tab, 5, 4, 1)
  expect tab.has_text(
    css(".advice"),
    "Your years go against 1 clue, but they may still be right. Try another ring,",
  )
  write(tab, 6, 6, 1)
  expect tab.texts(css(".findings li"))
    == ["Chanterelle began in year 1, at row 5, cell 4", "Blewit began in year 1, at row 6, cell 6"]
}

test "each kind of cell is described" {
  tab = open()
  expect tab.is_visible("Pick a cell on the lawn.")
  write(tab, 4, 2, 2)
  write(tab, 4, 6, 2)
  write(tab, 4, 5, 4)
  expect about(tab, 4, 5) == "Unmarked. Your Blewit gets here in year 3, sooner than you wrote."
  expect about(tab, 4, 2) == "Unmarked. Your Chanterelle starts here in year 2."
  expect about(tab, 4, 3) == "Spent soil. Your Chanterelle gets here in year 3."
  expect about(tab, 4, 4) == "Unmarked. Your rings meet here in year 4, and leave it barren."
  expect about(tab, 7, 3) == "Aged 1 year, so reached in year 3. No ring of yours gets here."
  expect about(tab, 8, 3) == "Mushrooms, so reached this year. No ring of yours gets here."
  expect about(tab, 8, 1) == "Untouched soil. No ring of yours gets here."
  expect about(tab, 5, 6) == "A paving stone. Rings have to go around it."
}

test "a hint rubs out a wrong start, and then traces the ring back" {
  tab = open()
  write(tab, 4, 2, 2)
  tab.click("Hint")
  expect tab.is_visible("Your start at row 4, cell 2 was wrong, so it has been rubbed out.")
  expect tallies(tab) == ["0 of 1", "3 of 18"]

  // This is the first of the cells that touch three marked mushrooms.
  tab.click("Hint")
  expect tab.is_visible("A soil test shows that row 3, cell 3 was reached in year 3.")
  expect tab.attribute("Write year 3", "aria-pressed") == "true"
  tab.click("Undo")
  expect tab.has_text(css(".advice"), "Pick one, and write 3.")
  for _ in 0..3 { tab.press("h") }
  expect tab.is_visible("That’s how it happened")
}

test "by hand, nothing gives the rings away until they're right" {
  tab = open()
  tab.click("Fill in the years by hand")
  reload(tab)
  write(tab, 4, 4, 2)
  expect ground_in_row(tab, 4) == "........" and tallies(tab) == ["? of 1", "? of 18"]
  expect about(tab, 4, 7) == "Mushrooms, so reached this year."
  wait(1s)
  expect tab.texts(css("#about-year")) == ["Year 4, as you have it"]

  // The written year's counter shows, but not the tick that this clue has earned.
  expect color(tab, 4, 4, -38.0, 0.0).a == 255 and color(tab, 2, 2, 60.0, -62.0).a == 0
  write(tab, 5, 5, 1)
  expect ground_in_row(tab, 4) == ".aaaaaa."
}

test "explaining every clue with an extra ring doesn't win, until that ring is rubbed out" {
  tab = open()
  write(tab, 6, 8, 4)
  write(tab, 5, 5, 1)
  expect tallies(tab) == ["2 of 1", "18 of 18"]
  expect tab.has_text(
    css(".advice"),
    "Every clue fits, but that took 2 rings, and the lawn has only 1.",
  )
  pick(tab, 6, 8)
  tab.click("Rub out")
  expect tab.is_visible("That’s how it happened")
}

fn clashes(tab: BrowserTab) -> List<Text> { tab.texts(css(".clashes span")) }

test "a pencilled list that clashes is marked, counted and explained" {
  tab = open()
  press_at(tab, 5, 5, "n 1 2")
  expect clashes(tab) == ["Nothing clashes."]
  press_at(tab, 3, 3, "1 2")
  expect marks_at(tab, 3, 3) == [:pencilled, :clash] and marks_at(tab, 2, 2).is_empty()
  expect clashes(tab)
    == ["1 cell clashes.", "A ring here would spread too soon for the mushrooms at row 2, cell 2."]
  tab.press("3")
  expect clashes(tab) == ["Nothing clashes."] and marks_at(tab, 3, 3) == [:pencilled]
  tab.press("b")
  expect clashes(tab) == [
    "1 cell clashes.",
    "It takes two rings to leave a cell barren, and this lawn has only one fungus.",
  ]
}

test "by hand, years clash too, and only a clashing cell gives a reason" {
  tab = open(address: "/?lawn=garden-17")
  tab.click("Fill in the years by hand")
  for cell in 4..=6 { press_at(tab, 5, cell, "1") }
  expect clashes(tab)[0] == "3 cells clash." and marks_at(tab, 5, 4) == [:clash]
  tab.press("4")
  expect [4, 5, 6].map(cell => marks_at(tab, 5, cell).size) == [0, 1, 1]
  expect clashes(tab).size == 2
  pick(tab, 5, 4)
  expect clashes(tab) == ["2 cells clash."]
}

test "a clash doesn't stop a win, and doesn't show after it" {
  tab = open()
  press_at(tab, 7, 3, "4")
  expect marks_at(tab, 7, 3) == [:clash]
  expect clashes(tab)
    == ["1 cell clashes.", "What you have here doesn’t fit the label, which says year 3."]
  press_at(tab, 5, 5, "1")
  expect tab.is_visible("That’s how it happened") and clashes(tab).is_empty()
  expect marks_at(tab, 7, 3).is_empty() and tab.value("Year shown") == "4"
}

test "an Orchard's findings come in the order that its rings began" {
  tab = open(address: "/?lawn=orchard-1")
  write(tab, 4, 3, 3)
  write(tab, 7, 9, 1)
  expect tallies(tab) == ["2 of 3", "23 of 30"]
  write(tab, 7, 2, 1)
  expect tab.texts(css(".findings li")) == [
    "Verdigris began in year 1, at row 7, cell 2",
    "Blewit began in year 1, at row 7, cell 9",
    "Chanterelle began in year 3, at row 4, cell 3",
  ]
  expect tab.texts(css(".onward a")) == ["On to the Meadow", "Another Orchard"]
}

test "three rings can meet in one cell" {
  tab = open(address: "/?lawn=garden-17")
  for (row, cell) in [(6, 5), (7, 5), (8, 3)] { write(tab, row, cell, 3) }
  expect about(tab, 7, 4) == "Unmarked. Your rings meet here in year 4, and leave it barren."
  expect tallies(tab) == ["3 of 2", "11 of 21"]
  expect tab.texts(css("#about-year")) == ["Year 4, as you have it: 9 fruiting, 3 barren"]
}

test "a seventh ring takes the first species again" {
  tab = open(address: "/?lawn=garden-17")
  starts = [(1, 1), (1, 2), (1, 3), (1, 4), (1, 5), (2, 1), (2, 2)]
  for (row, cell) in starts { write(tab, row, cell, 4) }
  names = ["Chanterelle", "Blewit", "Verdigris", "Waxcap", "Milkcap", "Honey", "Chanterelle"]
  for at, (row, cell) in starts {
    expect about(tab, row, cell).ends_with("Your {names[at]} starts here in year 4.")
  }

  expect tallies(tab) == ["7 of 2", "5 of 21"]
}
