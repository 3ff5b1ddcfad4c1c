import test_tabs { BrowserTab, css, wait }
import ./player {
  color, ground_in_row, is_clear_of, is_painted, lawn, marks_at, open, pick, point_at, press_at,
  spot, write,
}

with test_tabs

test "a ring spreads from a written year, and goes when that's rubbed out" {
  tab = open()
  expect ground_in_row(tab, 4) == "........"
  write(tab, 4, 4, 2)
  expect ground_in_row(tab, 4) == ".aaaaa.."
  expect tab.attribute("Write year 2", "aria-pressed") == "true"
  tab.click("Rub out")
  expect ground_in_row(tab, 4) == "........"
}

test "two rings leave barren ground where they arrive together" {
  tab = open()
  write(tab, 4, 2, 2)
  write(tab, 4, 6, 2)
  expect ground_in_row(tab, 4) == "aaaxbbbb"
}

test "a clue gets a tick when it's explained, and a cross when it's reached too soon" {
  tab = open()
  write(tab, 3, 3, 3)
  wait(1s)
  expect is_painted(tab, 2, 2, :tick)
  tab.click("Write year 2")
  wait(1s)
  expect is_painted(tab, 2, 2, :cross)
}

test "a clue that's reached too late is marked as not yet, except by hand" {
  tab = open(address: "/?lawn=garden-17")
  write(tab, 5, 4, 1)
  wait(1s)
  expect is_painted(tab, 6, 5, :not_yet)
  expect is_clear_of(tab, 5, 8, :not_yet)
  tab.click("Fill in the years by hand")
  wait(1s)
  expect is_clear_of(tab, 6, 5, :not_yet)
}

test "notes and clashes are painted in an unsolved present, and a year hides all but Barren" {
  tab = open()
  if each(false, true) { tab.click("Fill in the years by hand") }
  press_at(tab, 4, 4, "n 1 2")
  expect marks_at(tab, 4, 4) == [:pencilled] and marks_at(tab, 4, 5).is_empty()
  tab.press("b")
  expect marks_at(tab, 4, 4) == [:pencilled, :noted_barren, :clash]
  tab.type("Year shown", "3")
  expect marks_at(tab, 4, 4).is_empty()
  press_at(tab, 4, 4, "n 2")
  expect marks_at(tab, 4, 4) == [:noted_barren, :clash]
  press_at(tab, 5, 5, "1")
  expect marks_at(tab, 4, 4).is_empty() and tab.value("Year shown") == "4"
}

test "nothing can be written until a cell is picked, or on a stone" {
  tab = open()
  expect tab.is_disabled("Write year 1")
  pick(tab, 6, 5)
  expect tab.is_enabled("Write year 1") and tab.is_disabled("Rub out")
  pick(tab, 5, 6)
  expect tab.is_disabled("Write year 1")
}

test "a dragged year takes its ring along, and one Undo takes it back" {
  tab = open()
  write(tab, 4, 2, 3)
  point_at(tab, 4, 2)
  tab.pointer_down()
  point_at(tab, 4, 4)
  expect ground_in_row(tab, 4) == "..aaa..."
  point_at(tab, 4, 6)
  tab.pointer_up()
  expect ground_in_row(tab, 4) == "....aaa."
  tab.click("Undo")
  expect ground_in_row(tab, 4) == "aaa....."
  tab.click("Redo")
  expect ground_in_row(tab, 4) == "....aaa."
}

test "dragging over the answer wins only when the year is put down there" {
  tab = open()
  write(tab, 5, 4, 1)
  point_at(tab, 5, 4)
  tab.pointer_down()
  point_at(tab, 5, 5)
  expect not tab.is_visible("That’s how it happened")
  tab.pointer_up()
  expect tab.is_visible("That’s how it happened")
}

test "a drag that's interrupted leaves the year where it was" {
  tab = open()
  write(tab, 4, 2, 3)
  (from, to) = (spot(tab, 4, 2), spot(tab, 4, 6))
  tab.finger_down(lawn(), from.x, from.y)
  tab.finger_move(lawn(), to.x, to.y)
  expect ground_in_row(tab, 4) == "....aaa."
  tab.cancel_touch()
  expect ground_in_row(tab, 4) == "aaa....."
}

test "a year that the slider hides can't be dragged" {
  tab = open()
  write(tab, 4, 2, 3)
  tab.type("Year shown", "2")
  point_at(tab, 4, 2)
  tab.pointer_down()
  point_at(tab, 4, 6)
  tab.pointer_up()
  tab.type("Year shown", "4")
  expect ground_in_row(tab, 4) == "aaa....."
}

test "starting over clears the lawn, and can be undone" {
  tab = open()
  expect tab.is_disabled("Start over") and tab.is_disabled("Undo")
  write(tab, 4, 2, 3)
  tab.click("Start over")
  expect ground_in_row(tab, 4) == "........"
  tab.click("Undo")
  expect ground_in_row(tab, 4) == "aaa....."
}

test "the cell under the pointer lights up until the pointer leaves" {
  tab = open()
  point_at(tab, 4, 4)
  wait(1s)
  expect color(tab, 4, 4, 0.0, 0.0).a > 0 and color(tab, 4, 5, 0.0, 0.0).a == 0
  tab.hover("Hint")
  wait(1s)
  expect color(tab, 4, 4, 0.0, 0.0).a == 0
}

test "each kind of clue is drawn in its own cell" {
  tab = open()
  wait(1s)
  expect is_painted(tab, 2, 2, :mushrooms)
  expect is_painted(tab, 4, 8, :daisies)
  expect is_painted(tab, 7, 3, :label)
  expect is_painted(tab, 5, 5, :spent)
  expect color(tab, 4, 4, 0.0, 0.0).a == 0
}

// Which points of a grid over a cell's middle are bright. Fonts differ from one machine to the
// next, so a numeral is read by comparing it with those that the player writes.
fn bright_points(tab: BrowserTab, row: Int, cell: Int) -> List<Bool> {
  wait(1s)
  [-20.0, -10.0, 0.0, 10.0, 20.0].flat_map(down => {
    [-14.0, -7.0, 0.0, 7.0, 14.0].map(right => color(tab, row, cell, right, down).b > 130)
  })
}

test "a cell that a ring fills in shows the right numeral" {
  tab = open()
  write(tab, 4, 4, 2)
  grown = bright_points(tab, 3, 3)
  likeness = [1, 2, 3, 4].map(year => {
    write(tab, 7, 7, year)

    // A written numeral is dark on light, and a grown one is light on dark.
    written = bright_points(tab, 7, 7)
    List.filled_by(grown.size, at => grown[at] != written[at]).count(it => it)
  })

  expect likeness.find(likeness.max() else 0) == 2
}

test "each row has its number just to its left, and the picked cell's address shows" {
  tab = open()
  expect tab.texts(css(".row-number")).join(" ") == "1 2 3 4 5 6 7 8 9"
  picture = tab.bounding_box(lawn())
  for row in [1, 5, 9] {
    number = tab.bounding_box(css(".row-number", text: "{row}"))
    edge = spot(tab, row, 1, right: -87.0)
    expect (number.y + number.height / 2.0 - picture.y - edge.y).abs() < 1.0
    expect 0.0 < picture.x + edge.x - number.x - number.width < 12.0
  }

  expect not tab.is_visible(css("#address"))
  pick(tab, 4, 7)
  expect tab.is_visible(css("#address")) and tab.texts(css("#address")) == ["Row 4, cell 7"]
  expect tab.texts(css(".row-number.picked")) == ["4"]
}

test "a true ring that another would meet is marked as not yet, and the key allows for that" {
  tab = open(address: "/?lawn=garden-1")
  press_at(tab, 5, 4, "1")
  wait(1s)
  expect is_painted(tab, 5, 7, :not_yet)
  expect tab.texts(css(".legend strong"))[6] == "Not yet"
  expect tab.texts(css(".legend small"))[6] == "late, or two rings meet"
  press_at(tab, 2, 4, "1")
  expect tab.is_visible("That’s how it happened")
}
