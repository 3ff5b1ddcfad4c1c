import test_tabs { css }
import ./player { ground_in_row, lawn, open, pick, point_at, write }

with test_tabs

test "a lawn can be solved with the keyboard alone" {
  tab = open()
  tab.press_in(lawn(), "up")
  tab.press("up")
  expect tab.has_text(css(".about-cell"), "At row 4, cell 4.")
  tab.press("9")
  expect tab.is_disabled("Undo")
  tab.press("2")
  expect ground_in_row(tab, 4) == ".aaaaa.."
  tab.press("backspace")
  expect ground_in_row(tab, 4) == "........"
  tab.press("ctrl+z")
  expect ground_in_row(tab, 4) == ".aaaaa.."
  tab.press("down")
  tab.press("1")
  expect tab.is_visible("That’s how it happened")
}

test "the slider keeps its arrows, and the brackets scrub from anywhere" {
  tab = open()
  pick(tab, 5, 5)
  tab.press("[")
  tab.press_in("Year shown", "left")
  expect tab.value("Year shown") == "2"
  expect tab.has_text(css(".about-cell"), "At row 5, cell 5.")
  for _ in 0..3 { tab.press("]") }
  expect tab.value("Year shown") == "4"
}

test "Escape drops a drag, and then the selection" {
  tab = open()
  write(tab, 4, 2, 3)
  point_at(tab, 4, 2)
  tab.pointer_down()
  point_at(tab, 4, 6)
  tab.press("escape")
  point_at(tab, 4, 5)
  tab.pointer_up()
  expect ground_in_row(tab, 4) == "aaa....."
  tab.press("escape")
  expect tab.is_visible("Pick a cell on the lawn.")
}

test "holding the hint key takes only one hint" {
  tab = open()
  tab.key_down("h")
  for _ in 0..3 { tab.key_repeat("h") }
  tab.key_up("h")
  expect tab.has_text(css(".advice"), "was reached in year 3.")
}

test "the keys go left and right, redo, delete and play" {
  tab = open()
  pick(tab, 4, 4)
  for key in ["left", "left", "left", "right", "3", "ctrl+z", "ctrl+shift+z"] { tab.press(key) }
  expect ground_in_row(tab, 4) == "aaa....."
  tab.press("delete")
  expect ground_in_row(tab, 4) == "........"
  tab.press("p")
  expect tab.is_visible("Pause")
  tab.press("p")
  expect tab.is_visible("Play the years")
}

test "an arrow with a modifier, such as Alt+Left for Back, is left to the browser" {
  tab = open()
  if each(false, true) { pick(tab, 5, 5) }
  before = tab.screen()
  for modifier in ["alt", "ctrl", "meta"] {
    for heading in Heading.all {
      tab.press_in(lawn(), "{modifier}+{heading.name}")
      expect tab.screen() == before
    }
  }
}
