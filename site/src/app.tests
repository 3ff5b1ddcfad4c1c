import test_tabs { TestColor, open_tab, wait }
import ./player { color, ground_in_row, pick, write }

with test_tabs

test "a ring spreads from a written year, and goes when that's rubbed out" {
  tab = open_tab("/")
  expect ground_in_row(tab, -1) == "........"
  write(tab, 0, -1, 2)
  expect ground_in_row(tab, -1) == ".aaaaa.."
  expect tab.attribute("Write year 2", "aria-pressed") == "true"
  tab.click("Rub out")
  expect ground_in_row(tab, -1) == "........"
}

test "two rings leave barren ground where they arrive together" {
  tab = open_tab("/")
  write(tab, -2, -1, 2)
  write(tab, 2, -1, 2)
  expect ground_in_row(tab, -1) == "aaaxbbbb"
}

test "a clue gets a tick when it's explained, and a cross when it's reached too soon" {
  tab = open_tab("/")
  write(tab, 0, -2, 3)
  wait(1s)
  expect color(tab, 0, -3, 46.0, -60.0) == TestColor { r: 200, g: 247, b: 168, a: 255 }
  tab.click("Write year 2")
  wait(1s)
  expect color(tab, 0, -3, 52.0, -65.0) == TestColor { r: 217, g: 41, b: 27, a: 255 }
}

test "nothing can be written until a cell is picked, or on a stone" {
  tab = open_tab("/")
  expect tab.is_disabled("Write year 1")
  pick(tab, 0, 1)
  expect tab.is_enabled("Write year 1") and tab.is_disabled("Rub out")
  pick(tab, 1, 0)
  expect tab.is_disabled("Write year 1")
}
