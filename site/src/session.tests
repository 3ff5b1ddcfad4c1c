import test_tabs { css, wait }
import ./player { ground_in_row, open, pick, point_at, reload, write }

with test_tabs

test "each lawn keeps its years, and the page opens where it was left" {
  tab = open(address: "/?lawn=garden-2")
  write(tab, -2, -1, 3)
  tab.click("The lawn before")
  expect ground_in_row(tab, -1) == "........"
  tab.click("The lawn after")
  expect ground_in_row(tab, -1) == "aaa....."

  later = open()
  expect later.address() == "/?lawn=garden-2" and ground_in_row(later, -1) == "aaa....."
}

test "a drag is saved only once it's over" {
  tab = open()
  write(tab, -2, -1, 3)
  point_at(tab, -2, -1)
  tab.pointer_down()
  point_at(tab, 2, -1)
  before = tab.stored(:local, "notebook")
  point_at(tab, 0, -1)
  expect tab.stored(:local, "notebook") == before
  tab.pointer_up()
  reload(tab)
  expect ground_in_row(tab, -1) == "..aaa..."
}

test "a solved lawn is counted once, and stays counted when it's played again" {
  tab = open()
  write(tab, 0, 0, 1)
  reload(tab)
  expect tab.is_visible("That’s how it happened")
  expect tab.attribute("Another Courtyard", "href") == "?lawn=courtyard-2"
  expect tab.attribute("On to the Garden", "href") == "?lawn=garden-1"
  tab.click("Play it again")
  expect tab.is_visible("Solved") and ground_in_row(tab, -1) == "........"
  write(tab, 0, 0, 1)
  expect tab.texts(css(".levels small"))
    == ["1 ring · 1 solved", "2 rings", "3 rings", "4 rings", "5 rings"]
}

test "two tabs keep their own lawns, and neither loses the other's work" {
  first = open()
  second = open(address: "/?lawn=garden-2")
  write(second, -2, -1, 3)
  write(first, 0, 0, 1)
  expect first.texts(css("h2")) == ["Courtyard 1"]
  reload(second)
  expect ground_in_row(second, -1) == "aaa....."
  expect second.has_text(css(".levels"), "1 solved")
}

test "if two tabs write on the same lawn, the years of both are kept" {
  (first, second) = (open(), open())
  write(first, -2, -1, 3)
  write(second, 2, -1, 3)
  reload(first)
  expect ground_in_row(first, -1) == "aaa.bbb."
}

test "what a hint, Undo or Redo leaves is saved" {
  tab = open()
  write(tab, -2, -1, 3)
  tab.click("Hint")
  (presses, row) = each((0, "........"), (1, "aaa....."), (2, "........"))
  for button in ["Undo", "Redo"][..presses] { tab.click(button) }
  reload(tab)
  expect ground_in_row(tab, -1) == row
}

test "saved years that can't be this lawn's are left out" {
  tab = open()
  tab.store(
    :local,
    "notebook",
    each(`{"years":{"courtyard-1":[1,2]}}`, `{"years":{"courtyard-1":[0]}}`, "?"),
  )
  reload(tab)
  expect tab.is_disabled("Start over")
  write(tab, 0, 0, 1)
  expect tab.is_visible("Solved")
}
