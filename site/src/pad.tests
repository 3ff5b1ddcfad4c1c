import test_tabs { BrowserTab, css }
import ./player { ground_in_row, notes_listed, open, pick, point_at, press_at }

with test_tabs

fn pressed(tab: BrowserTab) -> List<Text> { tab.texts(css(".pad [aria-pressed=true]")) }

test "pencilled years toggle, and neither grow a ring nor solve the lawn" {
  tab = open()
  press_at(tab, 5, 5, "n 1 2 3 3")
  expect tab.is_checked("Pencil") and pressed(tab) == ["1", "2"]
  expect tab.texts(css("#about-cell"))
    == ["Spent soil. No ring of yours gets here. Pencilled: 1 or 2."]
  expect ground_in_row(tab, 5) == "........."
    and tab.texts(css(".tallies dd")) == ["0 of 1", "3 of 18"]
  tab.type("Year shown", "3")
  expect notes_listed(tab) == ""
  tab.click("Pencil year 2")
  expect tab.value("Year shown") == "4" and notes_listed(tab) == "Pencilled: 1."
}

test "a written year hides notes until it's dragged away, and Undo takes both in order" {
  tab = open()
  tab.click("Pencil")
  press_at(tab, 5, 4, "2 3")
  tab.click("Pencil")
  tab.press("2")
  expect notes_listed(tab) == ""
  point_at(tab, 5, 4)
  tab.pointer_down()
  point_at(tab, 4, 4)
  tab.pointer_up()
  pick(tab, 5, 4)
  expect notes_listed(tab) == "Pencilled: 2 or 3."
  tab.click("Start over")
  expect notes_listed(tab) == "" and ground_in_row(tab, 4) == "........"
  expect tab.is_disabled("Start over")
  tab.click("Undo")
  expect notes_listed(tab) == "Pencilled: 2 or 3." and ground_in_row(tab, 4) == ".aaaaa.."
  for _ in 0..3 { tab.click("Undo") }
  expect notes_listed(tab) == "Pencilled: 2." and ground_in_row(tab, 4) == "........"
  expect tab.is_enabled("Start over")
}

test "Untouched and Barren toggle with Pencil on or off" {
  tab = open()
  expect tab.is_disabled("Untouched") and tab.is_disabled("Barren")
  press_at(tab, 4, 4, each("", "n"))
  tab.click("Barren")
  tab.press("u")
  expect notes_listed(tab) == "Pencilled: untouched. Noted barren."
  expect pressed(tab) == ["Untouched", "Barren"]
  tab.click("Untouched")
  tab.press("b")
  expect notes_listed(tab) == ""
}

test "a written year freezes all but Barren, and Rub out takes only what Pencil says" {
  tab = open()
  press_at(tab, 4, 4, "n 3 u n 2 n 1 3 u b")
  expect notes_listed(tab) == "Noted barren."
  expect tab.is_disabled("Pencil year 1") and tab.is_disabled("Untouched")
  tab.click("Rub out")
  expect notes_listed(tab) == "" and tab.is_disabled("Rub out")
  expect ground_in_row(tab, 4) == ".aaaaa.."
  press_at(tab, 4, 4, "n b backspace backspace")
  expect notes_listed(tab) == "Pencilled: 3 or untouched. Noted barren."
  expect tab.is_disabled("Rub out")
  press_at(tab, 4, 4, "n delete")
  expect notes_listed(tab) == ""
}

test "a held key toggles only once" {
  tab = open()
  pick(tab, 4, 4)
  for key in ["n", "2", "u", "b"] {
    tab.key_down(key)
    tab.key_repeat(key)
    tab.key_up(key)
  }

  expect notes_listed(tab) == "Pencilled: 2 or untouched. Noted barren."
}

test "with Pencil on a hint still writes its year, and a note leaves the advice alone" {
  tab = open()
  for key in ["n", "h", "b"] { tab.press(key) }
  expect notes_listed(tab) == "Noted barren." and tab.texts(css(".tallies dd"))[0] == "1 of 1"
  expect tab.is_visible("A soil test shows that row 3, cell 3 was reached in year 3.")
}
