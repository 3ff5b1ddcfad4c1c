import json
import random
import test_tabs { BrowserTab, css, open_blank_tab, wait }
import ./player {
  ground_in_row, lawn, marks_at, notes_listed, open, pick, point_at, press_at, reload, write,
}
import ./rules/helpers { saved_years }

with test_tabs

test "each lawn keeps its years, and the page opens where it was left" {
  tab = open(address: "/?lawn=garden-2")
  write(tab, 4, 2, 3)
  tab.click("The lawn before")
  expect ground_in_row(tab, 4) == "........"
  tab.click("The lawn after")
  expect ground_in_row(tab, 4) == "aaa....."

  later = open()
  expect later.address() == "/?lawn=garden-2" and ground_in_row(later, 4) == "aaa....."
}

test "a drag is saved only once it's over" {
  tab = open()
  write(tab, 4, 2, 3)
  point_at(tab, 4, 2)
  tab.pointer_down()
  point_at(tab, 4, 6)
  before = tab.stored(:unsent, "changes")
  point_at(tab, 4, 4)
  expect tab.stored(:unsent, "changes") == before
  tab.pointer_up()
  reload(tab)
  expect ground_in_row(tab, 4) == "..aaa..."
}

test "a solved lawn is counted once, and stays counted when it's played again" {
  tab = open()
  write(tab, 5, 5, 1)
  reload(tab)
  expect tab.is_visible("That’s how it happened")
  expect tab.attribute("Another Courtyard", "href") == "?lawn=courtyard-2"
  expect tab.attribute("On to the Garden", "href") == "?lawn=garden-1"
  tab.click("Play it again")
  expect tab.is_visible("Solved") and ground_in_row(tab, 4) == "........"
  write(tab, 5, 5, 1)
  expect tab.texts(css(".levels small"))
    == ["1 ring · 1 solved", "2 rings", "3 rings", "4 rings", "5 rings"]
}

test "two tabs keep their own lawns, and neither loses the other's work" {
  first = open()
  second = open(address: "/?lawn=garden-2")
  write(second, 4, 2, 3)
  write(first, 5, 5, 1)
  expect first.texts(css("h2")) == ["Courtyard 1"]
  reload(second)
  expect ground_in_row(second, 4) == "aaa....."
  expect second.has_text(css(".levels"), "1 solved")
}

test "if two tabs write on the same lawn, the years of both are kept" {
  (first, second) = (open(), open())
  write(first, 4, 2, 3)
  write(second, 4, 6, 3)
  reload(first)
  expect ground_in_row(first, 4) == "aaa.bbb."
}

// What's saved for the first five cells of Courtyard 1's middle row, with 0 for a blank.
fn saved_row(tab: BrowserTab) -> List<Int> {
  kept = json.decode<Changes>(tab.stored(:unsent, "changes") else panic("opening a lawn saves"))
  years = kept.sheets.get("courtyard-1")?.years else return [0, 0, 0, 0, 0]
  years[26..31].map(year => year.map(it => Int(it)) else 0)
}

fn pick_in_row(tab: BrowserTab, at: Int) {
  tab.press("escape")
  for _ in at..5 { tab.press_in(lawn(), "left") }
}

// No year here is 1, so the lawn is never solved.
test "tabs that take turns on a lawn share its years, and each undoes only its own changes" {
  set_time_limit(3m)
  var rng = random.new(each(1, 2, 3))
  tabs = [open(), open()]
  var row: List<Int> = [0, 0, 0, 0, 0], earlier = List<List<Int>>(), author = 0
  for _ in 0..16 {
    (who, at, year) = (rng.below(2), rng.below(5), [0, 2, 3, 4][rng.below(4)])
    tab = tabs[who]
    if rng.chance(0.3) {
      tab.press("ctrl+z")
      if who == author and earlier.pop() is some(before) { row = before }
    } else if row[at] != year {
      pick_in_row(tab, at)
      tab.press(if year == 0 { "delete" } else { "{year}" })
      if who != author { earlier.clear() }
      earlier.push(row)
      (row[at], author) = (year, who)
    }

    expect saved_row(tab) == row
    expect tabs[0].texts(css("#about-year")) == tabs[1].texts(css("#about-year"))
  }
}

test "a tab that was asleep while another wrote doesn't write over that" {
  tab = open()
  write(tab, 4, 2, 3)
  written = tab.stored(:unsent, "changes")
  tab.click("Start over")
  pick(tab, 4, 6)
  tab.hide()
  tab.store(:unsent, "changes", written, is_heard: false)
  tab.show()
  tab.press("3")
  reload(tab)
  expect ground_in_row(tab, 4) == "aaa.bbb."
}

test "years that couldn't be saved stay on the lawn, and are saved with the next change" {
  tab = open()
  write(tab, 8, 5, 4)
  tab.set_storage_full(true)
  write(tab, 4, 2, 3)
  tab.set_storage_full(false)
  write(tab, 4, 6, 3)
  reload(tab)
  expect ground_in_row(tab, 4) == "aaa.bbb."
}

// What's saved once Courtyard 1 has been given these years and notes.
fn changed(years: Str, notes: Str) -> Text {
  `{"sheets":{"courtyard-1":{"years":` + years + `,"notes":` + notes + "}}}"
}

test "the lawn keeps its years if what's saved is erased or spoiled" {
  tab = open()
  write(tab, 4, 2, 3)
  tab.store(:unsent, "changes", each(none, some("?"), some(changed("[1,2]", "[]"))))
  write(tab, 4, 6, 3)
  reload(tab)
  expect ground_in_row(tab, 4) == "aaa.bbb."
}

test "what a hint, Undo or Redo leaves is saved" {
  tab = open()
  write(tab, 4, 2, 3)
  tab.click("Hint")
  (presses, row) = each((0, "........"), (1, "aaa....."), (2, "........"))
  for button in ["Undo", "Redo"][..presses] { tab.click(button) }
  reload(tab)
  expect ground_in_row(tab, 4) == row
}

test "saved years that can't be this lawn's are left out" {
  tab = open()
  years = each("[1,2]", "[0]", "?")
  if each(false, true) {
    tab.store(:local, "notebook", `{"years":{"courtyard-1":` + years + "}}")
  } else {
    tab.store(:unsent, "changes", changed(years, "[]"))
  }

  reload(tab)
  expect tab.is_disabled("Start over")
  write(tab, 5, 5, 1)
  expect tab.is_visible("Solved")
}

fn notes_at(tab: BrowserTab, row: Int, cell: Int) -> Text {
  pick(tab, row, cell)
  notes_listed(tab)
}

test "notes are there after a reload and in a second tab, and only on their own lawn" {
  tab = open()
  press_at(tab, 5, 5, "n 1 2 3 3")
  reload(tab)
  expect notes_at(tab, 5, 5) == "Pencilled: 1 or 2." and not tab.is_checked("Pencil")
  second = open()
  expect marks_at(second, 5, 5) == [:pencilled] and notes_at(second, 5, 5) == "Pencilled: 1 or 2."
  second.visit("/?lawn=garden-17")
  wait(1s)
  expect notes_at(second, 5, 5) == ""
}

test "what Undo or Start over leaves of the notes is saved, even under a year" {
  tab = open()
  press_at(tab, 4, 4, "u b 2")
  (buttons, left) = each(
    (List<Text>(), "Pencilled: untouched. Noted barren."),
    (["Undo", "Undo"], "Pencilled: untouched."),
    (["Start over"], ""),
  )
  for button in buttons { tab.click(button) }
  reload(tab)
  press_at(tab, 4, 4, "delete")
  expect notes_listed(tab) == left
}

test "two tabs share their notes and years, and neither can undo the other's" {
  (first, second) = (open(), open())
  press_at(first, 4, 4, "u")
  press_at(second, 4, 4, "b")
  expect notes_listed(first) == "Pencilled: untouched. Noted barren." and first.is_disabled("Undo")
  write(first, 4, 2, 3)
  expect notes_listed(second) == "Pencilled: untouched. Noted barren."
  press_at(second, 4, 4, "n delete")
  expect notes_at(first, 4, 4) == "" and ground_in_row(first, 4) == "aaa....."
  second.click("Undo")
  expect notes_listed(first) == "Pencilled: untouched. Noted barren." and second.is_disabled("Undo")
}

// Begun afresh, the game would give the first color to the ring on the left.
test "another tab's note changes neither the rings' colors nor the advice" {
  (first, second) = (open(), open())
  write(first, 4, 6, 3)
  write(first, 4, 2, 3)
  press_at(second, 9, 1, "u")
  expect ground_in_row(first, 4) == "bbb.aaa."
  first.click("Hint")
  advice = first.texts(css(".advice"))
  second.press("b")
  expect first.texts(css(".advice")) == advice and notes_at(first, 9, 1).ends_with("Noted barren.")
}

test "a tab that was asleep while another made a note doesn't write over that" {
  tab = open()
  press_at(tab, 4, 4, "u")
  noted = tab.stored(:unsent, "changes")
  tab.click("Start over")
  tab.hide()
  tab.store(:unsent, "changes", noted, is_heard: false)
  tab.show()
  tab.press("b")
  reload(tab)
  expect notes_at(tab, 4, 4) == "Pencilled: untouched. Noted barren."
}

test "the lawn keeps its notes if they couldn't be saved, or what's saved is erased or spoiled" {
  tab = open()
  press_at(tab, 4, 4, "n 2")
  tab.set_storage_full(true)
  tab.press("3")
  tab.set_storage_full(false)
  tab.press("u")
  tab.store(:unsent, "changes", each(none, some(changed("[]", `[[99,"barren"]]`))))
  tab.press("b")
  reload(tab)
  expect notes_at(tab, 4, 4) == "Pencilled: 2 or 3 or untouched. Noted barren."
}

// A saved note has its cell's number, and this lawn's run from 0 at (1, 1) to 54.
test "saved progress opens with no notes, or without those that can't be this lawn's" {
  (notes, listed) = each(
    ("", ""),
    (`,"notes":{"courtyard-1":[[0,"barren"],[0,{"year":4}]]}`, "Pencilled: 4. Noted barren."),
    (`,"notes":{"courtyard-1":[[0,"barren"],[0,{"year":5}]]}`, ""),
    (`,"notes":{"courtyard-1":[[0,"barren"],[55,"barren"]]}`, ""),
  )
  years = saved_years(:courtyard, 1, [(4, 2, 3)])
  tab = open()
  tab.store(
    :local,
    "notebook",
    `{"solved":["garden-2"],"years":{"courtyard-1":` + "{years}}{notes}}",
  )
  reload(tab)
  expect ground_in_row(tab, 4) == "aaa....." and tab.has_text(css(".levels"), "1 solved")
  expect notes_at(tab, 1, 1) == listed
}

// Garden 17 is solved, and Garden 1 has 1 at row 5, cell 4 and a Barren note at row 5, cell 7.
fn gardens_in_plain_storage() -> Text {
  solved = saved_years(:garden, 17, [(5, 4, 1), (6, 6, 1)])
  begun = saved_years(:garden, 1, [(5, 4, 1)])
  `{"last_opened":"garden-1","years":{"garden-17":`
    + solved
    + `,"garden-1":`
    + begun
    + "},"
    + `"notes":{"garden-17":[],"garden-1":[[30,"barren"]]},"solved":["garden-17"],`
    + `"is_by_hand":true,"hides_ages":false}`
}

test "progress in plain storage opens, even with no room, and what's taken back stays so" {
  tab = open_blank_tab()
  tab.store(:local, "notebook", gardens_in_plain_storage())
  tab.set_frame_rate(2)
  tab.set_storage_full(each(false, true))
  tab.visit("/")
  wait(50ms)
  expect tab.address() == "/?lawn=garden-1" and tab.is_checked("Fill in the years by hand")
  expect notes_at(tab, 5, 7) == "Noted barren."
  pick(tab, 5, 4)
  expect tab.attribute("Write year 1", "aria-pressed") == "true"

  tab.set_storage_full(false)
  tab.click("Rub out")
  tab.click("Fill in the years by hand")
  reload(tab)
  expect tab.texts(css(".tallies dd"))[0] == "0 of 2" and notes_at(tab, 5, 7) == "Noted barren."
  tab.visit("/?lawn=garden-17")
  wait(50ms)
  expect tab.is_visible("Solved") and tab.is_visible("That’s how it happened")
}

test "what an earlier version's tab goes on saving shows here, and undoes nothing" {
  tab = open()
  write(tab, 4, 2, 3)
  tab.store(:local, "notebook", gardens_in_plain_storage())
  expect tab.has_text(css(".levels"), "1 solved") and tab.is_enabled("Undo")
  reload(tab)
  tab.click("Fill in the years by hand")
  expect ground_in_row(tab, 4) == "aaa....."
}

// This is just as the first version with a "changes" key saved it, so don't rebuild it from code.
const orchard_and_garden = `{"last_opened":"garden-1","sheets":{"orchard-1":{"years":[`
  + "null,null,null,null,null,null,null,null,null,null,null,null,null,null,null,null,null,null,"
  + "null,null,null,null,3,null,null,null,null,null,null,null,null,null,null,null,null,null,"
  + "null,null,null,null,null,null,null,null,null,null,null,null,1,null,null,null,null,null,"
  + "1,null,null,null,null,null,null,null,null,null,null,null,null,null,null,null,null,null,"
  + "null,null,null,null,null,null,null,null,null,null,null"
  + `],"notes":[]},"garden-1":{"years":[`
  + "null,null,null,null,null,null,null,null,null,null,null,null,null,null,null,null,null,null,"
  + "null,null,null,null,null,null,null,null,null,1,null,null,null,null,null,null,null,null,"
  + "null,null,null,null,null,null,null,null,null,null,null,null,null,null,null,null,null,null,"
  + "null,null,null"
  + `],"notes":[[30,"barren"],[28,{"year":2}],[28,"untouched"]]}},`
  + `"solved":["orchard-1"],"hides_ages":true}`

test "changes that an earlier version saved open as they were left" {
  tab = open()
  tab.store(:unsent, "changes", orchard_and_garden, is_heard: false)
  tab.visit("/")
  wait(50ms)
  expect tab.texts(css("h2")) == ["Garden 1"]
  expect tab.texts(css(".tallies dd")) == ["1 of 2", "14 of 20"]
  expect tab.texts(css("#ages-hidden")) == ["Ages hidden: 1 of 1"]
  pick(tab, 5, 5)
  expect tab.texts(css("#about-cell"))
    == ["Spent soil. Your Chanterelle gets here in year 2. Pencilled: 2 or untouched."]
  expect notes_at(tab, 5, 7) == "Noted barren."
  tab.visit("/?lawn=orchard-1")
  wait(50ms)
  expect tab.is_visible("Solved") and tab.is_visible("That’s how it happened")
}

test "the same play is still saved as the same text" {
  tab = open(address: "/?lawn=orchard-1")
  for (row, cell, year) in [(4, 3, 3), (7, 9, 1), (7, 2, 1)] { write(tab, row, cell, year) }
  tab.visit("/?lawn=garden-1")
  wait(50ms)
  write(tab, 5, 4, 1)
  press_at(tab, 5, 7, "b")
  press_at(tab, 5, 5, "n 2 u")
  tab.click("Hide the ages")
  expect tab.stored(:unsent, "changes") == orchard_and_garden
}

test "if the changes are erased, progress from before there were notes doesn't clear the lawn's" {
  tab = open()
  years = saved_years(:courtyard, 1, [(4, 2, 3)])
  tab.store(:local, "notebook", `{"years":{"courtyard-1":` + years + "}}")
  write(tab, 4, 6, 3)
  press_at(tab, 4, 4, "u")
  tab.store(:unsent, "changes", none)
  expect ground_in_row(tab, 4) == "aaa....." and notes_at(tab, 4, 4) == "Pencilled: untouched."
}

test "a tab that was asleep loses nobody's work, whichever kind of change it saves first" {
  tab = open()
  tab.hide()
  tab.store(:unsent, "changes", `{"solved":["garden-2"]}`, is_heard: false)
  tab.show()
  tab.click(each("Hint", "Fill in the years by hand", "Hide the ages", "The lawn after"))
  wait(50ms)
  reload(tab)
  expect tab.has_text(css(".levels"), "1 solved")
}

test "a tab that was asleep while an earlier version wrote doesn't write over that" {
  tab = open()
  pick(tab, 4, 6)
  tab.hide()
  years = saved_years(:courtyard, 1, [(4, 2, 3)])
  tab.store(:local, "notebook", `{"years":{"courtyard-1":` + years + "}}", is_heard: false)
  tab.show()
  tab.press("3")
  reload(tab)
  expect ground_in_row(tab, 4) == "aaa.bbb."
}

test "a lawn that was solved in an earlier version and again in this one is counted once" {
  tab = open()
  tab.store(:local, "notebook", `{"solved":["courtyard-1","courtyard-2"]}`)
  write(tab, 5, 5, 1)
  expect tab.texts(css(".levels small"))[0] == "1 ring · 2 solved"
  expect tab.attribute("Another Courtyard", "href") == "?lawn=courtyard-3"
}
