// The switch that hides the ages.
import sim { always }
import test_tabs { BrowserTab, css, wait }
import ./app  // A page test needs the page.
import ./player {
  Paint, color, is_painted, marks_at, notes_listed, open, pick, press_at, reload, soil_at,
}
import ./rules/helpers { saved_years }

with test_tabs

fn flip(tab: BrowserTab) {
  tab.click("Hide the ages")
  wait(50ms)
}

fn said(tab: BrowserTab, selector: Str) -> Text { tab.texts(css(selector)).join(" | ") }

test "a picked label turns to spent soil and back, and that isn't a step for Undo" {
  tab = open()
  pick(tab, 7, 3)
  expect not tab.is_checked("Hide the ages") and said(tab, "#ages-hidden") == ""
  flip(tab)
  expect said(tab, "#address") == "Row 7, cell 3" and soil_at(tab, 7, 3) == :spent
  expect said(tab, "#about-cell") == "Spent soil. No ring of yours gets here."
  expect said(tab, "#ages-hidden") == "Ages hidden: 1 of 1"
  expect said(tab, ".tallies dd") == "0 of 1 | 3 of 18" and tab.is_disabled("Undo")
  flip(tab)
  expect soil_at(tab, 7, 3) == :label and said(tab, "#ages-hidden") == ""
  expect said(tab, "#about-cell").starts_with("Aged 1 year, so reached in year 3.")
}

// The middle of Courtyard 1 is spent soil that never had a label.
fn looks_like_the_middle(tab: BrowserTab) -> Bool {
  wait(1s)
  [(38.0, 18.0), (-32.0, -54.0)].all(((x, y)) => color(tab, 7, 3, x, y) == color(tab, 5, 5, x, y))
}

test "a hidden label is spent soil in every year, and a flip leaves the slider alone" {
  tab = open()
  tab.type("Year shown", "2")
  expect not looks_like_the_middle(tab)
  flip(tab)
  expect tab.value("Year shown") == "2"
  for year in 0..=4 {
    tab.type("Year shown", "{year}")
    expect looks_like_the_middle(tab)
  }
}

test "a hidden label is ticked, counted and advised on as spent soil" {
  tab = open(address: "/?lawn=garden-17")
  press_at(tab, 5, 4, "1")
  wait(1s)
  expect is_painted(tab, 6, 5, :not_yet) and said(tab, ".tallies dd") == "1 of 2 | 11 of 21"
  flip(tab)
  wait(1s)
  expect is_painted(tab, 6, 5, :tick) and said(tab, ".tallies dd") == "1 of 2 | 12 of 21"
  expect is_painted(tab, 3, 4, :cross)

  // This is too soon for the label, which says 2, but spent soil can't tell.
  press_at(tab, 5, 4, "delete")
  press_at(tab, 6, 5, "1")
  expect said(tab, ".advice").starts_with("Your years go against 1 clue,")
  flip(tab)
  expect said(tab, ".advice").starts_with("Your years go against 2 clues. Try")
}

test "by hand, a hidden label clashes as spent soil does" {
  tab = open(address: "/?lawn=garden-17")
  tab.click("Fill in the years by hand")
  press_at(tab, 6, 5, "3")
  expect said(tab, "#clash-reason")
    == "What you have here doesn’t fit the label, which says year 2."
  flip(tab)
  expect said(tab, ".clashes span") == "Nothing clashes." and marks_at(tab, 6, 5).is_empty()
  press_at(tab, 6, 5, "4")
  expect marks_at(tab, 6, 5) == [:clash]
  expect said(tab, "#clash-reason")
    == "What you have here doesn’t fit the spent soil, which was reached before this year, or this year if it’s noted barren."

  // A 4 would be too late for a neighbor that says 2.
  tab.press("delete")
  press_at(tab, 6, 4, "4")
  expect said(tab, ".clashes span") == "Nothing clashes."
  flip(tab)
  expect said(tab, "#clash-reason").contains("the label at row 6, cell 5")
}

test "a flip keeps the years, the notes, Undo and Redo" {
  tab = open(address: "/?lawn=garden-17")
  press_at(tab, 5, 5, "n 2 3 n")
  press_at(tab, 5, 4, "1")
  flip(tab)
  expect tab.attribute("Write year 1", "aria-pressed") == "true"
  pick(tab, 5, 5)
  expect notes_listed(tab) == "Pencilled: 2 or 3."
  tab.click("Undo")
  expect said(tab, ".tallies dd") == "0 of 2 | 7 of 21"
    and notes_listed(tab) == "Pencilled: 2 or 3."
  expect tab.is_checked("Hide the ages") and soil_at(tab, 6, 5) == :spent
  flip(tab)
  tab.click("Redo")
  expect said(tab, ".tallies dd") == "1 of 2 | 11 of 21"
}

test "a lawn that's solved with the ages hidden counts, and is played again without them" {
  tab = open(address: "/?lawn=garden-17")
  flip(tab)
  press_at(tab, 5, 4, "1")
  press_at(tab, 6, 6, "1")
  for _ in 0..2 {
    expect tab.is_visible("That’s how it happened")
    expect tab.texts(css(".levels small"))[1] == "2 rings · 1 solved"
    reload(tab)
  }

  tab.click("Play it again")
  expect soil_at(tab, 6, 5) == :spent
}

fn describe(tab: BrowserTab, row: Int, cell: Int) -> Text {
  pick(tab, row, cell)
  "{said(tab, "#address")}: {said(tab, "#about-cell").cut(' ').0}"
}

test "the switch is saved and shared between tabs, and isn't part of the address" {
  (first, second) = (open(), open(address: "/?lawn=orchard-3"))
  expect [describe(second, 4, 4), describe(second, 9, 7)]
    == ["Row 4, cell 4: Aged", "Row 9, cell 7: Aged"]
  flip(first)
  for _ in 0..2 {
    expect [describe(second, 4, 4), describe(second, 9, 7)]
      == ["Row 4, cell 4: Spent", "Row 9, cell 7: Spent"]
    expect second.is_checked("Hide the ages")
      and said(second, "#ages-hidden") == "Ages hidden: 2 of 2"
    expect second.address() == "/?lawn=orchard-3"
    reload(second)
  }
}

test "another tab's flip keeps this one's Undo, and its years don't bring the labels back" {
  (first, second) = (open(), open())
  press_at(first, 4, 2, "3")
  flip(second)
  expect first.is_enabled("Undo") and soil_at(first, 7, 3) == :spent
  press_at(second, 4, 6, "3")
  expect said(first, ".tallies dd").starts_with("2 of 1") and soil_at(first, 7, 3) == :spent
}

test "the panel counts each lawn's hidden ages, and a label that's needed stays" {
  tab = open(address: "/?lawn=garden-3")
  flip(tab)
  tab.click("The lawn after")
  wait(50ms)
  expect said(tab, "#ages-hidden") == "Ages hidden: 1 of 2"
  tab.visit("/?lawn=garden-339")
  wait(50ms)
  expect said(tab, "#ages-hidden") == "Ages hidden: 0 of 2"
}

test "progress from before the switch opens with it off" {
  tab = open()
  years = saved_years(:courtyard, 1, [(4, 2, 3)])
  tab.store(
    :local,
    "notebook",
    `{"is_by_hand":true,"notes":{},"years":{"courtyard-1":` + "{years}}}",
  )
  reload(tab)
  expect tab.is_checked("Fill in the years by hand") and not tab.is_checked("Hide the ages")
  expect tab.is_enabled("Start over") and soil_at(tab, 7, 3) == :label
}

// The briefing comes with the lawn, and there's no count until its labels are gone.
test "a new lawn never shows its labels, even in a tab that slept through the switch" {
  tab = open()
  if each(false, true) {
    tab.hide()
    tab.store(:unsent, "changes", `{"hides_ages":true}`, is_heard: false)
    tab.show()
  } else {
    flip(tab)
  }

  always(
    () => not said(tab, ".briefing").contains("2 fungi")
      or said(tab, "#ages-hidden") == "Ages hidden: 1 of 1",
    () => {
      tab.click(css(".levels a", showing: "Garden"))
      wait(1s)
    },
  )
  expect said(tab, ".briefing").contains("2 fungi")
}

test "the last of several quick flips is the one that counts" {
  tab = open()
  flips = each(2, 3)
  for _ in 0..flips { tab.click("Hide the ages") }
  expect soil_at(tab, 7, 3) == if flips == 3 { Paint.spent } else { :label }
}
