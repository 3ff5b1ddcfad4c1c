// Saving when the browser has had no room.
import random
import test_tabs { BrowserTab, css, role, wait }
import ./app  // A page test needs the page.
import ./player { notes_listed, open, pick, press_at, reload }

with test_tabs

fn shows_notice(tab: BrowserTab) -> Bool { tab.count(role(:alert)) > 0 }

test "the first change once there's room saves the whole lawn, though another tab saved first" {
  (courtyard, garden) = (open(), open(address: "/?lawn=garden-2"))
  courtyard.set_storage_full(true)
  press_at(courtyard, 4, 2, "3")
  expect shows_notice(courtyard)
  courtyard.set_storage_full(false)
  press_at(garden, 4, 2, "3")
  press_at(courtyard, 4, 6, "3")
  expect not shows_notice(courtyard)

  reload(courtyard)
  reload(garden)
  expect courtyard.texts(css(".tallies dd")) == ["2 of 1", "7 of 18"]
  expect garden.texts(css(".tallies dd")) == ["1 of 2", "7 of 21"]
}

test "of two tabs' work on one lawn, what's saved first stands, but a win is never lost" {
  (first, second) = (open(), open())
  first.set_storage_full(true)
  press_at(first, 5, 5, "1")
  first.click("Play it again")
  press_at(first, 4, 4, "u")
  first.set_storage_full(false)
  press_at(second, 4, 2, "3")
  expect notes_listed(first) == "" and first.is_disabled("Undo")
  press_at(first, 4, 6, "3")
  reload(second)
  expect second.texts(css(".tallies dd")) == ["2 of 1", "7 of 18"] and second.is_visible("Solved")
}

test "a switch that couldn't be saved stays on, and is saved with the next change" {
  (first, second) = (open(), open(address: "/?lawn=garden-2"))
  first.set_storage_full(true)
  first.click("Hide the ages")
  first.set_storage_full(false)
  second.click("Fill in the years by hand")
  expect first.is_checked("Hide the ages") and not second.is_checked("Hide the ages")
  press_at(first, 4, 2, "3")
  reload(second)
  expect second.is_checked("Hide the ages") and second.is_checked("Fill in the years by hand")
}

// The year, or 0, and whether there's a Barren note, in the middle of a lawn.
type Middle = (Int, Bool)

// In the model, a level's name stands for its first lawn.
data Work { lawns: Map<Text, Middle> = Map(), is_by_hand: Bool? = none }

fn go_to(tab: BrowserTab, level: Str) {
  tab.click(css(".levels a", showing: level))
  wait(50ms)
  pick(tab, 5, 5)
}

fn middle(tab: BrowserTab) -> Middle {
  year = tab.texts(css(".digits [aria-pressed=true]")).first()?.to_int() else 0
  (year, notes_listed(tab) == "Noted barren.")
}

// No year here is 1, so neither lawn is ever solved.
test "as room comes and goes, each tab shows what's saved and its own work, and then saves that" {
  set_time_limit(4m)
  var rng = random.new(each(1, 2, 3))
  (tabs, levels) = ([open(), open()], ["Courtyard", "Garden"])
  var saved = Work {}, unsaved = [Work {}, Work {}], places = ["Courtyard", "Courtyard"]
  for tab in tabs { pick(tab, 5, 5) }
  for _ in 0..24 {
    (who, is_full) = (rng.below(2), rng.chance(0.5))
    (tab, level) = (tabs[who], copy places[who])
    (year, is_barren) = middle(tab)
    tab.set_storage_full(is_full)
    match rng.below(5) {
      0 => {
        places[who] = levels[1 - (levels.find(level) else 0)]
        go_to(tab, places[who])
      }
      1 => {
        unsaved[who].is_by_hand = not tab.is_checked("Fill in the years by hand")
        tab.click("Fill in the years by hand")
      }
      2 => {
        unsaved[who].lawns[level] = (year, not is_barren)
        tab.press("b")
      }
      else => {
        next = if year == 0 or year == 4 { 2 } else { year + 1 }
        unsaved[who].lawns[level] = (next, is_barren)
        tab.press("{next}")
      }
    }

    tab.set_storage_full(false)
    if not is_full {
      // What's saved first takes the place of the other tab's unsaved work on the same thing.
      Work { lawns, is_by_hand } = replace(edit unsaved[who], Work {})
      for name, done in lawns {
        if saved.lawns.get(name) != done { _ = unsaved[1 - who].lawns.swap_remove(name) }
        saved.lawns[name] = done
      }

      if is_by_hand is not none and is_by_hand != saved.is_by_hand {
        (saved.is_by_hand, unsaved[1 - who].is_by_hand) = (is_by_hand, none)
      }

      expect not shows_notice(tab)
    }

    for at, open_tab in tabs {
      (own, name) = (unsaved[at], places[at])
      expect middle(open_tab) == (own.lawns.get(name) else saved.lawns.get(name) else (0, false))
      expect open_tab.is_checked("Fill in the years by hand")
        == (own.is_by_hand else saved.is_by_hand else false)
    }
  }

  later = open()
  for level in levels {
    go_to(later, level)
    expect middle(later) == (saved.lawns.get(level) else (0, false))
  }
}
