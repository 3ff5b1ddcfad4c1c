import test_tabs { BrowserTab, css, wait }
import ./player { ground_in_row, open, write }

with test_tabs

fn follow(tab: BrowserTab, link: Str) {
  tab.click(link)
  wait(50ms)
}

test "a level's link opens a fresh lawn of that level, and Back returns" {
  tab = open()
  write(tab, 4, 4, 2)
  follow(tab, css(".levels a", showing: "Garden"))
  expect tab.address() == "/?lawn=garden-1" and tab.title() == "Garden 1 · Broken Fairy Rings"
  expect tab.is_visible("It’s year 4, and 2 fungi grew here. Where and when did each begin?")
  expect ground_in_row(tab, 4) == "........" and tab.is_disabled("Undo")
  tab.back()
  expect tab.texts(css("h2")) == ["Courtyard 1"]
}

test "the arrows step through a level's lawns, and stop at its ends" {
  tab = open(address: "/?lawn=orchard-2")
  expect tab.is_visible("Write year 5") and tab.is_visible("The lawn after")
  follow(tab, "The lawn before")
  expect tab.texts(css("h2")) == ["Orchard 1"] and not tab.is_visible("The lawn before")
  tab.visit("/?lawn=garden-9999")
  expect not tab.is_visible("The lawn after")
}

test "an address that names no lawn opens the first" {
  expect open(address: "/?lawn=moon-3").texts(css("h2")) == ["Courtyard 1"]
}

test "leaving a lawn while its history plays doesn't play the next one's" {
  tab = open()
  write(tab, 5, 5, 1)
  follow(tab, "The lawn after")
  wait(2s)
  expect tab.value("Year shown") == "4" and tab.is_visible("Play the years")
}

test "going back before the next lawn is sown keeps this one's Undo" {
  tab = open()
  write(tab, 4, 4, 2)
  tab.click("The lawn after")
  tab.back()
  tab.click("Start over")
  wait(1s)
  tab.press("ctrl+z")
  expect ground_in_row(tab, 4) == ".aaaaa.."
}

test "however a lawn is come back to, it stays as it is once it can be played" {
  set_time_limit(2m)
  tab = open()
  tab.click(each("The lawn after", css(".levels a", showing: "Garden")))
  wait(each(0ms, 50ms))
  tab.back()
  while tab.is_visible("Sowing the lawn…") { wait(5ms) }
  write(tab, 4, 4, 2)
  tab.press("[")
  played = tab.screen()
  wait(5s)
  expect tab.screen() == played and open().address() == "/?lawn=courtyard-1"
}

test "an address that names no lawn goes back to the one that was open last, if there is one" {
  tab = open(address: "/?lawn=garden-2")
  tab.visit("/?lawn=moon-3")
  wait(50ms)
  expect tab.texts(css("h2")) == ["Garden 2"] and tab.address() == "/?lawn=garden-2"
}

test "the hardest level offers no harder one" {
  tab = open(address: "/?lawn=common-1")
  for (row, cell, year) in [(2, 6, 2), (3, 3, 4), (6, 11, 4), (12, 4, 2), (14, 8, 1)] {
    write(tab, row, cell, year)
  }

  expect tab.texts(css(".onward a")) == ["Another Common"]
}

test "a level's last lawn offers no other of that level" {
  tab = open(address: "/?lawn=courtyard-9999")
  write(tab, 3, 2, 1)
  expect tab.texts(css(".onward a")) == ["On to the Garden"]
}
