import test_tabs { BrowserTab, css, wait }
import ./player { color, ground_in_row, open, pick, write }

with test_tabs

fn caption(tab: BrowserTab) -> Text { tab.texts(css("#about-year"))[0] }

test "scrubbing shows the player's rings in each year" {
  tab = open()
  write(tab, 4, 2, 2)
  write(tab, 4, 6, 2)
  expect caption(tab) == "Year 4, as you have it: 16 fruiting, 1 barren"
  tab.type("Year shown", "3")
  expect caption(tab) == "Year 3, as you have it: 11 fruiting, 0 barren"
  expect ground_in_row(tab, 4) == "aaa.bbb."
  tab.type("Year shown", "1")
  expect ground_in_row(tab, 4) == "........"
  tab.type("Year shown", "0")
  expect caption(tab) == "Before the first spore"
}

test "writing a year goes back to the present, and stops the playing" {
  tab = open()
  pick(tab, 4, 4)
  tab.click("Play the years")
  wait(1s)
  expect tab.value("Year shown") == "1"
  tab.click("Write year 2")
  wait(2s)
  expect tab.value("Year shown") == "4" and tab.is_visible("Play the years")
}

test "a solved lawn plays its history, which can be paused and taken up again" {
  tab = open()
  write(tab, 5, 5, 1)
  expect caption(tab) == "Year 4: 13 fruiting, 0 barren"
  wait(1500ms)
  expect caption(tab) == "Before the first spore"
  wait(1800ms)
  tab.click("Pause")
  wait(3s)
  expect caption(tab) == "Year 2: 5 fruiting, 0 barren"
  tab.click("Play the years")
  wait(100ms)
  expect caption(tab) == "Year 3: 9 fruiting, 0 barren"
  wait(3s)
  expect tab.value("Year shown") == "4" and tab.is_visible("Play the years")
}

test "scrubbing takes over from the playing" {
  tab = open()
  tab.click("Play the years")
  wait(100ms)
  tab.type("Year shown", "2")
  wait(3s)
  expect tab.value("Year shown") == "2"
}

// An m for each cell of the middle row that has a Chanterelle's cap, when they're drawn this large.
fn caps_in_year(tab: BrowserTab, year: Int, size: F64) -> Text {
  tab.type("Year shown", "{year}")
  wait(1s)
  List
    .filled_by(9, at => {
      cap = color(tab, 5, at + 1, -16.0 * size, -8.0 - 10.0 * size)
      if cap.a == 255 and cap.r > 215 and cap.g > 160 and cap.b < 110 { "m" } else { "." }
    })
    .join("")
}

test "a solved lawn's mushrooms are drawn on the shown year's ground alone" {
  tab = open()
  write(tab, 5, 5, 1)
  expect [0, 1, 2, 3, 4].map(year => caps_in_year(tab, year, 1.0))
    == [".........", "....m....", "...m.....", "..m......", ".m....m.."]
}

test "so are those of the player's own ring" {
  tab = open()
  write(tab, 5, 4, 2)
  expect [1, 3, 4].map(year => caps_in_year(tab, year, 0.55))
    == [".........", "..m.m....", ".m......."]
}
