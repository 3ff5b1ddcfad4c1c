import test_tabs { BrowserTab, css, role }
import ./player { open, pick, press_at, write }

with test_tabs

test "the rules open and close, and keys don't write on the lawn behind them" {
  tab = open()
  pick(tab, 5, 5)
  tab.click("How to play")
  expect tab.is_visible("How a fairy ring grows")
  tab.press("1")
  tab.click("Back to the lawn")
  expect tab.count(role(:dialog)) == 0 and tab.is_disabled("Undo")
}

test "the lawn and its pad fit on a phone's first screen" {
  tab = open(address: "/?lawn=common-1")
  tab.resize(360, 740)
  pad = tab.bounding_box(css(".pad"))
  expect not tab.overflows_horizontally(css("html")) and pad.y + pad.height < 740.0
}

fn is_on_screen(tab: BrowserTab, selector: Str, width: Int, height: Int) -> Bool {
  box = tab.bounding_box(css(selector))
  box.x >= 0.0
    and box.y >= 0.0
    and box.x + box.width <= F64(width)
    and box.y + box.height <= F64(height)
}

test "the lawn, its numbers and its pad fit together on a short screen" {
  tab = open(address: each("/?lawn=courtyard-1", "/?lawn=common-1"))
  for (width, height) in [(800, 360), (640, 360), (568, 320), (932, 430)] {
    tab.resize(width, height)
    expect ["#lawn", ".pad", ".row-number:nth-child(5)"].all(
      it => is_on_screen(tab, it, width, height)
    )
    (lawn, pad) = (tab.bounding_box(css("#lawn")), tab.bounding_box(css(".pad")))
    expect lawn.x + lawn.width <= pad.x and lawn.height > 0.75 * F64(height)
    expect not tab.overflows_horizontally(css("html"))
  }
}

fn shows_on_a_phone(tab: BrowserTab, selectors: [Str]) -> Bool {
  selectors.all(it => is_on_screen(tab, it, 390, 800))
}

test "on a phone, a clash's reason shows with the lawn and the pad, and no button moves for it" {
  tab = open(address: "/?lawn=garden-17")
  tab.resize(390, 800)
  buttons = [".pad", ".tools", ".switches"].map(it => tab.bounding_box(css(it)))
  press_at(tab, 4, 5, "3")
  expect tab.has_text(css("#clash-reason"), "the untouched soil at row 3, cell 4")
  expect shows_on_a_phone(tab, ["header", "#lawn", ".pad", "#clash-reason", ".tools"])
  expect [".pad", ".tools", ".switches"].map(it => tab.bounding_box(css(it))) == buttons
  pick(tab, 5, 5)
  expect shows_on_a_phone(tab, ["header", "#lawn", ".pad", ".advice", ".tools"])
}

test "on a phone, the longest reason shows on the largest lawn" {
  tab = open(address: "/?lawn=common-1")
  tab.resize(390, 800)
  for key in "down down down down n 1 right 5 u".words() { tab.press_in(css("#lawn"), key) }
  expect tab.has_text(css("#clash-reason"), "sooner than you have it, from what you’ve pencilled")
  expect shows_on_a_phone(tab, ["header", "#lawn", ".pad", "#clash-reason"])
}

test "a panel that's taller than a laptop's window leaves the timeline in view" {
  tab = open()
  tab.resize(1280, 720)
  expect ["#lawn", ".timeline", ".pad", ".tools"].all(it => is_on_screen(tab, it, 1280, 720))
}

test "random use breaks nothing" {
  set_time_limit(3m)
  tab = open()
  write(tab, 4, 4, 2)
  tab.run_random_steps(40)
}
