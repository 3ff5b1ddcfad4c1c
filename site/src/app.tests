import test_tabs { css, role }
import ./player { open, pick, write }

with test_tabs

test "the rules open and close, and keys don't write on the lawn behind them" {
  tab = open()
  pick(tab, 0, 0)
  tab.click("How to play")
  expect tab.is_visible("How a fairy ring grows")
  tab.press("1")
  tab.click("Back to the lawn")
  expect tab.count(role(:dialog)) == 0 and tab.is_disabled("Undo")
}

test "the lawn and its pad fit on a phone's first screen" {
  tab = open(address: "/?lawn=common-1")
  tab.resize(360, 740)
  pad = tab.bounding_box(css(".pad"))
  expect not tab.overflows_horizontally(css("html")) and pad.y + pad.height < 740.0
}

test "random use breaks nothing" {
  set_time_limit(3m)
  tab = open()
  write(tab, 0, -1, 2)
  tab.run_random_steps(40)
}
