// Saving when the browser has had no room.
import test_tabs { BrowserTab, css, role }
import ./app  // A page test needs the page.
import ./player { open, press_at, reload }

with test_tabs

fn shows_notice(tab: BrowserTab) -> Bool { tab.count(role(:alert)) > 0 }

test "the first change once there's room saves the whole lawn, though another tab saved first" {
  (courtyard, garden) = (open(), open(address: "/?lawn=garden-2"))
  courtyard.set_storage_full(true)
  press_at(courtyard, 4, 2, keys: "3")
  expect shows_notice(courtyard)
  courtyard.set_storage_full(false)
  press_at(garden, 4, 2, keys: "3")
  press_at(courtyard, 4, 6, keys: "3")
  expect not shows_notice(courtyard)

  reload(courtyard)
  reload(garden)
  expect courtyard.texts(css(".tallies dd")) == ["2 of 1", "7 of 18"]
  expect garden.texts(css(".tallies dd")) == ["1 of 2", "7 of 21"]
}
