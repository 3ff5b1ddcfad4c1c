import test_tabs { css }
import ./player { open }
import ./rules/level { LawnName }
import ./rules/puzzle { Puzzle }

with test_tabs

fn about_barren_soil() -> Text {
  tab = open()
  tab.click("How to play")
  tab.texts(css(".help li", showing: "goes barren"))[0]
}

test "the help allows for the dated barren cell of Garden 110" {
  garden = Puzzle(LawnName { level: :garden, number: 110 })
  expect garden.clues.find(:dated(4)).map(cell => garden.truth.history[cell]) == :barren(4)
  expect about_barren_soil().contains("dated")
}
