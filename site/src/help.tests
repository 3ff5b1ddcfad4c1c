import test_tabs { css }
import ./player { open }
import ./rules/clues { Clue }
import ./rules/growth
import ./rules/level { LawnName }
import ./rules/puzzle { Puzzle }
import ./rules/theory { Theory }

with test_tabs

fn about_barren_soil() -> Text {
  tab = open()
  tab.click("How to play")
  tab.texts(css(".help li", showing: "goes barren"))[0]
}

test "the help allows for the dated barren cell of Garden 110" {
  garden = Puzzle(LawnName { level: :garden, number: 110 })
  expect garden.clues.find(:dated(4)).map(cell => garden.truth.history[cell]) == :barren(4)
  expect about_barren_soil().contains("dated")
}

// A puzzle may have any clue that fits, so a player who rules one out can lose the answer.
test "the help names just the kinds of clue that fit barren soil" {
  marks = about_barren_soil().cut_text("If it’s marked").1 else ""
  for (clue, word) in [
    (Clue.mushrooms, "mushrooms"),
    (:spent, "spent"),
    (:untouched, "untouched"),
    (:dated(4), "dated"),
  ] {
    expect marks.contains(word) == clue.fits(:barren(4), 4)
  }
}

// A word for what really happened, wherever a true start alone draws the mark on some Gardens.
fn truths_behind_not_yet() -> Set<Text> {
  var truths = Set<Text>()
  for number in 1..=20 {
    garden = Puzzle(LawnName { level: :garden, number })
    for start in growth.starts(garden.truth.history) {
      var written = growth.no_spores(garden.lawn)
      written[start.cell] = start.year
      theory = Theory(garden, written)
      for cell, soil in theory.story.history {
        if theory.standings[cell] == :not_yet and soil.year() is some(year) {
          truths.add(match garden.truth.history[cell] {
            truth if truth.is_reached_by(year - 1) => "late"
            :barren(met) if met == year => "meet"
            else => "something else"
          })
        }
      }
    }
  }

  truths
}

test "the key and the help name all that may be behind a mark of not yet" {
  truths = truths_behind_not_yet()
  expect truths.keys().sorted() == ["late", "meet"]
  tab = open()
  key = tab.texts(css(".legend li", showing: "Not yet"))[0]
  tab.click("How to play")
  help = tab.texts(css(".help li", showing: "Three dots"))[0]
  for word in truths { expect key.contains(word) and help.contains(word) }
  expect help.contains("a true year can draw")
}

test "the help and the legend explain notes and clashes" {
  tab = open()
  expect tab.texts(css(".legend strong"))[6..] == ["Not yet", "Pencilled", "Noted barren", "Clash"]
  tab.click("How to play")
  expect tab.texts(css(".help h2"))[2..] == ["Notes", "Clashes", "Keys"]
  expect tab.count(css(".help ol li")) == 4 and tab.is_visible("Turn Pencil on or off")
}

test "the help says what hiding the ages does, and why a label may stay" {
  tab = open()
  tab.click("How to play")
  about = tab.texts(css(".help li", showing: "Hide the ages"))[0]
  expect about.contains("spent soil") and about.contains("just one answer")
}
