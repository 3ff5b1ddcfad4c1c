import ./rules/level { LawnName, Level }
import ./rules/puzzle { Puzzle }

// A lawn with some years written on it, each as (q, r, year).
fn played(level: Level, number: Int, years: [(Int, Int, Int)]) -> Game {
  var game = Game(Puzzle(LawnName { level, number }))
  for (q, r, year) in years {
    game.select(Hex { q, r })
    game.write(Year(year))
  }

  game
}

fn advice_for(level: Level, number: Int, years: [(Int, Int, Int)]) -> Text {
  next_step(played(level, number, years), true)
}

test "a true start that's crossed for want of the other ring isn't called wrong" {
  expect advice_for(:garden, 17, [(-1, 0, 1)])
    == "Your years go against 1 clue, but they may still be right. Try another ring, or moving or rubbing out a start."
}

// Both are true years of the same ring, and they leave the mushrooms between them barren.
test "two true years inside an arc are offered an earlier one" {
  expect advice_for(:courtyard, 1, [(0, -2, 3), (1, -2, 3)])
    == "Your years go against 1 clue, but they may still be right. Try an earlier year beside a start, or moving or rubbing out a start."
}

test "a lone ring that's crossed is wrong" {
  expect advice_for(:courtyard, 1, [(-2, -1, 2)])
    == "Your years go against 2 clues. Try moving or rubbing out a start."
}

test "an unfinished lawn is offered only what's open to it" {
  expect advice_for(:garden, 17, [(0, 1, 4)])
    == "Your rings reach 1 clue that they don’t fit yet. Try an earlier year beside a start, or another ring, or moving or rubbing out a start."
  expect advice_for(:garden, 17, [(1, 2, 4)])
    == "No clue is against you. Try an earlier year beside a start, or another ring, or moving or rubbing out a start."
  expect advice_for(:courtyard, 1, [(1, -2, 3)])
    == "Your rings reach 1 clue that they don’t fit yet. Try an earlier year beside a start, or moving or rubbing out a start."
  expect advice_for(:courtyard, 1, [(0, -3, 4)])
    == "No clue is against you. Try an earlier year beside a start, or moving or rubbing out a start."
}

// The first writes 4 on the label that says 3, and the second puts mushrooms on two spent cells.
test "a year that contradicts a clue isn't told that no clue is against it" {
  expect advice_for(:courtyard, 1, [(-2, 2, 4)])
    == "Your rings reach 1 clue that they don’t fit yet. Try an earlier year beside a start, or moving or rubbing out a start."
  expect advice_for(:courtyard, 1, [(-1, 0, 3)]).starts_with("Your rings reach 2 clues that")
}

test "a stray ring beside the right one can be rubbed out" {
  expect advice_for(:courtyard, 1, [(3, 1, 4), (0, 0, 1)])
    .ends_with("or moving or rubbing out a start.")
}

test "a year that's held over the answer isn't called one ring too many" {
  var game = played(:courtyard, 1, [(-1, 0, 1)])
  game.pick_up()
  game.drag_to(Hex { q: 0, r: 0 })
  expect next_step(game, true) == "Every clue fits. Put the year down to finish."
  expect next_step(game, false).starts_with("Each used cell is a start")
}

test "a blank lawn sends the player to an arc" {
  expect advice_for(:courtyard, each(4218, 5195), []).ends_with("Pick one, and write 3.")
}

test "each true start, written alone, is told to try another ring" {
  set_time_limit(120s)
  var crossed = 0
  for level in [Level.garden, :orchard] {
    for number in 1..=40 {
      blank = played(level, number, [])
      for start in growth.starts(blank.puzzle.truth.history) {
        var game = copy blank
        game.select(game.puzzle.lawn.places[start.cell])
        game.write(start.year)
        said = next_step(game, true)
        expect said.contains("another ring")
        if game.theory.count(:broken) == 0 { continue }
        expect said.contains("but they may still be right")
        crossed += 1
      }
    }
  }

  expect crossed > 0
}
