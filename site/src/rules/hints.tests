import random
import ./level { LawnName, Level }

test "hints alone solve a lawn, however it has been scribbled on" {
  set_time_limit(120s)
  puzzle = Puzzle(LawnName {
    level: each(Level.courtyard, :garden, :orchard, :meadow, :common),
    number: each(1, 5),
  })

  var rng = random.new(3)
  for scribbles in [0, 3, 10, 40] {
    var written = growth.no_spores(puzzle.lawn)
    for _ in 0..scribbles {
      written[rng.below(written.size)] = Year(rng.between(1, puzzle.now))
    }

    // Each hint rubs out a scribble, or takes a ring back a year.
    for _ in 0..scribbles + puzzle.fungus_count() * (puzzle.now - 1) {
      hint = next(puzzle, Theory(puzzle, written)) else break
      written[hint.cell] = hint.year
    }

    expect Theory(puzzle, written).is_solved
  }
}

test "a ring is first traced to last year's ground" {
  puzzle = Puzzle(LawnName { level: :courtyard, number: 4218 })
  expect next(puzzle, Theory(puzzle, growth.no_spores(puzzle.lawn)))?.year == 3
}
