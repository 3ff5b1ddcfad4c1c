import ./helpers { explanations }

fn named(level: Level, number: Int) -> Puzzle { Puzzle(LawnName { level, number }) }

test "every level has its number of living rings, and only a few ages" {
  set_time_limit(120s)
  level = each(Level.courtyard, :garden, :orchard, :meadow, :common)
  puzzle = named(level, each(1, 2, 3, 9999))
  starts = growth.starts(puzzle.truth.history)
  expect starts.size == level.fungi and puzzle.fungus_count() == level.fungi
  expect starts.all(
    start => puzzle.truth.history.any(soil => soil.fruiting_in(level.now) == start.cell)
  )
  expect clues.all_fit(puzzle.clues, puzzle.truth.history, puzzle.now)
  expect 1 <= puzzle.clues.count(clue => clue is some(:dated(_))) <= 2 * level.fungi
  expect puzzle.clues.count(clue => clue is not none) * 5 <= puzzle.lawn.size() * 3
}

// On each of these, chance passes over all the mushrooms of one ring.
test "every ring has marked mushrooms to trace it from" {
  (level, number) =
    each((Level.courtyard, 4218), (Level.courtyard, 5195), (Level.garden, 518), (Level.orchard, 49))
  puzzle = named(level, number)
  var marked = Set<Cell>()
  for cell, soil in puzzle.truth.history {
    if puzzle.clues[cell] == :mushrooms and soil is :used(_, fungus) { marked.add(fungus) }
  }

  expect marked.size == level.fungi
}

test "trying every way to plant a small puzzle finds only its answer" {
  set_time_limit(120s)
  (level, number) =
    each((Level.courtyard, 1), (Level.courtyard, 2), (Level.garden, 1), (Level.garden, 2))
  puzzle = named(level, number)
  blank = growth.no_spores(puzzle.lawn)
  expect explanations(puzzle.lawn, puzzle.now, puzzle.clues, blank, level.fungi)
    == [puzzle.truth.starts]
}

test "a name gives the same puzzle each time, and another name gives another" {
  expect named(:orchard, 7) == named(:orchard, 7)
  expect named(:orchard, 7).lawn != named(:orchard, 8).lawn
}

test "the clue that's added rules out the rival, and is a mark where a mark will do" {
  var rng = random.new(each(0..8))
  truth: List<Soil> = [:used(1, 0), :used(2, 0), :used(3, 0)]
  expect clue_against([:used(2, 1), :used(1, 1), :used(2, 1)], truth, 3, edit rng)
    == (2, :mushrooms)
  expect clue_against([:used(2, 1), :used(1, 1), :used(3, 1)], truth, 3, edit rng) == (1, :dated(2))
}
