import random
import ./helpers { explanations }
import ./hex
import ./level { LawnName, Level }
import ./puzzle { Puzzle }

// How many of a lawn's labels are hidden, and how many it has.
fn tally(level: Level, number: Int) -> (Int, Int) {
  puzzle = Puzzle(LawnName { level, number })
  (count(puzzle.clues) - count(puzzle.with_ages_hidden().clues), count(puzzle.clues))
}

test "a lawn that needs none of its labels loses them all" {
  expect [tally(:courtyard, 1), tally(:garden, 17), tally(:orchard, 3)] == [(1, 1), (1, 1), (2, 2)]
}

// Going through these labels in order, and hiding each that can go, would hide one fewer.
test "a label is kept if that lets two others go" {
  expect [tally(:meadow, 3007), tally(:meadow, 7843)] == [(4, 6), (2, 5)]
}

// With no search, each set of labels is tried against every way to plant.
fn most_that_can_go(lawn: Lawn, now: Year, seen: [Clue?], fungi: Int, first: Int = 0) -> Int? {
  var most: Int? = none
  if explanations(lawn, now, seen, growth.no_spores(lawn), fungi).size == 1 { most = 0 }
  for cell in first..seen.size {
    if seen[cell] is not some(:dated(_)) { continue }
    var fewer: Clues = seen
    fewer[cell] = Clue.spent
    if most_that_can_go(lawn, now, fewer, fungi, first: cell + 1) is some(more) {
      most = max(most else 0, more + 1)
    }
  }

  most
}

// Garden 110 has a label on soil that went barren this year.
test "a lawn keeps just the labels that it needs to have one answer" {
  set_time_limit(120s)
  (level, number, hidden, labels) = each(
    (Level.courtyard, 125, 0, 1),
    (Level.courtyard, 317, 1, 2),
    (Level.garden, 4, 1, 2),
    (Level.garden, 110, 1, 2),
    (Level.garden, 339, 0, 2),
  )
  puzzle = Puzzle(LawnName { level, number })
  Puzzle { lawn, now, .. } = puzzle
  expect tally(level, number) == (hidden, labels)
  expect most_that_can_go(lawn, now, puzzle.clues, level.fungi) == hidden
  expect explanations(
    lawn,
    now,
    puzzle.with_ages_hidden().clues,
    growth.no_spores(lawn),
    level.fungi,
  ) == [puzzle.truth.starts]
}

test "on every level, hiding the ages changes nothing but labels, and those to spent soil" {
  set_time_limit(120s)
  puzzle = Puzzle(LawnName { level: each(Level.all), number: each(1, 2, 9999) })
  ageless = puzzle.with_ages_hidden()
  expect ageless.differs_only_in_clues(puzzle)
  expect clues.all_fit(ageless.clues, puzzle.truth.history, puzzle.now)
  for cell, clue in puzzle.clues {
    expect ageless.clues[cell] == clue
      or (clue is some(:dated(_)) and ageless.clues[cell] == :spent)
  }
}

// The real lawns have few labels, and seldom a choice among them, so these have more.
test "as many are hidden as by trying every set of labels on a small, stony lawn" {
  set_time_limit(120s)
  var rng = random.new(each(0..40))
  loop {
    ground = Lawn(2, stones: rng.sample(hex.within(2), 5))
    var sown = growth.no_spores(ground)
    for _ in 0..2 { sown[rng.below(ground.size())] = Year(rng.between(1, 2)) }
    Story { starts, history } = growth.tell(ground, sown, 4)
    var seen = List<Clue?>()
    for soil in history {
      look = clues.appearance(soil, 4)
      seen.push(match soil.year() {
        some(year) if look is :spent and rng.chance(0.5) => Clue.dated(year)
        else => look
      })
    }

    if rivals.search(ground, 4, seen, starts, endless_budget) is not :no_rival { continue }
    (left, fungi) = (hide_most(ground, 4, seen, starts), growth.spore_count(starts))
    expect most_that_can_go(ground, 4, seen, fungi) == count(seen) - count(left)
    expect explanations(ground, 4, left, growth.no_spores(ground), fungi) == [starts]
    return
  }
}
