// What a player can count on, whatever the clashes' rules say.
import ./causality
import ./clashes { Clash, Sight }
import ./clashes_spec { Seen }
import ./game { Game }
import ./growth { Soil, Story, Year }
import ./lawn { Cell }
import ./notes { Note }

// Just the barren cells are noted Barren, written years are true, and each pencilled list that
// shows includes the truth.
spec fn is_truthful(game: Game) -> Bool {
  every cell, soil in game.puzzle.truth.history {
    at = Size(cell)
    true_note = if soil.year() is some(year) { Note.year(year) } else { Note.untouched }
    game.notes.has((at, Note.barren)) == (soil is :barren(_))
      and if game.theory.written[cell] is some(year) {
        soil.year() == year
      } else {
        game.notes.has((at, true_note))
          or every note: Note { note is :barren or not game.notes.has((at, note)) }
      }
  }
}

pub proof fn the_truth_never_clashes(game: Game) {
  require is_truthful(game)
  claim if game.clashes() returns clashes {
    every clash in clashes { clash is none }
  }

  puzzle = game.puzzle
  seen = Seen {
    lawn: puzzle.lawn,
    now: puzzle.now,
    fungi: puzzle.fungus_count(),
    sights: game.sights(),
  }

  prove every cell, sight in seen.sights { admits(sight, puzzle.now, puzzle.truth.history[cell]) }
  prove every cell in 0..puzzle.lawn.size() {
    every clash: Clash? {
      if clashes_spec.is_lowest_clash(seen, cell, clash) { clash is none }
    }
  } by {
    no_clash_is_found(seen, puzzle.truth, cell)
  }
}

// Untouched counts as next year.
spec fn true_year(soil: Soil, now: Year) -> Int {
  if soil.year() is some(year) { year } else { now + 1 }
}

// All that's seen in a cell is true of its soil.
spec fn admits(sight: Sight, now: Year, soil: Soil) -> Bool {
  clashes_spec.may_be(sight, now, true_year(soil, now))
    and clashes_spec.is_noted_barren(sight) == (soil is :barren(_))
    and (sight.clue is not some(clue) or clue.fits(soil, now))
    and (sight.written is none or sight.written == soil.year())
}

proof fn no_clash_is_found(seen: Seen, truth: Story, cell: Cell) {
  require truth.is_possible(seen.lawn, seen.now) and growth.spore_count(truth.starts) == seen.fungi
  require cell < seen.sights.size == seen.lawn.size()
  require every at, sight in seen.sights { admits(sight, seen.now, truth.history[at]) }
  claim every clash: Clash? {
    if clashes_spec.is_lowest_clash(seen, cell, clash) { clash is none }
  }

  (lawn, now, sights) = (seen.lawn, seen.now, seen.sights)
  year = true_year(truth.history[cell], now)

  // The cell's true year fits its clue.
  prove clashes_spec.fits_clue(sights[cell], now, year)
  prove not clashes_spec.misses_its_clue(sights[cell], now)

  // Soil that isn't barren spreads to its neighbors within a year.
  prove every other in lawn.neighbors[cell] {
    not clashes_spec.is_long_before(sights[cell], sights[other], now)
  }

  prove every other in lawn.neighbors[cell] {
    lawn.neighbors[other].has(cell)
      and not clashes_spec.is_long_before(sights[other], sights[cell], now)
  }

  // Two fungi really did meet on barren soil.
  if truth.history[cell] is :barren(_) {
    if seen.fungi == 1 { causality.one_fungus_leaves_nothing_barren(lawn, now, truth) }
    prove clashes_spec.has_two_sources(lawn, now, sights, cell, year)
    prove clashes_spec.has_a_meeting(lawn, now, sights, cell)
  }

  // Whatever must be a start is one.
  prove every at, is_needed in clashes_spec.needed_starts(seen) {
    if is_needed { truth.starts[at] is not none }
  }

  only_starts_are_counted(clashes_spec.needed_starts(seen), truth.starts)
}

proof fn only_starts_are_counted(needed: [Bool], starts: [Year?]) {
  require needed.size == starts.size and every at, is_needed in needed {
    if is_needed { starts[at] is not none }
  }

  claim needed.count(it => it) <= growth.spore_count(starts)
  decreases needed.size

  if needed.size > 0 {
    only_starts_are_counted(needed[..needed.size - 1], starts[..starts.size - 1])
  }
}
