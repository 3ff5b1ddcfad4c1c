// What the player might try next.
//
// Unlike a hint, advice goes only by what the player can see. So it can't always tell what's amiss,
// and then it offers each thing that might be.
import ./causality
import ./clues
import ./growth { Soil }
import ./puzzle { Puzzle }
import ./theory { Theory }

pub type Finding =
  | blank
  | rings_hidden
  | right
  | crossed(clues: Size, may_be_right: Bool)
  | not_yet(clues: Size)
  | too_many_rings
  | unfinished

pub type Remedy = trace_back | add_ring | mend_start

pub data Advice { finding: Finding, remedies: List<Remedy> = [] }

// What has to be so, for this remedy to bring the player nearer to the answer.
spec fn Remedy.helps(self, puzzle: Puzzle, theory: Theory) -> Bool {
  require theory.is_about(puzzle)

  (starts, truth) = (theory.story.starts, puzzle.truth)
  match self {
    // A start has its cell's true year, but a fungus was beside it the year before.
    :trace_back => any cell, start in starts {
      start is some(year)
        and truth.history[cell].year() == year
        and any other in puzzle.lawn.neighbors[cell] {
          truth.history[other].fruiting_in(year - 1) is not none
        }
    }

    // Every start is right, and there's another.
    :add_ring => causality.includes(truth.starts, starts) and starts != truth.starts

    :mend_start => has_a_false_start(puzzle, theory)
  }
}

// A start is in a cell that wasn't reached in that year.
spec fn has_a_false_start(puzzle: Puzzle, theory: Theory) -> Bool {
  require theory.is_about(puzzle)

  any cell, start in theory.story.starts {
    start is not none and start != puzzle.truth.history[cell].year()
  }
}

spec fn fits_what_it_reaches(puzzle: Puzzle, theory: Theory) -> Bool {
  require theory.is_about(puzzle)

  every cell, soil in theory.story.history {
    soil is :untouched or puzzle.clues[cell] is not some(seen) or seen.fits(soil, puzzle.now)
  }
}

// Looking at each cell alone, there's soil that has its written year and fits its clue.
spec fn each_year_could_fit_its_clue(puzzle: Puzzle, theory: Theory) -> Bool {
  require theory.is_about(puzzle)

  every cell, written in theory.written {
    if written is some(year) and puzzle.clues[cell] is some(clue) {
      any soil: Soil { soil.year() == year and clue.fits(soil, puzzle.now) }
    }
  }
}

pub fn give(puzzle: Puzzle, theory: Theory, shows_rings: Bool) -> Advice {
  proved require theory.is_about(puzzle)

  // What it says is so.
  claim match result.finding {
    :blank => theory.ring_count() == 0 and puzzle.clues.has(:mushrooms)
    :rings_hidden => not shows_rings
    :right => theory.is_solved
    :crossed(count, _) => count > 0 and count == theory.count(:crossed)
    :not_yet(count) =>
      count > 0 and count == theory.count(:not_yet) and not fits_what_it_reaches(puzzle, theory)
    :too_many_rings => clues.all_fit(puzzle.clues, theory.story.history, puzzle.now)
      and theory.ring_count() > puzzle.fungus_count()
    :unfinished => theory.count(:crossed) == 0 and not theory.is_solved
  }

  // Nobody is told that no clue is against them, unless all that's amiss is on unreached ground.
  claim if result.finding is :unfinished { fits_what_it_reaches(puzzle, theory) }

  // Once there are rings to see, and until they're right, it offers something that helps.
  claim if shows_rings and theory.ring_count() > 0 and not theory.is_solved {
    any remedy in result.remedies { remedy.helps(puzzle, theory) }
  }

  // A player whose years are all true is never told just to change one.
  claim if result.remedies == [:mend_start] { has_a_false_start(puzzle, theory) }

  // Crossed years "may still be right" unless a cell's own clue shows that one isn't, or all that's
  // offered is to change one.
  claim if result.finding is :crossed(_, may_be_right) {
    may_be_right
      == (each_year_could_fit_its_clue(puzzle, theory) and result.remedies != [:mend_start])
  }

  // A player whose years are all true is always told that they may be.
  claim if result.finding is :crossed(_, false) {
    any cell, written in theory.written {
      written is not none and written != puzzle.truth.history[cell].year()
    }
  }

  // It never offers a year before the first, or more rings than the lawn has.
  claim if result.remedies.has(:trace_back) {
    any start in theory.story.starts { start is some(year) and year > 1 }
  }

  claim if result.remedies.has(:add_ring) { theory.ring_count() < puzzle.fungus_count() }

  // By hand, it gives nothing away.
  claim if not shows_rings and theory.ring_count() > 0 {
    result == Advice { finding: :rings_hidden }
  }

  if theory.ring_count() == 0 { return Advice { finding: :blank } }
  if not shows_rings { return Advice { finding: :rings_hidden } }
  if theory.is_solved { return Advice { finding: :right } }
  proof causality.every_fungus_has_a_start(
    puzzle.lawn, theory.written, puzzle.now, theory.story.history,
  )

  remedies = remedies_for(puzzle, theory)
  (crosses, not_yets) = (theory.count(:crossed), theory.count(:not_yet))
  finding: Finding = if crosses > 0 {
    :crossed(crosses, years_may_be_right(puzzle, theory, remedies))
  } else if not_yets > 0 {
    :not_yet(not_yets)
  } else if clues.all_fit(puzzle.clues, theory.story.history, puzzle.now) {
    :too_many_rings
  } else {
    :unfinished
  }

  Advice { finding, remedies }
}

// Each thing that might be amiss with rings that aren't right.
fn remedies_for(puzzle: Puzzle, theory: Theory) -> List<Remedy> {
  proved require theory.is_about(puzzle) and not theory.is_solved

  // With one fungus and one ring, nothing else could have been in that ring's way, so a cross shows
  // that its start is false, and not worth tracing back.
  (rings, wanted) = (theory.ring_count(), puzzle.fungus_count())
  is_surely_false = rings == 1 and wanted == 1 and theory.count(:crossed) > 0
  proof if is_surely_false { a_lone_ring_is_crossed_only_if_false(puzzle, theory) }
  proof some_remedy_helps(puzzle, theory)

  has_room_before = theory.story.starts.any(start => start is some(year) and year > 1)
  var remedies = List<Remedy>()
  if has_room_before and not is_surely_false { remedies.push(:trace_back) }
  if rings < wanted { remedies.push(:add_ring) }
  remedies.push(:mend_start)
  remedies
}

// Whether the written years might all be true, though they draw a cross.
fn years_may_be_right(puzzle: Puzzle, theory: Theory, remedies: [Remedy]) -> Bool {
  proved require theory.is_about(puzzle)

  remedies != [:mend_start] and every cell, written in theory.written {
    written is not some(year)
      or puzzle.clues[cell] is not some(clue)
      or clue.could_be_from(year, puzzle.now)
  }
}

// The first advice is to write last year beside an arc, and there's always such a cell.
pub proof fn mushrooms_follow_last_years_ground(puzzle: Puzzle) {
  claim every cell, clue in puzzle.clues {
    if clue == :mushrooms {
      any other in puzzle.lawn.neighbors[cell] {
        puzzle.truth.history[other].fruiting_in(puzzle.now - 1) is not none
      }
    }
  }
}

proof fn some_remedy_helps(puzzle: Puzzle, theory: Theory) {
  require theory.is_about(puzzle) and not theory.is_solved
  claim Remedy.mend_start.helps(puzzle, theory)
    or Remedy.trace_back.helps(puzzle, theory)
    or (Remedy.add_ring.helps(puzzle, theory) and theory.ring_count() < puzzle.fungus_count())

  if causality.includes(puzzle.truth.starts, theory.story.starts) {
    causality.more_starts_count_for_more(puzzle.truth.starts, theory.story.starts)
  }
}

proof fn a_lone_ring_is_crossed_only_if_false(puzzle: Puzzle, theory: Theory) {
  require theory.is_about(puzzle) and theory.ring_count() == 1 and puzzle.fungus_count() == 1
  require theory.count(:crossed) > 0
  claim has_a_false_start(puzzle, theory)

  if not has_a_false_start(puzzle, theory) {
    causality.one_fungus_leaves_nothing_barren(puzzle.lawn, puzzle.now, puzzle.truth)
    causality.one_fungus_leaves_nothing_barren(puzzle.lawn, puzzle.now, theory.story)
    causality.true_years_are_never_early(
      puzzle.lawn, puzzle.now, theory.story, puzzle.truth, puzzle.now,
    )
  }
}
