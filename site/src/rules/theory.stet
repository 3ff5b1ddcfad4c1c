// What follows from the years that the player has written, and how well it explains the clues.
//
// Each written year is treated as a spore. If a ring gets there by that year, the spore starts
// nothing, so writing an earlier year beside a start moves that start back.
import ./causality
import ./clues { Clue }
import ./growth { Soil, Spores, Story, Year }
import ./lawn { Cell }
import ./puzzle { Puzzle }

// A clue is open while the rings haven't reached it. It's crossed if they get there too soon, or
// leave its mushrooms barren. It's "not yet" if they get there too late, or put mushrooms on spent
// soil, which may be on time if another ring meets them there. Neither mark shows that a start is
// wrong, since a ring that isn't placed yet may get in the way.
pub type Standing = fits | open | not_yet | crossed

pub type Theory {
  pub readonly written: Spores,
  pub readonly story: Story,
  // How each cell's clue stands, if it has one.
  pub readonly standings: List<Standing?>,
  pub readonly is_solved: Bool,
}

// This is what the written years come to on that puzzle's lawn. They win just when they give the
// true starts, which is just when they explain every clue with no extra fungus.
pub spec fn Theory.is_about(self, puzzle: Puzzle) -> Bool {
  growth.is_lawful(puzzle.lawn, @written, puzzle.now, @story.history)
    and @story.is_possible(puzzle.lawn, puzzle.now)
    and @is_solved == (@story.starts == puzzle.truth.starts)
    and (if @is_solved { @story.history == puzzle.truth.history })
    and @is_solved
      == (clues.all_fit(puzzle.clues, @story.history, puzzle.now)
        and @ring_count() <= puzzle.fungus_count())
    and @marks_each_clue(puzzle)
}

// A clue gets a tick just when it fits. One that doesn't gets a cross just when a ring reaches it
// no later than one really did, unless it's spent, which gives no year. Any other that a ring
// reaches is marked "not yet".
pub spec fn Theory.marks_each_clue(self, puzzle: Puzzle) -> Bool {
  require @story.history.size == puzzle.lawn.size()

  @standings.size == puzzle.clues.size and every cell, clue in puzzle.clues {
    (mark, soil) = (@standings[cell], @story.history[cell])
    is_too_soon =
      soil.year() is some(year) and not puzzle.truth.history[cell].is_reached_by(year - 1)
    mark == match clue {
      none => none
      some(seen) if seen.fits(soil, puzzle.now) => some(Standing.fits)
      some(seen) if seen is not :spent and is_too_soon => some(Standing.crossed)
      some(_) if soil is not :untouched => some(Standing.not_yet)
      else => some(Standing.open)
    }
  }
}

pub fn Theory.new(puzzle: Puzzle, written: [Year?]) -> Theory {
  require written.size == puzzle.lawn.size()
  claim result.written == written and result.is_about(puzzle)

  // Nobody wins with a wrong history, and nobody who has the right starts is refused.
  claim if result.is_solved { result.story == puzzle.truth }
  claim if result.story.starts == puzzle.truth.starts { result.is_solved }

  // "Not yet" means that the clue was really reached sooner, or else that it's spent soil which the
  // player's ring reaches on time, this year, and where two rings really met.
  claim every cell, mark in result.standings {
    (soil, truth) = (result.story.history[cell], puzzle.truth.history[cell])
    if mark == :not_yet {
      soil.year() is some(year)
        and (truth.is_reached_by(year - 1)
          or (puzzle.clues[cell] == :spent and year == puzzle.now and truth == :barren(year)))
    }
  }

  story = growth.tell(puzzle.lawn, written, puzzle.now)
  proof if story.starts == puzzle.truth.starts {
    causality.spores_decide_history(
      puzzle.lawn, story.starts, puzzle.now, story.history, puzzle.truth.history, puzzle.now,
    )
  }

  standings = List.filled_by(written.size, cell => {
    puzzle.clues[cell].map(clue => standing(clue, story.history[cell], puzzle.now))
  })

  is_solved = clues.all_fit(puzzle.clues, story.history, puzzle.now)
    and growth.spore_count(story.starts) <= puzzle.fungus_count()
  Theory { written, story, standings, is_solved }
}

fn standing(clue: Clue, soil: Soil, now: Year) -> Standing {
  claim (result is :fits) == clue.fits(soil, now)

  if clue.fits(soil, now) { return :fits }
  if soil is :untouched { return :open }
  came_too_soon = match clue {
    :untouched | :mushrooms => true
    :dated(year) => soil.is_reached_by(year - 1)
    :spent => false
  }

  if came_too_soon { :crossed } else { :not_yet }
}

pub fn Theory.ring_count(self) -> Size { growth.spore_count(@story.starts) }

pub fn Theory.clue_count(self) -> Size { @standings.count(it => it is not none) }

pub fn Theory.count(self, wanted: Standing) -> Size { @standings.count(it => it == wanted) }

// Whether one of the player's rings gets to this cell before the year that's written in it.
pub fn Theory.is_overrun(self, cell: Cell) -> Bool {
  @written[cell] is some(year) and @story.history[cell].is_reached_by(year - 1)
}
