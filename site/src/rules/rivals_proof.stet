// Why the search misses no rival. None of this runs.
part of rivals

spec fn is_rival(inquiry: Inquiry, story: Story) -> Bool {
  explains(story, inquiry.lawn, inquiry.now, inquiry.clues)
    and growth.spore_count(story.starts) <= growth.spore_count(inquiry.answer)
    and story.starts != inquiry.answer
}

// These starts are among those that one call of `explore` has to try.
spec fn is_within(starts: [Year?], planted: [Year?], earliest: [Int]) -> Bool {
  includes(starts, planted) and earliest.size == planted.size and every cell in 0..planted.size {
    if planted[cell] is none and starts[cell] is some(year) { year >= earliest[cell] }
  }
}

// A start that isn't planted yet comes by its cell's deadline.
spec fn meets(starts: [Year?], planted: [Year?], latest: [Int]) -> Bool {
  starts.size == planted.size and latest.size == planted.size and any cell in 0..planted.size {
    planted[cell] is none and starts[cell] is some(year) and year <= latest[cell]
  }
}

spec fn rivals_meet(inquiry: Inquiry, planted: [Year?], latest: [Int]) -> Bool {
  every story: Story {
    if is_rival(inquiry, story) and includes(story.starts, planted) {
      meets(story.starts, planted, latest)
    }
  }
}

// A rival fits the clue, so it has some other spore that's in time to change the clue's cell.
proof fn a_misfit_needs_a_spore(
  inquiry: Inquiry,
  planted: [Year?],
  history: [Soil],
  cell: Cell,
  seen: Clue,
  latest: [Int],
) {
  require growth.is_lawful(inquiry.lawn, planted, inquiry.now, history) and cell < planted.size
  require inquiry.clues[cell] == seen and not seen.fits(history[cell], inquiry.now)
  require latest.size == planted.size
  require every other in 0..planted.size {
    latest[other] >= due_year(history[cell], seen, inquiry.now) - inquiry.steps[cell][other]
      or history[other].is_reached_by(latest[other] + 1)
  }

  claim rivals_meet(inquiry, planted, latest)

  due = due_year(history[cell], seen, inquiry.now)
  prove every story: Story {
    if is_rival(inquiry, story) and includes(story.starts, planted) {
      meets(story.starts, planted, latest)
    }
  } by {
    if not meets(story.starts, planted, latest) {
      causality.changes_spread_a_step_a_year(
        inquiry.lawn,
        inquiry.now,
        planted,
        history,
        story,
        cell,
        inquiry.steps[cell],
        due,
        cell,
        due,
      )
    }
  }
}

proof fn a_clue_needs_a_spore(inquiry: Inquiry, planted: [Year?], history: [Soil], latest: [Int]) {
  require growth.is_lawful(inquiry.lawn, planted, inquiry.now, history)
  require not clues.all_fit(inquiry.clues, history, inquiry.now)
  require latest.size == planted.size
  require every cell in 0..planted.size { latest[cell] == inquiry.now }
  claim rivals_meet(inquiry, planted, latest)

  prove every cell, clue in inquiry.clues {
    if clue is some(seen) and not seen.fits(history[cell], inquiry.now) {
      rivals_meet(inquiry, planted, latest)
    }
  } by {
    if clue is some(seen) and not seen.fits(history[cell], inquiry.now) {
      a_misfit_needs_a_spore(inquiry, planted, history, cell, seen, latest)
    }
  }
}

// Once there are as many spores as the answer has, they're the only starts that a rival can have.
proof fn needs_no_more(inquiry: Inquiry, planted: [Year?], history: [Soil]) {
  require growth.is_lawful(inquiry.lawn, planted, inquiry.now, history)
  require growth.spore_count(planted) == growth.spore_count(inquiry.answer)
  claim every story: Story {
    if is_rival(inquiry, story) and includes(story.starts, planted) {
      planted != inquiry.answer and clues.all_fit(inquiry.clues, history, inquiry.now)
    }
  } by {
    causality.more_starts_count_for_more(story.starts, planted)
    if not clues.all_fit(inquiry.clues, history, inquiry.now) {
      a_clue_needs_a_spore(inquiry, planted, history, planted.map(_ => Int(inquiry.now)))
    }
  }
}

// With one spore to spare, the same start has to meet both lists of deadlines.
proof fn one_spore_meets_both(
  inquiry: Inquiry,
  planted: [Year?],
  one: [Int],
  other: [Int],
  both: [Int],
) {
  require growth.spore_count(planted) + 1 == growth.spore_count(inquiry.answer)
  require rivals_meet(inquiry, planted, one) and rivals_meet(inquiry, planted, other)
  require one.size == planted.size and other.size == planted.size and both.size == planted.size
  require every cell in 0..planted.size { both[cell] == min(one[cell], other[cell]) }
  claim rivals_meet(inquiry, planted, both)

  prove every story: Story {
    if is_rival(inquiry, story) and includes(story.starts, planted) {
      meets(story.starts, planted, both)
    }
  } by {
    prove every cell in 0..planted.size {
      if planted[cell] is none and story.starts[cell] is some(year) and year <= one[cell] {
        meets(story.starts, planted, both)
      }
    } by {
      more = planted[..cell] + [story.starts[cell]] + planted[cell + 1..]
      causality.more_starts_count_for_more(story.starts, more)
    }
  }
}

proof fn no_start_is_too_early(inquiry: Inquiry, story: Story, earliest: [Int]) {
  require explains(story, inquiry.lawn, inquiry.now, inquiry.clues)
  require earliest.size == inquiry.lawn.size()
  require every cell, year in earliest {
    year <= not_before(inquiry.clues[cell], inquiry.now)
      or any other in inquiry.lawn.neighbors[cell] {
        year < not_before(inquiry.clues[other], inquiry.now)
      }
  }

  claim every cell, start in story.starts {
    if start is some(year) { year >= earliest[cell] }
  }
}
