// Proofs about what a spore can and can't change. None of this runs.
import ./growth { Soil, Story, Year }
import ./lawn { Cell, Lawn }

// Every planted spore is one of the starts.
pub spec fn includes(starts: [Year?], planted: [Year?]) -> Bool {
  starts.size == planted.size
    and every cell in 0..planted.size { planted[cell] is none or starts[cell] == planted[cell] }
}

pub spec fn agree_until(year: Int, one: Soil, other: Soil) -> Bool {
  if one.is_reached_by(year) or other.is_reached_by(year) { one == other }
}

// A change spreads at most a step a year, so spores that land too late or too far off can't alter
// what has happened in a cell.
pub proof fn changes_spread_a_step_a_year(
  lawn: Lawn,
  now: Year,
  planted: [Year?],
  history: [Soil],
  story: Story,
  origin: Cell,
  steps: [Size],
  due: Int,
  cell: Cell,
  year: Int,
) {
  require growth.is_lawful(lawn, planted, now, history)
  require growth.is_lawful(lawn, story.starts, now, story.history)
  require includes(story.starts, planted) and lawn.are_steps_from(origin, steps) and due <= now
  require every other in 0..planted.size {
    if planted[other] is none and story.starts[other] is some(start) {
      start + steps[other] > due or history[other].is_reached_by(start)
    }
  }

  require cell < lawn.size() and 0 <= year and year + steps[cell] <= due
  claim agree_until(year, history[cell], story.history[cell])
  decreases year

  if year > 0 {
    changes_spread_a_step_a_year(
      lawn,
      now,
      planted,
      history,
      story,
      origin,
      steps,
      due,
      cell,
      year - 1,
    )
    prove every other in lawn.neighbors[cell] {
      agree_until(year - 1, history[other], story.history[other])
    } by {
      changes_spread_a_step_a_year(
        lawn,
        now,
        planted,
        history,
        story,
        origin,
        steps,
        due,
        other,
        year - 1,
      )
    }
  }
}

// A fungus began in the cell that it's known by, and has ground from every year since.
pub proof fn a_ring_leads_back_to_its_start(
  lawn: Lawn,
  spores: [Year?],
  now: Int,
  history: [Soil],
  cell: Cell,
  year: Year,
  fungus: Cell,
) {
  require growth.is_lawful(lawn, spores, now, history)
  require cell < history.size and history[cell] == :used(year, fungus)
  claim fungus < history.size
    and spores[fungus] is some(start)
    and start <= year
    and history[fungus] == :used(start, fungus)
    and every since in start..=year {
      any soil in history { soil.fruiting_in(since) == fungus }
    }

  decreases year

  if lawn.neighbors[cell].first_where(it => history[it].fruiting_in(year - 1) == fungus)
      is some(other) {
    a_ring_leads_back_to_its_start(lawn, spores, now, history, other, year - 1, fungus)
  }
}

pub proof fn every_fungus_has_a_start(lawn: Lawn, spores: [Year?], now: Int, history: [Soil]) {
  require growth.is_lawful(lawn, spores, now, history)
  claim every cell, soil in history {
    if soil is :used(year, fungus) {
      fungus < history.size
        and spores[fungus] is some(start)
        and start <= year
        and history[fungus] == :used(start, fungus)
    }
  } by {
    if soil is :used(year, fungus) {
      a_ring_leads_back_to_its_start(lawn, spores, now, history, cell, year, fungus)
    }
  }
}

// A ring that's still alive has ground from every year since it began, and only its start is from
// the first.
pub proof fn rings_have_no_gaps(lawn: Lawn, now: Year, story: Story, fungus: Cell, start: Year) {
  require story.is_possible(lawn, now) and growth.all_have_arcs(story.starts, story.history, now)
  require fungus < lawn.size() and story.starts[fungus] == start
  claim every since in start..=now {
    any soil in story.history { soil.fruiting_in(since) == fungus }
  }

  claim every cell, soil in story.history {
    if soil is :used(year, owner) and owner == fungus and cell != fungus { start < year }
  }

  every_fungus_has_a_start(lawn, story.starts, now, story.history)
  if story.history.find(:used(now, fungus)) is some(arc) {
    a_ring_leads_back_to_its_start(lawn, story.starts, now, story.history, arc, now, fungus)
  }
}

pub proof fn spores_with_arcs_are_starts(lawn: Lawn, spores: [Year?], now: Year, story: Story) {
  require story.is_possible(lawn, now) and growth.is_lawful(lawn, spores, now, story.history)
  require growth.all_have_arcs(spores, story.history, now)
  claim story.starts == spores

  every_fungus_has_a_start(lawn, spores, now, story.history)
}

// If all of the true starts are written, and each ring begins in its cell's true year, then the
// other written years change nothing.
pub proof fn true_years_give_the_truth(
  lawn: Lawn,
  now: Year,
  written: [Year?],
  guess: Story,
  truth: Story,
  year: Int,
) {
  require guess.is_possible(lawn, now) and truth.is_possible(lawn, now) and 0 <= year <= now
  require growth.is_lawful(lawn, written, now, guess.history) and includes(written, truth.starts)
  require every cell, start in guess.starts { start is none or start == truth.history[cell].year() }
  claim every cell in 0..lawn.size() { agree_until(year, guess.history[cell], truth.history[cell]) }
  decreases year

  if year > 0 {
    true_years_give_the_truth(lawn, now, written, guess, truth, year - 1)
  }
}

// A story's starts are those of its history.
pub proof fn history_decides_starts(lawn: Lawn, now: Year, story: Story) {
  require story.is_possible(lawn, now)
  claim every cell, soil in story.history { story.starts[cell] == soil.start_year(cell) }

  every_fungus_has_a_start(lawn, story.starts, now, story.history)
}

pub proof fn more_starts_count_for_more(starts: [Year?], planted: [Year?]) {
  require includes(starts, planted)
  claim growth.spore_count(planted) <= growth.spore_count(starts)
  claim if growth.spore_count(planted) == growth.spore_count(starts) { starts == planted }
  decreases planted.size

  if planted.size > 0 {
    more_starts_count_for_more(starts[..starts.size - 1], planted[..planted.size - 1])
  }
}

pub proof fn one_fungus_leaves_nothing_barren(lawn: Lawn, now: Year, story: Story) {
  require story.is_possible(lawn, now) and growth.spore_count(story.starts) == 1
  claim every soil in story.history { soil is not :barren(_) }

  every_fungus_has_a_start(lawn, story.starts, now, story.history)
}

// If nothing is really barren, rings that begin in their cells' true years get nowhere too soon.
pub proof fn true_years_are_never_early(
  lawn: Lawn,
  now: Year,
  guess: Story,
  truth: Story,
  year: Int,
) {
  require guess.is_possible(lawn, now) and truth.is_possible(lawn, now) and 0 <= year <= now
  require every soil in truth.history { soil is not :barren(_) }
  require every cell, start in guess.starts { start is none or start == truth.history[cell].year() }
  claim every cell, soil in guess.history {
    if soil.year() is some(reached) and reached <= year {
      truth.history[cell].is_reached_by(reached)
    }
  }

  decreases year

  if year > 0 {
    true_years_are_never_early(lawn, now, guess, truth, year - 1)
  }
}

// The rules leave nothing to chance, so the same spores give the same lawn, up to any year.
pub proof fn spores_decide_history(
  lawn: Lawn,
  spores: [Year?],
  now: Int,
  one: [Soil],
  other: [Soil],
  year: Int,
) {
  require growth.is_lawful(lawn, spores, now, one) and growth.is_lawful(lawn, spores, now, other)
  require 0 <= year <= now
  claim every cell in 0..lawn.size() { agree_until(year, one[cell], other[cell]) }
  claim if year == now { one == other }
  decreases year

  if year > 0 {
    spores_decide_history(lawn, spores, now, one, other, year - 1)
  }
}
