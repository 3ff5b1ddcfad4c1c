// Proofs about what a spore can and can't change. None of this runs.
import ./growth { Soil, Story, Year }
import ./lawn { Cell, Lawn }

pub spec fn includes(starts: [Year?], planted: [Year?]) -> Bool {
  starts.size == planted.size
    and every cell in 0..planted.size { planted[cell] is none or starts[cell] == planted[cell] }
}

pub spec fn agree_until(year: Int, one: Soil, other: Soil) -> Bool {
  if one.is_reached_by(year) or other.is_reached_by(year) { one == other }
}

// A cell's soil depends only on its own spore and on what its neighbors were the year before.
proof fn a_cell_follows_its_neighbors(
  lawn: Lawn,
  now: Year,
  planted: [Year?],
  history: [Soil],
  story: Story,
  cell: Cell,
  year: Int,
) {
  require planted.size == lawn.size() and history.size == lawn.size() and cell < lawn.size()
  require story.starts.size == lawn.size()
    and story.history.size == lawn.size()
    and 1 <= year <= now
  require growth.follows_the_rules(lawn, planted, now, history, cell)
  require growth.follows_the_rules(lawn, story.starts, now, story.history, cell)
  require agree_until(year - 1, history[cell], story.history[cell])
  require every other in lawn.neighbors[cell] {
    agree_until(year - 1, history[other], story.history[other])
  }

  require if planted[cell] == year { story.starts[cell] == year }
  require if story.starts[cell] == year {
    planted[cell] == year or history[cell].is_reached_by(year)
  }

  claim agree_until(year, history[cell], story.history[cell])

  prove every other in lawn.neighbors[cell] {
    history[other].fruiting_in(year - 1) == story.history[other].fruiting_in(year - 1)
  }
}

// A change spreads at most a step a year, so spores that land too late or too far off can't alter
// what has happened in a cell.
pub proof fn changes_spread_a_step_a_year(
  lawn: Lawn,
  now: Year,
  planted: [Year?],
  history: [Soil],
  story: Story,
  origin: Cell,
  steps: [Size],
  due: Int,
  cell: Cell,
  year: Int,
) {
  require growth.is_lawful(lawn, planted, now, history)
  require growth.is_lawful(lawn, story.starts, now, story.history)
  require includes(story.starts, planted) and lawn.are_steps_from(origin, steps) and due <= now
  require every other in 0..planted.size {
    if planted[other] is none and story.starts[other] is some(start) {
      start + steps[other] > due or history[other].is_reached_by(start)
    }
  }

  require cell < lawn.size() and 0 <= year and year + steps[cell] <= due
  claim agree_until(year, history[cell], story.history[cell])
  decreases year

  if year > 0 {
    changes_spread_a_step_a_year(
      lawn,
      now,
      planted,
      history,
      story,
      origin,
      steps,
      due,
      cell,
      year - 1,
    )
    prove every other in lawn.neighbors[cell] {
      agree_until(year - 1, history[other], story.history[other])
    } by {
      changes_spread_a_step_a_year(
        lawn,
        now,
        planted,
        history,
        story,
        origin,
        steps,
        due,
        other,
        year - 1,
      )
    }

    a_cell_follows_its_neighbors(lawn, now, planted, history, story, cell, year)
  }
}

// The rules leave nothing to chance, so the starts decide the whole history.
pub proof fn starts_decide_history(lawn: Lawn, now: Year, one: Story, other: Story) {
  require one.is_possible(lawn, now) and other.is_possible(lawn, now) and one.starts == other.starts
  claim one.history == other.history

  no_steps = one.starts.map(_ => Size(0))
  prove every cell in 0..lawn.size() { one.history[cell] == other.history[cell] } by {
    changes_spread_a_step_a_year(
      lawn, now, one.starts, one.history, other, cell, no_steps, now, cell, now,
    )
    prove growth.follows_the_rules(lawn, one.starts, now, one.history, cell)
    prove growth.follows_the_rules(lawn, other.starts, now, other.history, cell)
  }
}
