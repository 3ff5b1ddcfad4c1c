// How fungi spread over a lawn.
import ./lawn { Cell, Lawn }

// A year is one digit, so that one key writes it.
pub const last_year = 9
pub type Year = Int where 1 <= it <= last_year

// What has become of a cell. A fungus is known by the cell that it started in.
pub type Soil = untouched | used(year: Year, fungus: Cell) | barren(year: Year)

// The soil of each cell of a lawn. Soil only changes once, so this holds every earlier year too.
pub type History = List<Soil>

// For each cell of a lawn, the year in which a spore lands there, if one does. A spore starts a
// fungus only in soil that no fungus has reached by that year.
pub type Spores = List<Year?>

pub data Start { cell: Cell, year: Year }

// The year in which a fungus reached this soil.
pub fn Soil.year(self) -> Year? {
  match self {
    :untouched => none
    :used(year, _) | :barren(year) => year
  }
}

pub fn Soil.is_reached_by(self, year: Int) -> Bool { @year() is some(reached) and reached <= year }

// The fungus that took this soil in that very year. It has its mushrooms here in that year, and
// spreads from here in the next.
pub fn Soil.fruiting_in(self, year: Int) -> Cell? {
  if self is :used(reached, fungus) and reached == year { fungus } else { none }
}

// The rules of growth, as they apply to one cell when the year `now` is over.
pub spec fn follows_the_rules(
  lawn: Lawn,
  spores: [Year?],
  now: Int,
  history: [Soil],
  cell: Cell,
) -> Bool {
  require spores.size == lawn.size() and history.size == lawn.size() and cell < lawn.size()

  soil = history[cell]
  around = lawn.neighbors[cell]
  has_a_cause = match soil {
    :untouched => true

    // Used soil is a starting point or follows a neighbor by one year, and one fungus reached it.
    :used(year, fungus) => year <= now
      and ((spores[cell] == year and fungus == cell)
        or any other in around { history[other].fruiting_in(year - 1) == fungus })
      and every other in around {
        if history[other].fruiting_in(year - 1) is some(arriving) { arriving == fungus }
      }

    // Barren soil was reached by two fungi in the same year.
    :barren(year) => year <= now and any one in around {
      any other in around {
        history[one].fruiting_in(year - 1) is some(first)
          and history[other].fruiting_in(year - 1) is some(second)
          and first != second
      }
    }
  }

  // A fungus takes a step every year, and no spore lies idle.
  is_never_late = (every other in around {
    if history[other] is :used(year, _) and year < now { soil.is_reached_by(year + 1) }
  }) and (if spores[cell] is some(year) and year <= now { soil.is_reached_by(year) } else { true })

  has_a_cause and is_never_late
}

// Whether the rules allow this history to come from these spores.
pub spec fn is_lawful(lawn: Lawn, spores: [Year?], now: Int, history: [Soil]) -> Bool {
  spores.size == lawn.size()
    and history.size == lawn.size()
    and every cell in 0..lawn.size() { follows_the_rules(lawn, spores, now, history, cell) }
}

// The lawn at the end of the year `now`.
pub fn grow(lawn: Lawn, spores: [Year?], now: Year) -> History {
  require spores.size == lawn.size()
  claim is_lawful(lawn, spores, now, result)

  var history = List.filled(lawn.size(), Soil.untouched)
  for past in 0..now { history = after_a_year(lawn, spores, history, past + 1) }

  history
}

fn after_a_year(lawn: Lawn, spores: [Year?], history: [Soil], year: Year) -> History {
  proved require is_lawful(lawn, spores, year - 1, history)
  claim is_lawful(lawn, spores, year, result)

  // No fungus ever enters soil that has been used.
  claim every cell, soil in history {
    if soil is not :untouched { result[cell] == soil }
  }

  List.filled_by(lawn.size(), cell => {
    if history[cell] is not :untouched { return history[cell] }
    reached = reached_from(lawn.neighbors[cell], history, year)
    if reached is :untouched and spores[cell] == year { :used(year, cell) } else { reached }
  })
}

// What its neighbors make of an untouched cell in this year.
fn reached_from(neighbors: [Cell], history: [Soil], year: Year) -> Soil {
  proved require every other in neighbors { other < history.size }
  claim match result {
    :untouched => every other in neighbors { history[other].fruiting_in(year - 1) is none }
    :used(reached, fungus) => reached == year
      and (any other in neighbors { history[other].fruiting_in(year - 1) == fungus })
      and every other in neighbors {
        if history[other].fruiting_in(year - 1) is some(arriving) { arriving == fungus }
      }
    :barren(reached) => reached == year and any one in neighbors {
      any other in neighbors {
        history[one].fruiting_in(year - 1) is some(first)
          and history[other].fruiting_in(year - 1) is some(second)
          and first != second
      }
    }
  }

  var soil = Soil.untouched
  for other in neighbors {
    fungus = history[other].fruiting_in(year - 1) else continue
    if soil is :used(_, first) and first != fungus { return :barren(year) }
    soil = :used(year, fungus)
  }

  soil
}

// The lawn as it stood at the end of an earlier year.
pub fn as_of(history: [Soil], year: Int) -> History {
  history.map(soil => if soil.is_reached_by(year) { soil } else { Soil.untouched })
}

// How a lawn came to be: where and when each fungus began, and what followed.
pub data Story { starts: Spores, history: History }

// The story keeps the rules, and each of its starts really began a fungus.
pub spec fn Story.is_possible(self, lawn: Lawn, now: Year) -> Bool {
  is_lawful(lawn, @starts, now, @history) and every cell, start in @starts {
    if start is some(year) { @history[cell] == :used(year, cell) }
  }
}

// Each of these spores began a fungus before this year, and that fungus has mushrooms now.
pub spec fn all_have_arcs(spores: [Year?], history: [Soil], now: Year) -> Bool {
  every cell, spore in spores {
    if spore is some(year) {
      year < now and any soil in history { soil == :used(now, cell) }
    }
  }
}

// What comes of these spores, leaving out those that start nothing.
pub fn tell(lawn: Lawn, spores: [Year?], now: Year) -> Story {
  require spores.size == lawn.size()
  claim result.is_possible(lawn, now)
  claim is_lawful(lawn, spores, now, result.history)

  history = grow(lawn, spores, now)
  begun = List.filled_by(history.size, cell => history[cell].start_year(cell))
  Story { starts: begun, history }
}

// The year in which a fungus began in this soil, which is that of `cell`.
pub fn Soil.start_year(self, cell: Cell) -> Year? {
  if self is :used(year, fungus) and fungus == cell { year } else { none }
}

// Where and when each fungus began, in the order of the cells.
pub fn starts(history: [Soil]) -> List<Start> {
  claim every start in result {
    start.cell < history.size and history[start.cell] == :used(start.year, start.cell)
  }

  claim every cell, soil in history {
    if soil.start_year(cell) is some(year) { result.has(Start { cell, year }) }
  }

  var found = List<Start>()
  for cell, soil in history {
    if soil.start_year(cell) is some(year) { found.push(Start { cell, year }) }
  }

  found
}

pub fn no_spores(lawn: Lawn) -> Spores { List.filled_by(lawn.size(), _ => none) }

pub fn spore_count(spores: [Year?]) -> Size { spores.count(spore => spore is not none) }
