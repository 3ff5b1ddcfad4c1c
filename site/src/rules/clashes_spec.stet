// The four clashes as README.md words them.
import ./clashes { Clash, Sight }
import ./growth { Year }
import ./lawn { Cell, Lawn }

pub spec fn is_noted_barren(sight: Sight) -> Bool { sight.notes.has(:barren) }

// Untouched counts as next year.
pub spec fn lists(sight: Sight, now: Year, year: Int) -> Bool {
  (1 <= year <= now and sight.notes.has(:year(Year(year))))
    or (year == now + 1 and sight.notes.has(:untouched))
}

pub spec fn has_a_list(sight: Sight, now: Year) -> Bool {
  any year in 1..=now + 1 { lists(sight, now, year) }
}

pub spec fn has_players_options(sight: Sight, now: Year) -> Bool {
  sight.written is not none or has_a_list(sight, now)
}

pub spec fn fits_clue(sight: Sight, now: Year, year: Int) -> Bool {
  match sight.clue {
    none => true
    some(:mushrooms) => year == now
    some(:untouched) => year == now + 1
    some(:dated(reached)) => year == reached
    some(:spent) => if is_noted_barren(sight) { year <= now } else { year < now }
  }
}

pub spec fn may_be(sight: Sight, now: Year, year: Int) -> Bool {
  if sight.written is some(written) { return year == written }
  if has_a_list(sight, now) { return lists(sight, now, year) }
  1 <= year <= now + 1 and fits_clue(sight, now, year)
}

// Clash 1.
pub spec fn misses_its_clue(sight: Sight, now: Year) -> Bool {
  has_players_options(sight, now)
    and not any year: Int { may_be(sight, now, year) and fits_clue(sight, now, year) }
}

pub spec fn is_long_before(earlier: Sight, later: Sight, now: Year) -> Bool {
  not is_noted_barren(earlier) and every early: Int, late: Int {
    if may_be(earlier, now, early) and may_be(later, now, late) { late - early >= 2 }
  }
}

// Clash 2, for a cell and one of its neighbors.
pub spec fn is_far_from(sight: Sight, neighbor: Sight, now: Year) -> Bool {
  has_players_options(sight, now)
    and (is_long_before(sight, neighbor, now) or is_long_before(neighbor, sight, now))
}

pub spec fn may_lead_to(neighbor: Sight, now: Year, year: Int) -> Bool {
  not is_noted_barren(neighbor) and may_be(neighbor, now, year - 1)
}

pub spec fn has_two_sources(lawn: Lawn, now: Year, sights: [Sight], cell: Cell, year: Int) -> Bool {
  require cell < sights.size == lawn.size()

  around = lawn.neighbors[cell]
  any one in around {
    any other in around {
      one != other and may_lead_to(sights[one], now, year) and may_lead_to(sights[other], now, year)
    }
  }
}

pub spec fn has_a_meeting(lawn: Lawn, now: Year, sights: [Sight], cell: Cell) -> Bool {
  require cell < sights.size == lawn.size()

  any year: Int {
    year <= now
      and may_be(sights[cell], now, year)
      and has_two_sources(lawn, now, sights, cell, year)
  }
}

// All that the player can see.
pub spec data Seen { lawn: Lawn, now: Year, fungi: Size, sights: [Sight] }

pub spec fn must_be_a_start(seen: Seen, cell: Cell) -> Bool {
  require cell < seen.sights.size == seen.lawn.size()

  seen.sights[cell].written is some(year)
    and not is_noted_barren(seen.sights[cell])
    and every other in seen.lawn.neighbors[cell] {
      not may_lead_to(seen.sights[other], seen.now, year)
    }
}

pub spec fn needed_starts(seen: Seen) -> [Bool] {
  require seen.sights.size == seen.lawn.size()

  List.filled_by(seen.sights.size, cell => must_be_a_start(seen, cell))
}

// The cell's lowest-numbered clash is this one, or with none it has no clash at all.
pub spec fn is_lowest_clash(seen: Seen, cell: Cell, clash: Clash?) -> Bool {
  require cell < seen.sights.size == seen.lawn.size()

  (sights, now, around) = (seen.sights, seen.now, seen.lawn.neighbors[cell])
  sight = sights[cell]
  if misses_its_clue(sight, now) { return clash is some(:against(clue)) and sight.clue == clue }
  if any other in around { is_far_from(sight, sights[other], now) } {
    return match clash {
      some(:too_early_for(other)) =>
        is_first_far(seen, cell, other) and is_long_before(sight, sights[other], now)
      some(:too_late_for(other)) =>
        is_first_far(seen, cell, other) and is_long_before(sights[other], sight, now)
      else => false
    }
  }

  if is_noted_barren(sight) {
    if sight.clue == :mushrooms { return clash == :barren_on(:mushrooms) }
    if sight.clue == :untouched { return clash == :barren_on(:untouched) }
    if seen.fungi == 1 { return clash == :barren_with_one_fungus }
    if not has_a_meeting(seen.lawn, now, sights, cell) { return clash == :barren_with_no_meeting }
  }

  needed = needed_starts(seen).count(it => it)
  if must_be_a_start(seen, cell) and needed > seen.fungi {
    return clash is some(:too_many_starts(count)) and count == needed
  }

  clash is none
}

// A lawn's cells are in reading order.
spec fn is_first_far(seen: Seen, cell: Cell, first: Cell) -> Bool {
  require cell < seen.sights.size == seen.lawn.size()

  seen.lawn.neighbors[cell].has(first) and every other in seen.lawn.neighbors[cell] {
    if is_far_from(seen.sights[cell], seen.sights[other], seen.now) { first <= other }
  }
}
