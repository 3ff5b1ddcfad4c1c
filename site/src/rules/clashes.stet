// Finds the years and notes that break the rules. It's given only what the player can see.
import ./clashes_spec { Seen }
import ./clues { Clue }
import ./growth { Year }
import ./lawn { Cell, Lawn }
import ./notes { Note }

// What can be seen in one cell.
pub data Sight { clue: Clue?, written: Year?, notes: List<Note> }

// Why a cell clashes. README.md's numbers for these are 1, 2, 2, 3, 3, 3 and 4.
pub type Clash =
  | against(Clue)
  | too_early_for(neighbor: Cell)
  | too_late_for(neighbor: Cell)
  | barren_on(Clue)
  | barren_with_one_fungus
  | barren_with_no_meeting
  | too_many_starts(count: Size)

// The years in which a cell may have been reached, going by this sight of it in the year `now`.
// Untouched counts as next year.
type Options { sight: Sight, now: Year, years: List<Int>, are_players: Bool }
  claim every year in @years { clashes_spec.may_be(@sight, @now, year) }
  claim every year: Int {
    if clashes_spec.may_be(@sight, @now, year) { @years.has(year) }
  }
  claim @are_players == clashes_spec.has_players_options(@sight, @now)

// Each cell's lowest-numbered clash, if it has one.
pub fn find(lawn: Lawn, now: Year, fungi: Size, sights: [Sight]) -> List<Clash?> {
  require sights.size == lawn.size()
  spec seen = Seen { lawn, now, fungi, sights }
  claim result.size == lawn.size()
  claim every cell, clash in result { clashes_spec.is_lowest_clash(seen, cell, clash) }

  options = List.filled_by(lawn.size(), cell => Options(sights[cell], now))
  prove every cell, it in options { it.sight == sights[cell] and it.now == now }
  are_starts = List.filled_by(lawn.size(), cell => {
    sights[cell].written is some(year)
      and not options[cell].is_barren()
      and not lawn.neighbors[cell].any(other => options[other].may_lead_to(year))
  })

  prove are_starts == clashes_spec.needed_starts(seen)
  start_count: Size = are_starts.count(it => it)
  List.filled_by(lawn.size(), cell => {
    (own, around) = (options[cell], lawn.neighbors[cell])
    if own.sight.clue is some(clue) and own.misses(clue) { return :against(clue) }
    if first_far(own, around, options) is some(other) {
      return if own.is_long_before(options[other]) {
        :too_early_for(other)
      } else {
        :too_late_for(other)
      }
    }

    if own.is_barren() {
      if own.sight.clue is some(clue) and clue is :mushrooms | :untouched {
        return :barren_on(clue)
      }

      if fungi == 1 { return :barren_with_one_fungus }
      if not may_be_a_meeting(lawn, sights, options, cell) { return :barren_with_no_meeting }
    }

    if are_starts[cell] and start_count > fungi { :too_many_starts(start_count) } else { none }
  })
}

fn Options.new(sight: Sight, now: Year) -> Options {
  claim result.sight == sight and result.now == now

  if sight.written is some(year) {
    return Options { sight, now, years: [year], are_players: true }
  }

  var pencilled = List<Int>(), allowed = List<Int>()
  for year in 1..=now + 1 {
    invariant every it: Int {
      pencilled.has(it) == (it < year and clashes_spec.lists(sight, now, it))
    }

    invariant every it: Int {
      allowed.has(it) == (1 <= it < year and clashes_spec.fits_clue(sight, now, it))
    }

    note = if year <= now { Note.year(Year(year)) } else { Note.untouched }
    if sight.notes.has(note) { pencilled.push(year) }
    if sight.clue is not some(clue) or fits_as_noted(clue, year, sight.notes.has(:barren), now) {
      allowed.push(year)
    }
  }

  are_players = not pencilled.is_empty()
  Options { sight, now, years: if are_players { pencilled } else { allowed }, are_players }
}

// Whether a year fits a clue, where next year means untouched. Unlike `Clue.could_be_from`, this
// lets spent soil be from this year only if the player has noted it Barren.
fn fits_as_noted(clue: Clue, year: Int, is_noted_barren: Bool, now: Year) -> Bool {
  match clue {
    :mushrooms => year == now
    :spent => year < now or (year == now and is_noted_barren)
    :untouched => year == now + 1
    :dated(reached) => year == reached
  }
}

fn Options.is_barren(self) -> Bool { @sight.notes.has(:barren) }

fn Options.misses(self, clue: Clue) -> Bool {
  claim if @sight.clue == clue { result == clashes_spec.misses_its_clue(@sight, @now) }

  @are_players and not @years.any(year => fits_as_noted(clue, year, @is_barren(), @now))
}

fn Options.is_long_before(self, later: Options) -> Bool {
  claim if @now == later.now {
    result == clashes_spec.is_long_before(@sight, later.sight, @now)
  }

  not @is_barren() and @years.all(early => later.years.all(late => early + 2 <= late))
}

// Whether a ring may have spread from this cell in that year.
fn Options.may_lead_to(self, year: Int) -> Bool {
  claim result == clashes_spec.may_lead_to(@sight, @now, year)

  not @is_barren() and @years.has(year - 1)
}

// Cells are numbered in reading order, so the lowest is the first.
fn first_far(own: Options, around: [Cell], options: [Options]) -> Cell? {
  proved require every other in around { other < options.size and options[other].now == own.now }
  claim if result is some(first) {
    around.has(first) and clashes_spec.is_far_from(own.sight, options[first].sight, own.now)
  }

  claim every other in around {
    if clashes_spec.is_far_from(own.sight, options[other].sight, own.now) {
      result is some(first) and first <= other
    }
  }

  if not own.are_players { return none }
  around
    .filter(other => own.is_long_before(options[other]) or options[other].is_long_before(own))
    .min()
}

// Whether the cell has a year, up to this one, in which rings may have come from two neighbors.
fn may_be_a_meeting(lawn: Lawn, sights: [Sight], options: [Options], cell: Cell) -> Bool {
  proved require cell < lawn.size() == sights.size and sights.size == options.size
  proved require every at, it in options { it.sight == sights[at] and it.now == options[cell].now }
  claim result == clashes_spec.has_a_meeting(lawn, options[cell].now, sights, cell)

  (own, around) = (options[cell], lawn.neighbors[cell])
  for at, year in own.years {
    invariant every tried in own.years[..at] {
      tried > own.now or not clashes_spec.has_two_sources(lawn, own.now, sights, cell, tried)
    }

    sources = around.filter(other => options[other].may_lead_to(year))
    has_two = sources.any(other => other != sources[0])
    if year <= own.now and has_two { return true }
  }

  false
}
