// Finds the years and notes that break the rules. It's given only what the player can see.
import ./clues { Clue }
import ./growth { Year }
import ./lawn { Cell, Lawn }
import ./notes { Note }

// What can be seen in one cell.
pub data Sight { clue: Clue?, written: Year?, notes: List<Note> }

// Why a cell clashes. README.md's numbers for these are 1, 2, 2, 3, 3, 3 and 4.
pub type Clash =
  | against(Clue)
  | too_early_for(neighbor: Cell)
  | too_late_for(neighbor: Cell)
  | barren_on(Clue)
  | barren_with_one_fungus
  | barren_with_no_meeting
  | too_many_starts(count: Size)

// The years in which a cell may have been reached. Untouched counts as next year.
data Options { years: List<Int>, are_players: Bool, is_barren: Bool }

// Each cell's lowest-numbered clash, if it has one.
pub fn find(lawn: Lawn, now: Year, fungi: Size, sights: [Sight]) -> List<Clash?> {
  require sights.size == lawn.size()
  claim result.size == lawn.size()

  options = sights.map(sight => options_in(sight, now))
  are_starts = List.filled_by(lawn.size(), cell => {
    sights[cell].written is some(year)
      and not options[cell].is_barren
      and sources(lawn.neighbors[cell], options, year).is_empty()
  })

  start_count: Size = are_starts.count(it => it)
  List.filled_by(lawn.size(), cell => {
    (sight, around) = (sights[cell], lawn.neighbors[cell])
    if with_clue(sight, options[cell], now) is some(clash) { return clash }
    if with_neighbor(options[cell], around, options) is some(clash) { return clash }
    if options[cell].is_barren {
      if sight.clue is some(clue) and clue is :mushrooms | :untouched { return :barren_on(clue) }
      if fungi == 1 { return :barren_with_one_fungus }
      if not can_meet(options[cell], around, options, now) { return :barren_with_no_meeting }
    }

    if are_starts[cell] and start_count > fungi { :too_many_starts(start_count) } else { none }
  })
}

fn options_in(sight: Sight, now: Year) -> Options {
  is_barren = sight.notes.has(:barren)
  if sight.written is some(year) {
    return Options { years: [year], are_players: true, is_barren }
  }

  var pencilled = List<Int>(), allowed = List<Int>()
  for year in 1..=now + 1 {
    note = if year <= now { Note.year(Year(year)) } else { Note.untouched }
    if sight.notes.has(note) { pencilled.push(year) }
    if sight.clue is not some(clue) or allows(clue, year, is_barren, now) { allowed.push(year) }
  }

  are_players = not pencilled.is_empty()
  Options { years: if are_players { pencilled } else { allowed }, are_players, is_barren }
}

fn allows(clue: Clue, year: Int, is_barren: Bool, now: Year) -> Bool {
  match clue {
    :mushrooms => year == now
    :spent => year < now or (year == now and is_barren)
    :untouched => year == now + 1
    :dated(reached) => year == reached
  }
}

fn with_clue(sight: Sight, own: Options, now: Year) -> Clash? {
  clue = try sight.clue
  if not own.are_players or own.years.any(year => allows(clue, year, own.is_barren, now)) {
    return none
  }

  :against(clue)
}

// Cells are numbered in reading order, so the lowest is the first.
fn with_neighbor(own: Options, around: [Cell], options: [Options]) -> Clash? {
  if not own.are_players { return none }
  first = try around
    .filter(other => is_too_early(own, options[other]) or is_too_early(options[other], own))
    .min()
  if is_too_early(own, options[first]) { :too_early_for(first) } else { :too_late_for(first) }
}

fn is_too_early(earlier: Options, later: Options) -> Bool {
  not earlier.is_barren and earlier.years.all(early => later.years.all(late => early + 2 <= late))
}

// The neighbors from which a ring may have come in this year.
fn sources(around: [Cell], options: [Options], year: Int) -> List<Cell> {
  around.filter(other => not options[other].is_barren and options[other].years.has(year - 1))
}

fn can_meet(own: Options, around: [Cell], options: [Options], now: Year) -> Bool {
  own.years.any(year => year <= now and sources(around, options, year).size >= 2)
}
