// Looks for a second way to explain a lawn's clues. If there's none, every start is deducible.
//
// The search plants spores one at a time. While some clue doesn't fit, one of the spores that are
// still to come has to land near enough and early enough to change that cell, so only those are
// tried.
import ./clues { Clue }
import ./growth { Soil, Spores, Year }
import ./lawn { Cell, Lawn }

pub type Verdict = no_rival | rival(Spores) | gave_up

// What stays the same throughout a search.
data Inquiry {
  lawn: Lawn,
  now: Year,
  clues: List<Clue?>,
  answer: Spores,
  // The length of the walk between each two cells.
  steps: List<List<Size>>,
}

// A rival explains the clues with no more fungi than the answer has. The search gives up after it
// has grown `budget` lawns.
pub fn search(lawn: Lawn, now: Year, clues: [Clue?], answer: [Year?], budget: Size) -> Verdict {
  require clues.size == lawn.size() and answer.size == lawn.size()

  steps = List.filled_by(lawn.size(), cell => lawn.steps_from(cell))
  earliest = List.filled_by(lawn.size(), cell => earliest_start(lawn, now, clues, cell))
  inquiry = Inquiry { lawn, now, clues, answer, steps }
  var tries_left = budget
  explore(inquiry, growth.no_spores(lawn), growth.spore_count(answer), earliest, edit tries_left)
}

// Tries the ways to add up to `spare` spores to those that are planted, with none of them before
// its cell's year in `earliest`.
fn explore(
  inquiry: Inquiry,
  planted: [Year?],
  spare: Size,
  earliest: [Int],
  edit tries_left: Size,
) -> Verdict {
  if tries_left == 0 { return :gave_up }
  tries_left -= 1

  history = growth.grow(inquiry.lawn, planted, inquiry.now)
  if clues.all_fit(inquiry.clues, history, inquiry.now) {
    return if planted == inquiry.answer { :no_rival } else { :rival(planted) }
  }

  if spare == 0 { return :no_rival }
  latest = deadlines(inquiry, history, spare, earliest)

  // A spore that has been tried is left out of the later branches.
  var untried: List<Int> = earliest
  for cell in 0..planted.size {
    while planted[cell] is none and untried[cell] <= latest[cell] {
      var more: Spores = planted
      more[cell] = Year(untried[cell])
      verdict = explore(inquiry, more, spare - 1, untried, edit tries_left)
      if verdict is not :no_rival { return verdict }
      untried[cell] += 1
    }
  }

  :no_rival
}

// A year for each cell, such that one of the spare spores has to land by its cell's year.
fn deadlines(inquiry: Inquiry, history: [Soil], spare: Size, earliest: [Int]) -> List<Int> {
  var best = List.filled(history.size, Int(inquiry.now))
  for cell, clue in inquiry.clues {
    seen = clue else continue
    if seen.fits(history[cell], inquiry.now) { continue }
    latest = deadlines_to_change(inquiry, history, cell, seen)
    if spare == 1 {
      // The last spore has to put every clue right by itself.
      best = List.filled_by(best.size, other => min(best[other], latest[other]))
    } else if choice_count(earliest, latest) < choice_count(earliest, best) {
      best = latest
    }
  }

  best
}

// For each cell, the last year in which a new spore there could make this clue fit. It needs time
// to walk to the clue, and untouched soil to start in.
fn deadlines_to_change(inquiry: Inquiry, history: [Soil], cell: Cell, seen: Clue) -> List<Int> {
  due = min(history[cell].year() else inquiry.now, not_after(seen, inquiry.now))
  List.filled_by(history.size, other => {
    in_time = due - inquiry.steps[cell][other]
    if history[other].year() is some(reached) { min(in_time, reached - 1) } else { in_time }
  })
}

fn choice_count(earliest: [Int], latest: [Int]) -> Int {
  var count = 0
  for cell, first in earliest { count += max(0, latest[cell] - first + 1) }
  count
}

// A start uses its own cell at once, and all of its neighbors by the next year.
fn earliest_start(lawn: Lawn, now: Year, clues: [Clue?], cell: Cell) -> Int {
  var year = not_before(clues[cell], now)
  for other in lawn.neighbors[cell] { year = max(year, not_before(clues[other], now) - 1) }
  year
}

fn not_before(clue: Clue?, now: Year) -> Int {
  match clue {
    some(:untouched) => now + 1
    some(:mushrooms) => now
    some(:dated(year)) => year
    some(:spent) | none => 1
  }
}

fn not_after(clue: Clue, now: Year) -> Year {
  if clue is :dated(year) { min(year, now) } else { now }
}
