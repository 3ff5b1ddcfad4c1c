// Looks for a second way to explain a lawn's clues. If there's none, every start is deducible.
//
// The search plants spores one at a time. While some clue doesn't fit, one of the spores that are
// still to come has to land near enough and early enough to change that cell, so only those are
// tried.
import ./causality { includes }
import ./clues { Clue, all_fit, explains, is_deducible }
import ./growth { Soil, Spores, Story, Year }
import ./lawn { Cell, Lawn }

part rivals_proof

pub type Verdict = no_rival | rival(Spores) | gave_up

// What stays the same throughout a search.
type Inquiry {
  lawn: Lawn,
  now: Year,
  clues: List<Clue?>,
  answer: Spores,
  // The length of the walk between each two cells.
  steps: List<List<Size>>,
}
  claim @clues.size == @lawn.size() and @answer.size == @lawn.size() and @steps.size == @lawn.size()
  claim every cell in 0..@lawn.size() { @lawn.are_steps_from(cell, @steps[cell]) }

// A rival explains the clues with no more fungi than the answer has. The search gives up after it
// has grown `budget` lawns.
pub fn search(lawn: Lawn, now: Year, clues: [Clue?], answer: [Year?], budget: Size) -> Verdict {
  require clues.size == lawn.size() and answer.size == lawn.size()
  claim if result is :no_rival { is_deducible(answer, lawn, now, clues) }
  claim if result is :rival(spores) {
    spores.size == lawn.size()
      and spores != answer
      and growth.spore_count(spores) <= growth.spore_count(answer)
      and all_fit(clues, growth.grow(lawn, spores, now), now)
  }

  steps = List.filled_by(lawn.size(), cell => lawn.steps_from(cell))
  earliest = List.filled_by(lawn.size(), cell => earliest_start(lawn, now, clues, cell))
  inquiry = Inquiry { lawn, now, clues, answer, steps }
  (blank, spare) = (growth.no_spores(lawn), growth.spore_count(answer))
  var tries_left = budget
  prove every story: Story {
    if is_rival(inquiry, story) { is_within(story.starts, blank, earliest) }
  } by {
    no_start_is_too_early(inquiry, story, earliest)
  }

  explore(inquiry, blank, spare, earliest, edit tries_left)
}

// Tries the ways to add up to `spare` spores to those that are planted, with none of them before
// its cell's year in `earliest`.
fn explore(
  inquiry: Inquiry,
  planted: [Year?],
  spare: Size,
  earliest: [Int],
  edit tries_left: Size,
) -> Verdict {
  proved require planted.size == inquiry.lawn.size() and earliest.size == planted.size
  proved require growth.spore_count(planted) + spare == growth.spore_count(inquiry.answer)
  proved require every year in earliest { year >= 1 }
  claim if result is :no_rival {
    every story: Story {
      if is_rival(inquiry, story) { not is_within(story.starts, planted, earliest) }
    }
  }

  claim if result is :rival(spores) {
    spores.size == inquiry.lawn.size()
      and spores != inquiry.answer
      and growth.spore_count(spores) <= growth.spore_count(inquiry.answer)
      and clues.all_fit(inquiry.clues, growth.grow(inquiry.lawn, spores, inquiry.now), inquiry.now)
  }

  if tries_left == 0 { return :gave_up }
  tries_left -= 1

  history = growth.grow(inquiry.lawn, planted, inquiry.now)
  proof if spare == 0 { needs_no_more(inquiry, planted, history) }
  if clues.all_fit(inquiry.clues, history, inquiry.now) {
    return if planted == inquiry.answer { :no_rival } else { :rival(planted) }
  }

  if spare == 0 { return :no_rival }
  latest = deadlines(inquiry, planted, history, spare, earliest)

  // A spore that has been tried is left out of the later branches.
  var untried: List<Int> = earliest
  for cell in 0..planted.size {
    while planted[cell] is none and untried[cell] <= latest[cell] {
      invariant every done in 0..cell { planted[done] is not none or untried[done] > latest[done] }

      // No rival was in a branch that's done.
      invariant every story: Story {
        if is_rival(inquiry, story) and is_within(story.starts, planted, earliest) {
          is_within(story.starts, planted, untried)
        }
      }

      var more: Spores = planted
      more[cell] = Year(untried[cell])
      verdict = explore(inquiry, more, spare - 1, untried, edit tries_left)
      if verdict is not :no_rival { return verdict }
      untried[cell] += 1
    }
  }

  :no_rival
}

// A year for each cell, such that one of the spare spores has to land by its cell's year.
fn deadlines(
  inquiry: Inquiry,
  planted: [Year?],
  history: [Soil],
  spare: Size,
  earliest: [Int],
) -> List<Int> {
  proved require growth.is_lawful(inquiry.lawn, planted, inquiry.now, history)
    and earliest.size == planted.size
  proved require growth.spore_count(planted) + spare == growth.spore_count(inquiry.answer)
  proved require not clues.all_fit(inquiry.clues, history, inquiry.now)
  claim result.size == planted.size and every year in result { year <= inquiry.now }
  claim rivals_meet(inquiry, planted, result)

  var best = List.filled(history.size, Int(inquiry.now))
  proof a_clue_needs_a_spore(inquiry, planted, history, best)
  for cell, clue in inquiry.clues {
    // Each clue that doesn't fit gives deadlines that every rival meets, so any of them will do.
    invariant rivals_meet(inquiry, planted, best)

    seen = clue else continue
    if seen.fits(history[cell], inquiry.now) { continue }
    latest = deadlines_to_change(inquiry, history, cell, seen)
    proof a_misfit_needs_a_spore(inquiry, planted, history, cell, seen, latest)
    if spare == 1 {
      // The last spore has to put every clue right by itself.
      both = List.filled_by(best.size, other => min(best[other], latest[other]))
      proof one_spore_meets_both(inquiry, planted, best, latest, both)
      best = both
    } else if choice_count(earliest, latest) < choice_count(earliest, best) {
      best = latest
    }
  }

  best
}

// For each cell, the last year in which a new spore there could make this clue fit. It needs time
// to walk to the clue, and untouched soil to start in.
fn deadlines_to_change(inquiry: Inquiry, history: [Soil], cell: Cell, seen: Clue) -> List<Int> {
  due = due_year(history[cell], seen, inquiry.now)
  List.filled_by(history.size, other => {
    in_time = due - inquiry.steps[cell][other]
    if history[other].year() is some(reached) { min(in_time, reached - 1) } else { in_time }
  })
}

// The year by which something else has to happen to this soil, for the clue to fit it.
fn due_year(soil: Soil, seen: Clue, now: Year) -> Year {
  reached = min(soil.year() else now, now)
  if seen is :dated(year) { min(year, reached) } else { reached }
}

fn choice_count(earliest: [Int], latest: [Int]) -> Int {
  var count = 0
  for cell, first in earliest { count += max(0, latest[cell] - first + 1) }
  count
}

// A start uses its own cell at once, and all of its neighbors by the next year.
fn earliest_start(lawn: Lawn, now: Year, clues: [Clue?], cell: Cell) -> Int {
  proved require cell < lawn.size() and clues.size == lawn.size()
  claim result >= 1
  claim result <= not_before(clues[cell], now)
    or any other in lawn.neighbors[cell] { result < not_before(clues[other], now) }

  var year = not_before(clues[cell], now)
  for other in lawn.neighbors[cell] { year = max(year, not_before(clues[other], now) - 1) }
  year
}

fn not_before(clue: Clue?, now: Year) -> Int {
  match clue {
    some(:untouched) => now + 1
    some(:mushrooms) => now
    some(:dated(year)) => year
    some(:spent) | none => 1
  }
}
