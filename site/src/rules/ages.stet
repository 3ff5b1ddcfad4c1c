// Hides as many of a lawn's ages as it can do without.
import ./clues { Clue, Clues, explains, is_deducible }
import ./growth { History, Story, Year }
import ./lawn { Lawn }
import ./rivals

// A search that gave up might keep an age that could go, so this is more than any could spend.
const endless_budget = 1_000_000_000_000

pub fn count(seen: [Clue?]) -> Size { seen.count(clue => clue is some(:dated(_))) }

// Some of the labels, or none, have turned to spent soil, and every other clue is as it was.
pub spec fn only_hides_ages(before: [Clue?], after: [Clue?]) -> Bool {
  before.size == after.size and every cell, clue in before {
    after[cell] == clue or (clue is some(:dated(_)) and after[cell] == :spent)
  }
}

// Keeping one label may let two others go, so this tries whole sets of them, from the largest down.
pub fn hide_most(lawn: Lawn, now: Year, seen: [Clue?], answer: [Year?]) -> Clues {
  require seen.size == lawn.size() and answer.size == lawn.size()
  proved require is_deducible(answer, lawn, now, seen)
  claim only_hides_ages(seen, result) and is_deducible(answer, lawn, now, result)
  claim every other: Clues {
    if only_hides_ages(seen, other) and is_deducible(answer, lawn, now, other) {
      count(result) <= count(other)
    }
  }

  // A rival that has been found rules out most of the other ways too, with no search.
  var found = List<History>()
  for way in ways_to_hide(seen).sorted_by(way => count(way)) {
    if way == seen { return way }
    if found.any(history => clues.all_fit(way, history, now)) { continue }
    match rivals.search(lawn, now, way, answer, endless_budget) {
      :no_rival => return way
      :rival(spores) => found.push(growth.grow(lawn, spores, now))
      :gave_up => panic("no search lasts for its whole budget")
    }
  }

  panic("one of the ways is to hide nothing")
}

// Their order settles ties, so changing it would change the clues behind shared addresses.
fn ways_to_hide(seen: [Clue?]) -> List<Clues> {
  var ways: List<Clues> = [seen]
  for cell, clue in seen {
    if clue is some(:dated(_)) { ways.append(ways.map(way => with_spent(way, cell))) }
  }

  ways
}

fn with_spent(take way: Clues, cell: Size) -> Clues {
  way[cell] = Clue.spent
  way
}
