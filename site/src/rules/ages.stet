// Hides as many of a lawn's ages as it can do without.
import ./causality
import ./clues { Clue, Clues, is_deducible }
import ./growth { Story, Year }
import ./lawn { Lawn }
import ./rivals

// A search that gave up might keep an age that could go, so this is more than any could spend.
const endless_budget = 1_000_000_000_000

pub fn count(seen: [Clue?]) -> Size { seen.count(clue => clue is some(:dated(_))) }

// Some of the labels, or none, have turned to spent soil, and every other clue is as it was.
pub spec fn only_hides_ages(before: [Clue?], after: [Clue?]) -> Bool {
  before.size == after.size and every cell, clue in before {
    after[cell] == clue or (clue is some(:dated(_)) and after[cell] == :spent)
  }
}

// Keeping one label may let two others go, so this tries whole sets of them, from the largest down.
pub fn hide_most(lawn: Lawn, now: Year, seen: [Clue?], answer: [Year?]) -> Clues {
  require seen.size == lawn.size() and answer.size == lawn.size()
  proved require is_deducible(answer, lawn, now, seen)
  claim only_hides_ages(seen, result) and is_deducible(answer, lawn, now, result)
  claim every other: Clues {
    if only_hides_ages(seen, other) and is_deducible(answer, lawn, now, other) {
      count(result) <= count(other)
    }
  }

  // A rival that has been found rules out most of the other ways too, with no search.
  var found = List<Story>()
  ways = ways_to_hide(seen).sorted_by(way => count(way))
  for at, way in ways {
    invariant every story in found { is_other_story(story, answer, lawn, now) }
    invariant every tried in 0..at { not is_deducible(answer, lawn, now, ways[tried]) }

    if way == seen { return way }
    if found.any(story => clues.all_fit(way, story.history, now)) { continue }
    match rivals.search(lawn, now, way, answer, endless_budget) {
      :no_rival => return way
      :rival(spores) => {
        story = growth.tell(lawn, spores, now)

        // Some of the spores may start nothing, but those that do can't be the answer's either.
        proof {
          causality.every_fungus_has_a_start(lawn, spores, now, story.history)
          causality.more_starts_count_for_more(spores, story.starts)
          causality.spores_decide_history(
            lawn,
            spores,
            now,
            story.history,
            growth.grow(lawn, spores, now),
            now,
          )
        }

        found.push(story)
      }
      :gave_up => panic("no search lasts for its whole budget")
    }
  }

  panic("one of the ways is to hide nothing")
}

// It would be a second answer to any clues that it fits.
spec fn is_other_story(story: Story, answer: [Year?], lawn: Lawn, now: Year) -> Bool {
  story.is_possible(lawn, now)
    and story.starts != answer
    and growth.spore_count(story.starts) <= growth.spore_count(answer)
}

// Their order settles ties, so changing it would change the clues behind shared addresses.
fn ways_to_hide(seen: [Clue?]) -> List<Clues> {
  claim every way in result { only_hides_ages(seen, way) }
  claim every way: Clues {
    if only_hides_ages(seen, way) { result.has(way) }
  }

  var ways: List<Clues> = [seen]
  for cell, clue in seen {
    invariant every way: Clues {
      if hides_before(cell, seen, way) { ways.has(way) }
    }

    if clue is not some(:dated(_)) { continue }
    ways.append(ways.map(way => with_spent(way, cell)))
    prove every way: Clues {
      if hides_before(cell + 1, seen, way) { ways.has(way) }
    } by {
      shown = way.with_item_at(cell, clue)
      prove hides_before(cell, seen, shown)
    }
  }

  ways
}

spec fn hides_before(end: Int, seen: [Clue?], way: [Clue?]) -> Bool {
  only_hides_ages(seen, way) and every cell, clue in seen { cell < end or way[cell] == clue }
}

fn with_spent(take way: Clues, cell: Size) -> Clues {
  way[cell] = Clue.spent
  way
}
