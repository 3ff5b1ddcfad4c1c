// What can be seen on the lawn today, and whether a history explains it.
import ./growth { Soil, Story, Year }
import ./lawn { Lawn }

// A dated cell has had its age measured, which gives the year that it was reached.
pub type Clue = mushrooms | spent | untouched | dated(year: Year)

// For each cell of a lawn, its clue if it has one.
pub type Clues = List<Clue?>

// How this soil looks to the eye in the year `now`.
pub fn appearance(soil: Soil, now: Year) -> Clue {
  // Mushrooms appear only on the newest ground, and never on barren ground.
  claim (result is :mushrooms) == (soil is :used(year, _) and year == now)
  claim (result is :untouched) == (soil is :untouched)
  claim result.fits(soil, now)

  match soil {
    :untouched => :untouched
    :used(year, _) if year == now => :mushrooms
    else => :spent
  }
}

pub fn Clue.fits(self, soil: Soil, now: Year) -> Bool {
  match self {
    :mushrooms => soil.fruiting_in(now) is not none
    :spent => soil is not :untouched and soil.fruiting_in(now) is none
    :untouched => soil is :untouched
    :dated(year) => soil.year() == year
  }
}

// Whether a cell with this clue could have been reached in that year, whatever is around it and
// whatever the player has noted. So spent soil could be from this year, when it would be barren.
// `fits_as_noted` in clashes.stet is stricter, and asks for a Barren note there.
pub fn Clue.could_be_from(self, year: Year, now: Year) -> Bool {
  claim result == any soil: Soil { soil.year() == year and @fits(soil, now) }

  spec witness = if self is :mushrooms { Soil.used(year, 0) } else { Soil.barren(year) }
  prove witness.year() == year
  prove @fits(witness, now) or every soil: Soil { soil.year() != year or not @fits(soil, now) }
  match self {
    :mushrooms => year == now
    :spent => true
    :untouched => false
    :dated(given) => year == given
  }
}

pub fn all_fit(clues: [Clue?], history: [Soil], now: Year) -> Bool {
  clues.size == history.size
    and every cell, clue in clues { clue is not some(seen) or seen.fits(history[cell], now) }
}

pub spec fn explains(story: Story, lawn: Lawn, now: Year, clues: [Clue?]) -> Bool {
  story.is_possible(lawn, now) and all_fit(clues, story.history, now)
}

// Every story that explains the clues, with no more fungi than the answer, has the answer's starts.
pub spec fn is_deducible(answer: [Year?], lawn: Lawn, now: Year, clues: [Clue?]) -> Bool {
  every story: Story {
    if explains(story, lawn, now, clues)
        and growth.spore_count(story.starts) <= growth.spore_count(answer) {
      story.starts == answer
    }
  }
}
