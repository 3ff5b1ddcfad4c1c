// Makes a puzzle, by adding clues to a lawn until they have only one explanation.
import random { Rng }
import ./ages
import ./causality
import ./clues { Clue, Clues }
import ./gardener
import ./growth { Soil, Story, Year }
import ./lawn { Cell, Lawn }
import ./level { LawnName, Level }
import ./notes { Notes }
import ./rivals

// A lawn that takes the search more tries than this is dug up and sown again, to keep the wait
// short.
const search_budget = 4000

// The share of this year's mushrooms that are marked from the outset.
const mushrooms_marked = 0.7

pub type Puzzle {
  pub readonly name: LawnName,
  pub readonly lawn: Lawn,
  pub readonly now: Year,
  pub readonly clues: Clues,
  pub readonly truth: Story,
}
  // The true story keeps the rules of growth, and no clue lies about it.
  claim clues.explains(@truth, @lawn, @now, @clues)
  // Only spent soil has its age given.
  claim dates_only_spent_soil(@clues, @truth.history, @now)
  // Every start is deducible.
  claim clues.is_deducible(@truth.starts, @lawn, @now, @clues)
  // It's a lawn of the level that it's named for.
  claim @now == @name.level.now and @lawn.radius == @name.level.radius
  claim growth.spore_count(@truth.starts) == @name.level.fungi
  // Each fungus has left an arc to trace it by.
  claim growth.all_have_arcs(@truth.starts, @truth.history, @now)
  // The player can see some of each arc.
  claim every cell, start in @truth.starts {
    start is none or any at, clue in @clues {
      clue == :mushrooms and @truth.history[at] == :used(@now, cell)
    }
  }

spec fn dates_only_spent_soil(seen: [Clue?], history: [Soil], now: Year) -> Bool {
  seen.size == history.size and every cell, clue in seen {
    if clue is some(:dated(_)) { Clue.spent.fits(history[cell], now) }
  }
}

// The same name always gives the same puzzle.
pub fn Puzzle.new(name: LawnName) -> Puzzle {
  claim result.name == name

  var rng = random.stream(name.number, Int(name.level))
  loop {
    if attempt(name, edit rng) is some(puzzle) { return puzzle }
  }
}

// Sows one lawn and adds clues to it. It's none if the search gives up on that lawn.
fn attempt(name: LawnName, edit rng: Rng) -> Puzzle? {
  (lawn, sown) = gardener.sown_lawn(name.level, edit rng)
  now = name.level.now
  truth = growth.tell(lawn, sown, now)
  proof causality.spores_with_arcs_are_starts(lawn, sown, now, truth)
  var seen = first_clues(name.level, truth.history, edit rng)
  loop {
    match rivals.search(lawn, now, seen, truth.starts, search_budget) {
      :no_rival => return Puzzle {
        name,
        lawn,
        now,
        clues: with_every_arc(seen, truth.history, now),
        truth,
      }
      :gave_up => return none
      :rival(spores) => {
        (cell, clue) = clue_against(growth.grow(lawn, spores, now), truth.history, now, edit rng)
        seen[cell] = clue
      }
    }
  }
}

// The same lawn, with as many of its labels turned to spent soil as leave it just one answer.
pub fn Puzzle.with_ages_hidden(self) -> Puzzle {
  claim result.differs_only_in_clues(self) and ages.only_hides_ages(@clues, result.clues)
  claim every other: Clues {
    if ages.only_hides_ages(@clues, other)
        and clues.is_deducible(@truth.starts, @lawn, @now, other) {
      ages.count(result.clues) <= ages.count(other)
    }
  }

  Puzzle { ..self, clues: ages.hide_most(@lawn, @now, @clues, @truth.starts) }
}

pub fn Puzzle.differs_only_in_clues(self, other: Puzzle) -> Bool {
  @name == other.name and @lawn == other.lawn and @now == other.now and @truth == other.truth
}

pub fn Puzzle.fungus_count(self) -> Size { growth.spore_count(@truth.starts) }

// Whether these years could have been written on this lawn.
pub fn Puzzle.can_hold(self, years: [Year?]) -> Bool {
  years.size == @lawn.size() and years.all(year => (year else 1) <= @now)
}

pub fn Puzzle.can_hold_notes(self, jotted: Notes) -> Bool {
  jotted.all(((cell, note)) => cell < @lawn.size() and note.is_possible_by(@now))
}

// Most of the mushrooms, a scattering of the other cells, and an age for every second fungus.
fn first_clues(level: Level, history: [Soil], edit rng: Rng) -> Clues {
  claim clues.all_fit(result, history, level.now)
  claim dates_only_spent_soil(result, history, level.now)

  var seen = List<Clue?>(), datable = List<Cell>()
  for cell, soil in history {
    look = clues.appearance(soil, level.now)
    share = if look is :mushrooms { mushrooms_marked } else { level.marked }
    seen.push(if rng.chance(share) { look } else { none })
    if soil is :used(year, fungus) and year < level.now and fungus != cell { datable.push(cell) }
  }

  for cell in rng.sample(datable, Size(level.fungi.ceil_div(2))) {
    seen[cell] = exact_clue(history[cell], level.now)
  }

  seen
}

// Marks all the mushrooms of any ring that has none marked. This comes after the search, so that
// it has no say in which lawn a name gives.
fn with_every_arc(seen: [Clue?], history: [Soil], now: Year) -> Clues {
  List.filled_by(seen.size, cell => {
    fungus = history[cell].fruiting_in(now) else return seen[cell]
    if has_marked_arc(seen, history, now, fungus) { seen[cell] } else { some(Clue.mushrooms) }
  })
}

fn has_marked_arc(seen: [Clue?], history: [Soil], now: Year, fungus: Cell) -> Bool {
  for cell, clue in seen {
    if clue == :mushrooms and history[cell].fruiting_in(now) == fungus { return true }
  }

  false
}

// A clue that's true of the history and false of its rival.
fn clue_against(rival: [Soil], history: [Soil], now: Year, edit rng: Rng) -> (Cell, Clue) {
  require rival.size == history.size
  claim result.0 < history.size and result.1.fits(history[result.0], now)
  claim if result.1 is :dated(_) { Clue.spent.fits(history[result.0], now) }

  var choices = List<(Cell, Clue)>()
  for cell, soil in history {
    invariant every (at, clue) in choices { at < history.size and clue.fits(history[at], now) }
    invariant every (at, clue) in choices {
      clue is not :dated(_) or Clue.spent.fits(history[at], now)
    }

    look = clues.appearance(soil, now)
    clue = if look.fits(rival[cell], now) { exact_clue(soil, now) } else { look }
    if not clue.fits(rival[cell], now) { choices.push((cell, clue)) }
  }

  least = choices.map(((cell, clue)) => giveaway(clue, cell, history[cell])).min()
    else panic("histories with different starts differ in some cell's year")
  choices.retain(((cell, clue)) => giveaway(clue, cell, history[cell]) == least)
  choices[rng.below(choices.size)]
}

// Only spent soil needs its age measured. The look of any other soil gives its year.
fn exact_clue(soil: Soil, now: Year) -> Clue {
  look = clues.appearance(soil, now)
  if look is :spent and soil.year() is some(year) { :dated(year) } else { look }
}

// An age tells more than a mark does, and the age of a start gives that start away.
fn giveaway(clue: Clue, cell: Cell, soil: Soil) -> Int {
  if clue is not :dated(_) { return 0 }
  if soil.start_year(cell) is none { 1 } else { 2 }
}
