// Lays out a lawn at random, and sows it so that its history makes a good puzzle.
import random { Rng }
import ./growth { Soil, Spores, Start, Year }
import ./hex { Hex }
import ./lawn { Lawn }
import ./level { Level }

// An arc of fewer mushrooms than this doesn't look like part of a ring.
const shortest_arc = 4

// After this many sowings have failed, the stones are laid again.
const sowings_per_lawn = 2000

pub fn sown_lawn(level: Level, edit rng: Rng) -> (Lawn, Spores) {
  claim result.0.radius == level.radius and result.1.size == result.0.size()
  claim growth.spore_count(result.1) == level.fungi
  claim growth.all_have_arcs(result.1, growth.grow(result.0, result.1, level.now), level.now)

  loop {
    ground = Lawn(level.radius, stones: paving(level, edit rng))
    is_in_one_piece = ground.steps_from(0).all(steps => steps < ground.size())
    if not is_in_one_piece { continue }
    for _ in 0..sowings_per_lawn {
      starts = scatter(level, ground, edit rng)
      if not is_well_spread(level, ground, starts) { continue }
      spores = sow(ground, starts)
      if is_interesting(level, starts, growth.grow(ground, spores, level.now)) {
        return (ground, spores)
      }
    }
  }
}

spec fn are_apart(starts: [Start]) -> Bool {
  every later, start in starts {
    every earlier in 0..later { starts[earlier].cell != start.cell }
  }
}

fn sow(ground: Lawn, starts: [Start]) -> Spores {
  proved require are_apart(starts)
  claim result.size == ground.size() and growth.spore_count(result) == starts.size
  claim every cell, spore in result {
    if spore is some(year) { starts.has(Start { cell, year }) }
  }

  var spores = growth.no_spores(ground)
  for at, start in starts {
    invariant growth.spore_count(spores) == at
    invariant every cell, spore in spores {
      if spore is some(year) {
        any sown in 0..at { starts[sown] == Start { cell, year } }
      }
    }

    spores[start.cell] = start.year
  }

  spores
}

// Short, straight rows of stones.
fn paving(level: Level, edit rng: Rng) -> List<Hex> {
  places = hex.within(level.radius - 1)
  var stones = Set<Hex>()
  for first in rng.sample(places, Size(level.walls)) {
    step = hex.directions[rng.below(6)]
    for along in 0..rng.between(1, 3) {
      place = Hex { q: first.q + along * step.q, r: first.r + along * step.r }
      if hex.middle.steps_to(place) <= level.radius { stones.add(place) }
    }
  }

  stones.keys()
}

// The first spore lands in year 1, and every one has at least two years to spread.
fn scatter(level: Level, ground: Lawn, edit rng: Rng) -> List<Start> {
  claim result.size == level.fungi and every start in result { start.year <= level.now - 2 }

  var starts = List<Start>()
  for nth in 0..level.fungi {
    cell = Size(rng.below(ground.size()))
    starts.push(Start {
      cell,
      year: Year(if nth == 0 { 1 } else { rng.between(1, level.now - 2) }),
    })
  }

  starts
}

// The starts are clear of the edge and of each other.
fn is_well_spread(level: Level, ground: Lawn, starts: [Start]) -> Bool {
  claim if result { are_apart(starts) }

  places = starts.map(start => ground.places[start.cell])

  // Small, late rings are the easiest to fit in, so without a limit most of them would be.
  starts.count(start => start.year == level.now - 2) <= level.fungi.ceil_div(4)
    and places.all(place => hex.middle.steps_to(place) < level.radius)
    and places.all(place => places.count(other => place.steps_to(other) < 3) == 1)
}

// The rings break against each other, but each still has an arc, and some of the lawn is left.
fn is_interesting(level: Level, starts: [Start], history: [Soil]) -> Bool {
  history.count(soil => soil is :barren(_)) >= level.fungi - 1
    and history.count(soil => soil is :untouched) * 6 >= history.size
    and starts.all(start => {
      history.count(soil => soil.fruiting_in(level.now) == start.cell) >= shortest_arc
    })
}
