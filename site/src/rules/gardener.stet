// Lays out a lawn at random, and sows it so that its history makes a good puzzle.
import random { Rng }
import ./growth { Soil, Spores, Start, Year }
import ./hex { Hex }
import ./lawn { Lawn }
import ./level { Level }

// An arc of fewer mushrooms than this doesn't look like part of a ring.
const shortest_arc = 4

pub fn sown_lawn(level: Level, edit rng: Rng) -> (Lawn, Spores) {
  loop {
    ground = Lawn(level.radius, stones: paving(level, edit rng))
    if ground.steps_from(0).has(ground.size()) { continue }
    for _ in 0..40 {
      spores = scatter(level, ground, edit rng)
      if is_interesting(level, ground, growth.grow(ground, spores, level.now)) {
        return (ground, spores)
      }
    }
  }
}

// Short, straight rows of stones.
fn paving(level: Level, edit rng: Rng) -> List<Hex> {
  places = hex.within(level.radius - 1)
  var stones = Set<Hex>()
  for first in rng.sample(places, Size(level.walls)) {
    step = hex.directions[rng.below(6)]
    for along in 0..rng.between(1, 3) {
      place = Hex { q: first.q + along * step.q, r: first.r + along * step.r }
      if hex.middle.steps_to(place) <= level.radius { stones.add(place) }
    }
  }

  stones.keys()
}

// The first spore lands in year 1, and every one has at least two years to spread.
fn scatter(level: Level, ground: Lawn, edit rng: Rng) -> Spores {
  var spores = growth.no_spores(ground)
  for nth in 0..level.fungi {
    spores[rng.below(ground.size())] =
      Year(if nth == 0 { 1 } else { rng.between(1, level.now - 2) })
  }

  spores
}

fn is_interesting(level: Level, ground: Lawn, history: [Soil]) -> Bool {
  starts = growth.starts(history)
  has_room = history.count(soil => soil is :untouched) * 6 >= history.size
  has_a_meeting = level.fungi == 1 or history.any(soil => soil is :barren(_))
  starts.size == level.fungi
    and has_room
    and has_a_meeting
    and starts.all(start => is_a_good_start(start, starts, level, ground, history))
}

// It's clear of the edge and of the other starts, and its ring is still alive.
fn is_a_good_start(
  start: Start,
  all: [Start],
  level: Level,
  ground: Lawn,
  history: [Soil],
) -> Bool {
  place = ground.places[start.cell]
  hex.middle.steps_to(place) < level.radius
    and all.all(other => other == start or place.steps_to(ground.places[other.cell]) >= 3)
    and history.count(soil => soil.fruiting_in(level.now) == start.cell) >= shortest_arc
}
