// Places on a grid of hexagons that stand on their points.

// Axial coordinates, in which `q` counts to the east and `r` to the southeast.
pub data Hex { q: Int, r: Int }

pub const middle = Hex { q: 0, r: 0 }

// One step in each direction, clockwise from the east.
pub const directions: List<Hex> = [
  Hex { q: 1, r: 0 },
  Hex { q: 0, r: 1 },
  Hex { q: -1, r: 1 },
  Hex { q: -1, r: 0 },
  Hex { q: 0, r: -1 },
  Hex { q: 1, r: -1 },
]

// How many steps apart two places are, if nothing is in the way.
pub fn Hex.steps_to(self, other: Hex) -> Int {
  (across, down) = (other.q - @q, other.r - @r)
  max(max(across.abs(), down.abs()), (across + down).abs())
}

pub type Heading = left | right | up | down

// The next place in this direction, if there's one within `radius` of the middle. No hexagon is
// straight above another, so going up or down zigzags.
pub fn Hex.next(self, heading: Heading, radius: Int) -> Hex? {
  lean = @r.floor_mod(2)
  choices: List<Hex> = match heading {
    :left => [Hex { q: @q - 1, r: @r }]
    :right => [Hex { q: @q + 1, r: @r }]
    :up => [Hex { q: @q + lean, r: @r - 1 }, Hex { q: @q + 1 - lean, r: @r - 1 }]
    :down => [Hex { q: @q - 1 + lean, r: @r + 1 }, Hex { q: @q - lean, r: @r + 1 }]
  }

  choices.first_where(place => middle.steps_to(place) <= radius)
}

// Every place within `radius` steps of the middle, in reading order.
pub fn within(radius: Int) -> List<Hex> {
  var places = List<Hex>()
  for r in -radius..=radius {
    for q in max(-radius, -radius - r)..=min(radius, radius - r) { places.push(Hex { q, r }) }
  }

  places
}

expect [0, 1, 2, 6].map(radius => within(radius).size) == [1, 7, 19, 127]
expect within(4).all(place => middle.steps_to(place) <= 4)
expect Hex { q: -1, r: -1 }.steps_to(Hex { q: 1, r: 1 }) == 4
expect Hex { q: 1, r: -1 }.steps_to(Hex { q: -1, r: 1 }) == 2

test "down undoes up, and neither leaves the lawn" {
  for place in within(2) { expect place.next(:up, 3)?.next(:down, 3) == place }
  expect Hex { q: -3, r: 0 }.next(:up, 3) == Hex { q: -2, r: -1 }
  expect Hex { q: 1, r: -3 }.next(:up, 3) is none
}
