// Places on a grid of hexagons that stand on their points.

// Axial coordinates, in which `q` counts to the east and `r` to the southeast.
pub data Hex { q: Int, r: Int }

pub const middle = Hex { q: 0, r: 0 }

// One step in each direction, clockwise from the east.
pub const directions: List<Hex> = [
  Hex { q: 1, r: 0 },
  Hex { q: 0, r: 1 },
  Hex { q: -1, r: 1 },
  Hex { q: -1, r: 0 },
  Hex { q: 0, r: -1 },
  Hex { q: 1, r: -1 },
]

// How many steps apart two places are, if nothing is in the way.
pub fn Hex.steps_to(self, other: Hex) -> Int {
  // Two places touch just when a step in one of the six directions leads from one to the other.
  claim (result == 1)
    == any step in directions { other.q == @q + step.q and other.r == @r + step.r }

  (across, down) = (other.q - @q, other.r - @r)
  max(max(across.abs(), down.abs()), (across + down).abs())
}

pub type Heading = left | right | up | down

// The next place in this direction, if there's one within `radius` of the middle. No hexagon is
// straight above another, so going up or down zigzags.
pub fn Hex.next(self, heading: Heading, radius: Int) -> Hex? {
  lean = @r.floor_mod(2)
  choices: List<Hex> = match heading {
    :left => [Hex { q: @q - 1, r: @r }]
    :right => [Hex { q: @q + 1, r: @r }]
    :up => [Hex { q: @q + lean, r: @r - 1 }, Hex { q: @q + 1 - lean, r: @r - 1 }]
    :down => [Hex { q: @q - 1 + lean, r: @r + 1 }, Hex { q: @q - lean, r: @r + 1 }]
  }

  choices.first_where(place => middle.steps_to(place) <= radius)
}

// The place is in the large hexagon whose corners are `radius` steps from the middle.
pub spec fn Hex.is_within(self, radius: Int) -> Bool {
  -radius <= @q <= radius and -radius <= @r <= radius and -radius <= @q + @r <= radius
}

// Each place comes after the ones above it and to its left, so none is there twice.
pub spec fn is_in_reading_order(places: [Hex]) -> Bool {
  every later, place in places {
    every earlier in 0..later {
      places[earlier].r < place.r or (places[earlier].r == place.r and places[earlier].q < place.q)
    }
  }
}

// Every place within `radius` steps of the middle, in reading order.
pub fn within(radius: Int) -> List<Hex> {
  claim every place: Hex { result.has(place) == place.is_within(radius) }
  claim is_in_reading_order(result)

  var places = List<Hex>()
  for r in -radius..=radius {
    for q in max(-radius, -radius - r)..=min(radius, radius - r) {
      invariant every place: Hex {
        places.has(place)
          == (place.is_within(radius) and (place.r < r or (place.r == r and place.q < q)))
      }

      places.push(Hex { q, r })
    }
  }

  places
}

expect [0, 1, 2, 6].map(radius => within(radius).size) == [1, 7, 19, 127]
expect within(4).all(place => middle.steps_to(place) <= 4)
expect Hex { q: -1, r: -1 }.steps_to(Hex { q: 1, r: 1 }) == 4
expect Hex { q: 1, r: -1 }.steps_to(Hex { q: -1, r: 1 }) == 2

test "left and right go along a row, and stop at its ends" {
  expect middle.next(:left, 1) == Hex { q: -1, r: 0 }
    and middle.next(:right, 1) == Hex { q: 1, r: 0 }
  expect Hex { q: -1, r: 0 }.next(:left, 1) is none and Hex { q: 1, r: 0 }.next(:right, 1) is none
}

test "down undoes up, and neither leaves the lawn" {
  for place in within(2) { expect place.next(:up, 3)?.next(:down, 3) == place }
  expect Hex { q: -3, r: 0 }.next(:up, 3) == Hex { q: -2, r: -1 }
  expect Hex { q: 1, r: -3 }.next(:up, 3) is none
}
