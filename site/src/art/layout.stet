// Where each hexagon is in the picture, which is the same size whatever the size of the lawn.
import ../rules/hex { Hex }

pub const width = 1000.0
pub const height = 920.0

// A hexagon's radius in the units that the drawings use. They're scaled from that to fit.
pub const unit = 100.0

const root_three = 1.7320508075688772
const margin = 16.0

pub data Point { x: F64, y: F64 }

// The lawn sits a little high, to leave room for the soil under it.
const center = Point { x: width / 2.0, y: height / 2.0 - 14.0 }

// What to multiply a drawing by, so that a lawn of this radius fills the picture.
pub fn scale(radius: Int) -> F64 {
  (width - 2.0 * margin) / (F64(2 * radius + 1) * root_three * unit)
}

// How far a place is from the middle of the lawn, in the drawings' units.
pub fn offset(place: Hex) -> Point {
  Point { x: unit * root_three * (F64(place.q) + F64(place.r) / 2.0), y: unit * 1.5 * F64(place.r) }
}

pub fn position(place: Hex, radius: Int) -> Point {
  Point { x, y } = offset(place)
  Point { x: center.x + x * scale(radius), y: center.y + y * scale(radius) }
}

// The middle of the left side of a row's first hexagon.
pub fn row_start(r: Int, radius: Int) -> Point {
  Point { x, y } = position(Hex { q: -radius - min(r, 0), r }, radius)
  Point { x: x - unit * root_three / 2.0 * scale(radius), y }
}

// The hexagon that a point of the picture is in. It's none beyond the lawn's edge.
pub fn place_at(point: Point, radius: Int) -> Hex? {
  nearest = try hex.within(radius + 1).min_by(place => {
    there = position(place, radius)
    (there.x - point.x).hypot(there.y - point.y)
  })

  if hex.middle.steps_to(nearest) <= radius { nearest } else { none }
}

test "a point near the middle of a hexagon is in that hexagon" {
  radius = each(4, 7)
  for place in hex.within(radius) {
    Point { x, y } = position(place, radius)
    expect 0.0 < x < width and 0.0 < y < height
    expect place_at(Point { x: x + 20.0, y: y - 20.0 }, radius) == place
  }
}

expect place_at(Point { x: 5.0, y: 5.0 }, 4) is none
