// Draws the ground: the slab of soil, its grass and the paving stones.
import browser
import random { Rng }
import ./layout
import ./pen { Pen, dot, hexagon, in_hexagon, oval, shifted, stroke, trace_hexagon, trace_line }
import ../rules/hex { Hex }
import ../rules/lawn { Lawn }

pub fn paint(pen: Pen, lawn: Lawn) {
  // The seed is fixed, so that the blades of grass stay where they are.
  var rng = random.new(1)
  places = hex.within(lawn.radius)

  // The layers are drawn from the bottom up, each as the lawn's outline moved down a little.
  for (depth, color) in [
    (40.0, "#120d09"), (28.0, "#2b1d13"), (14.0, "#42301d"), (0.0, "#24421f"),
  ] {
    shifted(
      pen,
      0.0,
      depth * 0.75,
      1.0,
      () => for place in places {
        in_hexagon(pen, place, lawn.radius, () => hexagon(pen, 110.0, 26.0, color))
      },
    )
  }

  for place in lawn.places {
    in_hexagon(pen, place, lawn.radius, () => grass(pen, place, lawn.radius, edit rng))
  }

  for place in lawn.stones {
    in_hexagon(pen, place, lawn.radius, () => stone(pen, edit rng))
  }
}

// The lawn is mown in stripes, and the moon lights it from the top left.
fn grass(pen: Pen, place: Hex, radius: Int, edit rng: Rng) {
  layout.Point { x, y } = layout.offset(place)
  stripe = if place.q.floor_mod(2) == 0 { 1.2 } else { -1.2 }
  light = 31.0 + stripe - (x + y) / (F64(radius) * 70.0) + rng.float()
  hue = 106.0 + 6.0 * rng.float()
  hexagon(pen, 97.0, 14.0, "hsl({hue} 33% {light}%)")
  for _ in 0..16 {
    (left, top) = (spread(62.0, edit rng), spread(58.0, edit rng) + 8.0)
    trace_line(pen, [(left, top), (left + spread(6.0, edit rng), top - 9.0 - 8.0 * rng.float())])
    stroke(pen, 3.0, "hsl({hue - 8.0} 36% {light + spread(5.0, edit rng) + 2.0}%)")
  }
}

pub fn stone(pen: Pen, edit rng: Rng) {
  light = 58.0 + spread(4.0, edit rng)
  shifted(pen, 0.0, 7.0, 1.0, () => hexagon(pen, 93.0, 26.0, "hsl(215 10% 29%)"))
  shifted(pen, 0.0, -5.0, 1.0, () => {
    hexagon(pen, 92.0, 26.0, "hsl(212 9% {light}%)")
    trace_hexagon(pen, 86.0, 22.0)
    stroke(pen, 4.0, "hsl(212 12% {light + 7.0}%)")
  })

  for _ in 0..14 {
    shade = "hsl(212 9% {light + spread(11.0, edit rng)}%)"
    dot(pen, spread(56.0, edit rng), spread(50.0, edit rng) - 5.0, 2.0 + 3.0 * rng.float(), shade)
  }

  // Every stone has a patch of moss.
  (x, y) = (spread(40.0, edit rng), 36.0 + spread(8.0, edit rng))
  for _ in 0..5 {
    oval(
      pen,
      x + spread(16.0, edit rng),
      y + spread(8.0, edit rng),
      10.0,
      7.0,
      "rgb(112 140 84 / 0.45)",
    )
  }
}

fn spread(most: F64, edit rng: Rng) -> F64 { (2.0 * rng.float() - 1.0) * most }
