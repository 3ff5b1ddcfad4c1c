// Draws what the player's years and notes add to a cell. Each is drawn round the origin, to fit a
// hexagon.
import browser
import math { tau }
import ./layout
import ./pen { Pen, dot, fill, hexagon, numeral, shifted, stroke, trace_hexagon, trace_line }
import ./scene { Patch }
import ../rules/hex { Hex }
import ../rules/species { Species }

const alarm = "#ff5a4d"
const paper = "#fffaf0"
const ink = "#1d2420"
const pencil = "#a9dcff"
const slate = "#14283a"

pub fn cap_color(species: Species) -> Text { "oklch(0.8 0.15 {species.hue})" }

// A ring is darkest where it's oldest, so that its years show as bands.
pub fn ground(pen: Pen, patch: Patch) {
  species = patch.species else return cracked_earth(pen)
  (richness, light) = (0.045 + 0.055 * patch.newness, 0.33 + 0.23 * patch.newness)
  hexagon(pen, 98.0, 14.0, "oklch({light} {richness} {species.hue})")
}

pub fn cracked_earth(pen: Pen) {
  hexagon(pen, 98.0, 14.0, "#353230")
  for _ in 0..3 {
    trace_line(pen, [(20.0, -38.0), (34.0, -46.0), (36.0, -62.0)])
    pen.move_to(34, -46)
    pen.line_to(56, -38)
    pen.line_to(70, -44)
    stroke(pen, 4.5, "#161413")
    pen.rotate(tau / 3.0)
  }
}

// A thread of fungus from a neighbor's middle, which has come this share of the way.
pub fn thread(pen: Pen, source: Hex, reach: F64) {
  layout.Point { x, y } = layout.offset(source)
  left = 1.0 - reach
  sway = 0.22 * reach
  pen.begin_path()
  pen.move_to(x, y)
  pen.bezier_curve_to(
    x * (1.0 - reach / 3.0) + y * sway,
    y * (1.0 - reach / 3.0) - x * sway,
    x * (left + reach / 3.0) - y * sway,
    y * (left + reach / 3.0) + x * sway,
    x * left,
    y * left,
  )
  stroke(pen, 4.0, "rgb(255 246 224 / 0.2)")
}

// A year that follows from the others.
pub fn grown_year(pen: Pen, year: Int, is_barren: Bool) {
  numeral(pen, year, 0.0, 0.0, 66, if is_barren { "#a8a19a" } else { "rgb(255 250 240 / 0.8)" })
}

// A year that the player wrote, on a counter.
pub fn written_year(pen: Pen, year: Int, is_overrun: Bool) {
  dot(pen, 0.0, 6.0, 48.0, "rgb(0 0 0 / 0.35)")
  dot(pen, 0.0, 0.0, 47.0, if is_overrun { "#ffd9d3" } else { paper })
  numeral(pen, year, 0.0, 0.0, 66, ink)
  if is_overrun {
    trace_line(pen, [(-32.0, 32.0), (32.0, -32.0)])
    stroke(pen, 9.0, "#d9291b")
  }
}

// What a cell may be, in a row on a slate. The more letters there are, the smaller they get.
pub fn pencilled(pen: Pen, letters: [Text]) {
  step = min(48.0, 150.0 / F64(letters.size))
  width = step * F64(letters.size)
  pen.begin_path()
  pen.round_rect(-width / 2.0 - 8.0, -26, width + 16.0, 54, 12)
  fill(pen, slate)
  for at, letter in letters {
    pencil_letter(pen, letter, step * (F64(at) + 0.5) - width / 2.0, min(50.0, step * 1.55))
  }
}

pub fn barren_note(pen: Pen) {
  shifted(pen, -55.0, 52.0, 1.0, () => {
    hexagon(pen, 30.0, 5.0, slate)
    stroke(pen, 4.0, pencil)
    pencil_letter(pen, "B", 0.0, 40.0)
  })
}

fn pencil_letter(pen: Pen, letter: Str, x: F64, size: F64) {
  pen.font = "italic 500 {size}px system-ui, sans-serif"
  pen.fill_style = pencil
  pen.fill_text(letter, x - size * 0.04, size * 0.07)
}

// The rays round a start.
pub fn starburst(pen: Pen, species: Species) {
  pen.begin_path()
  for point in 0..24 {
    (angle, radius) = (F64(point) * tau / 24.0, if point % 2 == 0 { 80.0 } else { 58.0 })
    pen.line_to(radius * angle.cos(), radius * angle.sin())
  }

  fill(pen, cap_color(species))
}

pub fn tick(pen: Pen) {
  dot(pen, 52.0, -48.0, 22.0, "#c8f7a8")
  trace_line(pen, [(42.0, -48.0), (49.0, -40.0), (62.0, -56.0)])
  stroke(pen, 7.0, "#17400f")
}

pub fn cross(pen: Pen) {
  trace_hexagon(pen, 91.0, 12.0)
  stroke(pen, 9.0, alarm)
  dot(pen, 52.0, -48.0, 25.0, "#d9291b")
  trace_line(pen, [(43.0, -57.0), (61.0, -39.0)])
  pen.move_to(61, -57)
  pen.line_to(43, -39)
  stroke(pen, 7.0, paper)
}

// Three dots, for a clue that a ring reaches too late, or spent soil where another ring may meet
// it.
pub fn not_yet(pen: Pen) {
  dot(pen, 52.0, -48.0, 25.0, "#dcd6f7")
  for x in [39.0, 52.0, 65.0] { dot(pen, x, -48.0, 5.0, ink) }
}

// A warning triangle, across the cell from where a tick or a cross goes.
pub fn clash(pen: Pen) {
  trace_line(pen, [(-50.0, -80.0), (-20.0, -28.0), (-80.0, -28.0)])
  pen.close_path()
  stroke(pen, 12.0, ink)
  fill(pen, "#ffb020")
  trace_line(pen, [(-50.0, -61.0), (-50.0, -48.0)])
  stroke(pen, 8.0, ink)
  dot(pen, -50.0, -36.0, 4.5, ink)
}

pub fn cursor(pen: Pen) {
  trace_hexagon(pen, 102.0, 16.0)
  stroke(pen, 20.0, "rgb(0 0 0 / 0.4)")
  stroke(pen, 11.0, paper)
}

pub fn hover(pen: Pen) { hexagon(pen, 97.0, 14.0, "rgb(255 250 240 / 0.13)") }
