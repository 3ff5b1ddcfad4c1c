// Draws the things that stand on a cell. Each is drawn round the origin, to fit a hexagon.
import browser
import math { tau }
import ./pen { Pen, dot, fill, numeral, oval, shifted, stroke, trace_line }
import ../rules/clues { Clue }

const shadow = "rgb(8 18 10 / 0.35)"
const cream = "#fbf1dc"

pub fn clue(pen: Pen, seen: Clue) {
  match seen {
    :mushrooms => mushrooms(pen, "#e5432f")
    :spent => straw(pen)
    :untouched => daisies(pen)
    :dated(year) => label(pen, year)
  }
}

pub fn mushrooms(pen: Pen, cap: Str) {
  shifted(pen, -36.0, 24.0, 0.55, () => toadstool(pen, cap, -0.22))
  shifted(pen, 38.0, 32.0, 0.45, () => toadstool(pen, cap, 0.26))
  shifted(pen, 2.0, 42.0, 1.0, () => toadstool(pen, cap, 0.04))
}

// Its foot is at the origin.
fn toadstool(pen: Pen, cap: Str, lean: F64) {
  oval(pen, 4.0, 0.0, 34.0, 11.0, shadow)
  pen.rotate(lean)
  pen.begin_path()
  pen.move_to(-9, -50)
  pen.bezier_curve_to(-8, -25, -20, 4, 0, 4)
  pen.bezier_curve_to(20, 4, 8, -25, 9, -50)
  fill(pen, cream)
  oval(pen, 0.0, -46.0, 42.0, 10.0, "#c9b48f")

  pen.begin_path()
  pen.move_to(-46, -50)
  pen.bezier_curve_to(-44, -108, 44, -108, 46, -50)
  pen.quadratic_curve_to(0, -38, -46, -50)
  stroke(pen, 6.0, "rgb(30 10 8 / 0.45)")
  fill(pen, cap)
  for (x, y, radius) in [
    (-24.0, -62.0, 6.5), (-3.0, -79.0, 7.5), (23.0, -65.0, 7.0), (1.0, -56.0, 4.5),
  ] {
    oval(pen, x, y, radius, radius * 0.8, cream)
  }
}

// A tuft of dead grass on bare earth.
fn straw(pen: Pen) {
  oval(pen, 0.0, 24.0, 52.0, 24.0, "#5a4126")
  oval(pen, 0.0, 21.0, 47.0, 20.0, "#7d5c34")
  for blade in -3..=3 {
    (foot, tip) = (F64(blade) * 7.0, F64(blade) * 17.0)
    top = -44.0 + F64(blade * blade) * 4.5 + F64(blade.floor_mod(2)) * 8.0
    pen.begin_path()
    pen.move_to(foot, 24)
    pen.quadratic_curve_to(foot * 1.2, top, tip, top)
    stroke(pen, 11.0, "rgb(50 32 14 / 0.55)")
    stroke(pen, 6.5, if blade % 2 == 0 { "#e8c878" } else { "#c9a253" })
  }
}

fn daisies(pen: Pen) {
  for (x, y, size) in [(-26.0, 18.0, 0.8), (28.0, 22.0, 0.66), (6.0, -24.0, 1.0)] {
    shifted(pen, x, y, size, () => daisy(pen))
  }
}

fn daisy(pen: Pen) {
  dot(pen, 2.0, 5.0, 27.0, shadow)
  for _ in 0..9 {
    pen.rotate(tau / 9.0)
    oval(pen, 17.0, 0.0, 12.0, 6.0, "#f7faf2")
  }

  dot(pen, 0.0, 0.0, 9.0, "#f5c531")
}

// A gardener's wooden label, with the year that the soil was dated to.
fn label(pen: Pen, year: Int) {
  oval(pen, 0.0, 52.0, 34.0, 13.0, "#5a4126")
  trace_line(pen, [(0.0, 10.0), (0.0, 50.0)])
  stroke(pen, 13.0, "#b98d52")
  pen.rotate(-0.07)
  pen.begin_path()
  pen.round_rect(-42, -56, 84, 80, 12)
  stroke(pen, 8.0, "#6d4a22")
  fill(pen, "#f0d9a4")
  numeral(pen, year, 0.0, -16.0, 68, "#43290f")
}
