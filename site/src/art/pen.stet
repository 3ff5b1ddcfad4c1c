// The few shapes that every drawing is made of.
import browser
import math { pi, tau }
import ./layout
import ../rules/hex { Hex }

pub type Pen = CanvasRenderingContext2D

// Paints now, and again each time that the browser resets its graphics, which wipes every canvas.
pub fn keep_painted(canvas: HTMLCanvasElement, paint: fn()) {
  loop {
    paint()
    _ = await canvas.next_contextrestored()
  }
}

// Wipes the canvas, and gives a pen whose coordinates are those of a picture that's this wide.
pub fn clean_pen(canvas: HTMLCanvasElement, width: F64) -> Pen {
  pen = canvas.get_context("2d") else panic("a canvas has a 2D context")
  pen.reset()
  zoom = F64(canvas.width) / width
  pen.scale(zoom, zoom)
  pen.line_cap = :round
  pen.line_join = :round
  pen.text_align = :center
  pen.text_baseline = :middle
  pen
}

// Draws with the origin moved and the size changed, and then puts the pen back as it was.
pub fn shifted(pen: Pen, x: F64, y: F64, size: F64, draw: fn()) {
  pen.save()
  pen.translate(x, y)
  pen.scale(size, size)
  draw()
  pen.restore()
}

pub fn faded(pen: Pen, opacity: F64, draw: fn()) {
  if opacity <= 0.0 { return }
  pen.save()
  pen.global_alpha = pen.global_alpha * opacity
  draw()
  pen.restore()
}

// Draws with the origin in the middle of a hexagon, whose radius is then `layout.unit`.
pub fn in_hexagon(pen: Pen, place: Hex, lawn_radius: Int, draw: fn()) {
  middle = layout.position(place, lawn_radius)
  shifted(pen, middle.x, middle.y, layout.scale(lawn_radius), draw)
}

// Begins a path round a hexagon with rounded corners.
pub fn trace_hexagon(pen: Pen, radius: F64, rounding: F64) {
  pen.begin_path()
  pen.move_to(radius * (pi / 6.0).cos(), 0)
  for corner in 0..6 {
    angle = pi / 6.0 + F64(corner) * tau / 6.0
    next = angle + tau / 6.0
    pen.arc_to(
      radius * angle.cos(),
      radius * angle.sin(),
      radius * next.cos(),
      radius * next.sin(),
      rounding,
    )
  }

  pen.close_path()
}

pub fn hexagon(pen: Pen, radius: F64, rounding: F64, color: Str) {
  trace_hexagon(pen, radius, rounding)
  fill(pen, color)
}

pub fn oval(pen: Pen, x: F64, y: F64, across: F64, down: F64, color: Str) {
  pen.begin_path()
  pen.ellipse(x, y, across, down, 0, 0, tau)
  fill(pen, color)
}

pub fn dot(pen: Pen, x: F64, y: F64, radius: F64, color: Str) {
  oval(pen, x, y, radius, radius, color)
}

// Begins a path of straight lines through these points.
pub fn trace_line(pen: Pen, points: [(F64, F64)]) {
  pen.begin_path()
  for (x, y) in points { pen.line_to(x, y) }
}

pub fn fill(pen: Pen, color: Str) {
  pen.fill_style = color
  pen.fill()
}

pub fn stroke(pen: Pen, width: F64, color: Str) {
  pen.line_width = width
  pen.stroke_style = color
  pen.stroke()
}

pub fn numeral(pen: Pen, number: Int, x: F64, y: F64, size: Int, color: Str) {
  pen.font = "700 {size}px system-ui, sans-serif"
  pen.fill_style = color
  pen.fill_text("{number}", x, y + F64(size) * 0.05)
}
