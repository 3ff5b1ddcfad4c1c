// Ways for the page's tests to play, and to read the lawn back.
//
// Every test names a cell as the page does, so (4, 2) is row 4, cell 2. Both count from 1, and a
// row's cells include its stones.
//
// Courtyard 1 grew like this, from a start at (5, 5). A # is a stone.
//
//         . . . . .
//        . 4 4 4 4 .
//       . 4 3 3 3 4 .
//      . 4 3 2 2 3 4 .
//     . 4 3 2 1 # 4 . .
//      . # 3 2 2 # . .
//       # 4 3 3 # . .
//        . 4 4 # . .
//         . . . . .
import test_tabs { BrowserTab, TestColor, css, open_blank_tab, wait }
import ./art/layout { Point }
import ./rules/helpers { addressed }

// Painting is slow without a GPU, so the tab has few frames.
pub fn open(address: Str = "/") -> BrowserTab {
  tab = open_blank_tab()
  tab.set_frame_rate(2)
  tab.visit(address)
  wait(50ms)
  tab
}

pub fn reload(tab: BrowserTab) {
  tab.reload()
  wait(50ms)
}

pub fn lawn() -> Text { css("#lawn") }

fn lawn_radius(tab: BrowserTab) -> Int { tab.count(css(".row-number")) / 2 }

// Where a cell is on the canvas, moved by some hundredths of its radius.
pub fn spot(tab: BrowserTab, row: Int, cell: Int, right: F64 = 0.0, down: F64 = 0.0) -> Point {
  radius = lawn_radius(tab)
  (zoom, scale) = (tab.bounding_box(lawn()).width / layout.width, layout.scale(radius))
  Point { x, y } = layout.position(addressed(row, cell, radius), radius)
  Point { x: (x + right * scale) * zoom, y: (y + down * scale) * zoom }
}

pub fn point_at(tab: BrowserTab, row: Int, cell: Int) {
  Point { x, y } = spot(tab, row, cell)
  tab.point_at(lawn(), x, y)
}

pub fn pick(tab: BrowserTab, row: Int, cell: Int) {
  point_at(tab, row, cell)
  tab.pointer_down()
  tab.pointer_up()
}

// Picks a cell, and clicks a year's button.
pub fn write(tab: BrowserTab, row: Int, cell: Int, year: Int) {
  pick(tab, row, cell)
  tab.click("Write year {year}")
}

// Picks a cell, and presses some keys, such as "n 2 3".
pub fn press_at(tab: BrowserTab, row: Int, cell: Int, keys: Str) {
  pick(tab, row, cell)
  for key in keys.words() { tab.press(key) }
}

// What the description of the picked cell says of its notes.
pub fn notes_listed(tab: BrowserTab) -> Text {
  said = tab.texts(css("#about-cell"))[0]
  start = said.bytes.find_bytes("Pencilled") else said.bytes.find_bytes("Noted") else said.size
  said[start..]
}

pub fn color(tab: BrowserTab, row: Int, cell: Int, right: F64, down: F64) -> TestColor {
  Point { x, y } = spot(tab, row, cell, right: right, down: down)
  tab.color_at(lawn(), x, y)
}

// For each thing that's painted on a cell, a point that it covers and its color there. The point is
// from the cell's middle, in hundredths of its radius.
pub table Paint | right: F64 | down: F64 | rgb: (Int, Int, Int) {
  mushrooms     | -16.0      | -18.0     | (229, 67, 47)
  daisies       | 6.0        | -32.0     | (245, 197, 49)
  label         | -32.0      | -20.0     | (240, 217, 164)
  spent         | 38.0       | 18.0      | (125, 92, 52)
  tick          | 46.0       | -60.0     | (200, 247, 168)
  cross         | 52.0       | -65.0     | (217, 41, 27)
  not_yet       | 52.0       | -63.0     | (220, 214, 247)
  pencilled     | 0.0        | 24.0      | (20, 40, 58)
  noted_barren  | -55.0      | 73.0      | (20, 40, 58)
  clash         | -65.0      | -37.0     | (255, 176, 32)
}

pub fn is_painted(tab: BrowserTab, row: Int, cell: Int, paint: Paint) -> Bool {
  (r, g, b) = paint.rgb
  color(tab, row, cell, paint.right, paint.down) == TestColor { r, g, b, a: 255 }
}

// Whether there's nothing but turf where this would be painted.
pub fn is_clear_of(tab: BrowserTab, row: Int, cell: Int, paint: Paint) -> Bool {
  color(tab, row, cell, paint.right, paint.down).a == 0
}

// The notes and the clash that are painted on a cell, once it has settled.
pub fn marks_at(tab: BrowserTab, row: Int, cell: Int) -> List<Paint> {
  wait(1s)
  [Paint.pencilled, :noted_barren, :clash].filter(paint => is_painted(tab, row, cell, paint))
}

// Whether a label or spent soil is painted on a cell, in the present year.
pub fn soil_at(tab: BrowserTab, row: Int, cell: Int) -> Paint? {
  wait(1s)
  [Paint.label, :spent].first_where(paint => is_painted(tab, row, cell, paint))
}

// The ground along one row, once it has settled: . for grass or stone, x for barren, and a or b
// for the first or second ring's color.
pub fn ground_in_row(tab: BrowserTab, row: Int) -> Text {
  wait(1s)
  radius = lawn_radius(tab)
  cell_count = 2 * radius + 1 - (row - radius - 1).abs()
  List
    .filled_by(Size(cell_count), at => {
      TestColor { r: red, b: blue, a: opacity, .. } = color(tab, row, at + 1, -58.0, 40.0)
      if opacity < 250 {
        "."
      } else if red > blue + 15 {
        "a"
      } else if blue > red + 5 {
        "b"
      } else {
        "x"
      }
    })
    .join("")
}
