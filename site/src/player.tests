// Ways for the page's tests to play, and to read the lawn back.
//
// Every test names a cell as the page does, so (4, 2) is row 4, cell 2. Both count from 1, and a
// row's cells include its stones.
//
// Courtyard 1 grew like this, from a start at (5, 5). A # is a stone.
//
//         . . . . .
//        . 4 4 4 4 .
//       . 4 3 3 3 4 .
//      . 4 3 2 2 3 4 .
//     . 4 3 2 1 # 4 . .
//      . # 3 2 2 # . .
//       # 4 3 3 # . .
//        . 4 4 # . .
//         . . . . .
import test_tabs { BrowserTab, TestColor, css, open_blank_tab, wait }
import ./art/layout { Point }
import ./rules/helpers { addressed }

// Painting is slow without a GPU, so the tab has few frames.
pub fn open(address: Str = "/") -> BrowserTab {
  tab = open_blank_tab()
  tab.set_frame_rate(2)
  tab.visit(address)
  wait(50ms)
  tab
}

pub fn reload(tab: BrowserTab) {
  tab.reload()
  wait(50ms)
}

pub fn lawn() -> Text { css("#lawn") }

fn lawn_radius(tab: BrowserTab) -> Int { tab.count(css(".row-number")) / 2 }

// Where a cell is on the canvas, moved by some hundredths of its radius.
pub fn spot(tab: BrowserTab, row: Int, cell: Int, right: F64 = 0.0, down: F64 = 0.0) -> Point {
  radius = lawn_radius(tab)
  (zoom, scale) = (tab.bounding_box(lawn()).width / layout.width, layout.scale(radius))
  Point { x, y } = layout.position(addressed(row, cell, radius), radius)
  Point { x: (x + right * scale) * zoom, y: (y + down * scale) * zoom }
}

pub fn point_at(tab: BrowserTab, row: Int, cell: Int) {
  Point { x, y } = spot(tab, row, cell)
  tab.point_at(lawn(), x, y)
}

pub fn pick(tab: BrowserTab, row: Int, cell: Int) {
  point_at(tab, row, cell)
  tab.pointer_down()
  tab.pointer_up()
}

// Picks a cell, and clicks a year's button.
pub fn write(tab: BrowserTab, row: Int, cell: Int, year: Int) {
  pick(tab, row, cell)
  tab.click("Write year {year}")
}

// Picks a cell, and presses some keys, such as "n 2 3".
pub fn press_at(tab: BrowserTab, row: Int, cell: Int, keys: Str) {
  pick(tab, row, cell)
  for key in keys.words() { tab.press(key) }
}

// What the description of the picked cell says of its notes.
pub fn notes_listed(tab: BrowserTab) -> Text {
  said = tab.texts(css("#about-cell"))[0]
  start = said.bytes.find_bytes("Pencilled") else said.bytes.find_bytes("Noted") else said.size
  said[start..]
}

pub fn color(tab: BrowserTab, row: Int, cell: Int, right: F64, down: F64) -> TestColor {
  Point { x, y } = spot(tab, row, cell, right: right, down: down)
  tab.color_at(lawn(), x, y)
}

// The marks that are painted on a cell, by the names in the legend.
pub fn marks_at(tab: BrowserTab, row: Int, cell: Int) -> List<Text> {
  wait(1s)
  slate = TestColor { r: 20, g: 40, b: 58, a: 255 }
  var found = List<Text>()
  if color(tab, row, cell, 0.0, 24.0) == slate { found.push("Pencilled") }
  if color(tab, row, cell, -55.0, 73.0) == slate { found.push("Noted barren") }
  if color(tab, row, cell, -65.0, -37.0) == (TestColor { r: 255, g: 176, b: 32, a: 255 }) {
    found.push("Clash")
  }

  found
}

// Whether a label or spent soil is painted on a cell, in the present year.
pub fn soil_at(tab: BrowserTab, row: Int, cell: Int) -> Text {
  wait(1s)
  (wood, earth) =
    (TestColor { r: 240, g: 217, b: 164, a: 255 }, TestColor { r: 125, g: 92, b: 52, a: 255 })
  if color(tab, row, cell, -32.0, -20.0) == wood { return "label" }
  if color(tab, row, cell, 38.0, 18.0) == earth { "spent" } else { "neither" }
}

// The ground along one row, once it has settled: . for grass or stone, x for barren, and a or b
// for the first or second ring's color.
pub fn ground_in_row(tab: BrowserTab, row: Int) -> Text {
  wait(1s)
  radius = lawn_radius(tab)
  cell_count = 2 * radius + 1 - (row - radius - 1).abs()
  List
    .filled_by(Size(cell_count), at => {
      TestColor { r: red, b: blue, a: opacity, .. } = color(tab, row, at + 1, -58.0, 40.0)
      if opacity < 250 {
        "."
      } else if red > blue + 15 {
        "a"
      } else if blue > red + 5 {
        "b"
      } else {
        "x"
      }
    })
    .join("")
}
