// Ways for the page's tests to play, and to read the lawn back.
//
// Courtyard 1 grew like this, from a start at (0, 0). A # is a stone.
//
//         . . . . .
//        . 4 4 4 4 .
//       . 4 3 3 3 4 .
//      . 4 3 2 2 3 4 .
//     . 4 3 2 1 # 4 . .
//      . # 3 2 2 # . .
//       # 4 3 3 # . .
//        . 4 4 # . .
//         . . . . .
import test_tabs { BrowserTab, TestColor, css, open_blank_tab, wait }
import ./art/layout { Point }
import ./rules/helpers { addressed }
import ./rules/hex { Hex }

// Painting is slow without a GPU, so the tab has few frames.
pub fn open(address: Str = "/") -> BrowserTab {
  tab = open_blank_tab()
  tab.set_frame_rate(2)
  tab.visit(address)
  wait(50ms)
  tab
}

pub fn reload(tab: BrowserTab) {
  tab.reload()
  wait(50ms)
}

pub fn lawn() -> Text { css("#lawn") }

// Where a cell of a lawn of radius 4 is on the screen, moved by some hundredths of its radius.
pub fn spot(tab: BrowserTab, q: Int, r: Int, right: F64 = 0.0, down: F64 = 0.0) -> Point {
  zoom = tab.bounding_box(lawn()).width / layout.width
  Point { x, y } = layout.position(Hex { q, r }, 4)
  Point { x: (x + right * layout.scale(4)) * zoom, y: (y + down * layout.scale(4)) * zoom }
}

pub fn point_at(tab: BrowserTab, q: Int, r: Int) {
  Point { x, y } = spot(tab, q, r)
  tab.point_at(lawn(), x, y)
}

pub fn pick(tab: BrowserTab, q: Int, r: Int) {
  point_at(tab, q, r)
  tab.pointer_down()
  tab.pointer_up()
}

pub fn write(tab: BrowserTab, q: Int, r: Int, year: Int) {
  pick(tab, q, r)
  tab.click("Write year {year}")
}

// Picks a cell by the address that the page gives it, and presses some keys there.
pub fn press_at(tab: BrowserTab, row: Int, cell: Int, keys: Str = "") {
  Hex { q, r } = addressed(row, cell)
  pick(tab, q, r)
  for key in keys.words() { tab.press(key) }
}

// What the description of the picked cell says of its notes.
pub fn notes_listed(tab: BrowserTab) -> Text {
  said = tab.texts(css("#about-cell"))[0]
  start = said.bytes.find_bytes("Pencilled") else said.bytes.find_bytes("Noted") else said.size
  said[start..]
}

pub fn color(tab: BrowserTab, q: Int, r: Int, right: F64, down: F64) -> TestColor {
  Point { x, y } = spot(tab, q, r, right: right, down: down)
  tab.color_at(lawn(), x, y)
}

// The marks that are painted on a cell of a lawn of radius 4, by the names in the legend.
pub fn marks_at(tab: BrowserTab, row: Int, cell: Int) -> List<Text> {
  wait(1s)
  Hex { q, r } = addressed(row, cell)
  slate = TestColor { r: 20, g: 40, b: 58, a: 255 }
  var found = List<Text>()
  if color(tab, q, r, 0.0, 24.0) == slate { found.push("Pencilled") }
  if color(tab, q, r, -55.0, 73.0) == slate { found.push("Noted barren") }
  if color(tab, q, r, -65.0, -37.0) == (TestColor { r: 255, g: 176, b: 32, a: 255 }) {
    found.push("Clash")
  }

  found
}

// Whether a label or spent soil is painted on a cell of a lawn of radius 4, in the present year.
pub fn soil_at(tab: BrowserTab, row: Int, cell: Int) -> Text {
  wait(1s)
  Hex { q, r } = addressed(row, cell)
  (wood, earth) =
    (TestColor { r: 240, g: 217, b: 164, a: 255 }, TestColor { r: 125, g: 92, b: 52, a: 255 })
  if color(tab, q, r, -32.0, -20.0) == wood { return "label" }
  if color(tab, q, r, 38.0, 18.0) == earth { "spent" } else { "neither" }
}

// The ground along one row, once it has settled: . for grass or stone, x for barren, and a or b
// for the first or second ring's color.
pub fn ground_in_row(tab: BrowserTab, r: Int) -> Text {
  wait(1s)
  hex.within(4)
    .filter(place => place.r == r)
    .map(place => {
      TestColor { r: red, b: blue, a: opacity, .. } = color(tab, place.q, r, -58.0, 40.0)
      if opacity < 250 {
        "."
      } else if red > blue + 15 {
        "a"
      } else if blue > red + 5 {
        "b"
      } else {
        "x"
      }
    })
    .join("")
}
