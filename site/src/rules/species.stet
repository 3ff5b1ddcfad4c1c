// The names and colors that tell one ring from another.
import ./lawn { Cell }

// The hues are OKLCH's, in which they all look equally bright.
pub table Species | title: Str    | hue: Int {
  chanterelle     | "Chanterelle" | 82
  blewit          | "Blewit"      | 305
  verdigris       | "Verdigris"   | 195
  waxcap          | "Waxcap"      | 355
  milkcap         | "Milkcap"     | 255
  honey           | "Honey"       | 45
}

// A ring keeps its species, and a new one takes the first that's least used. So a ring whose start
// is moved takes over its own color.
pub fn share_out(starts: [Cell], before: Map<Cell, Species>) -> Map<Cell, Species> {
  var shared = before.filter((cell, _) => starts.has(cell))
  for cell in starts {
    if shared.has(cell) { continue }
    rarest = Species.all.min_by(kind => shared.count((_, taken) => taken == kind))
    shared[cell] = rarest else panic("there are species")
  }

  shared
}

test "rings keep their species as others come, go and move" {
  first = share_out([5, 9], Map())
  expect (first.get(5), first.get(9)) == (some(:chanterelle), some(:blewit))
  second = share_out([2, 9, 30], first)
  expect [2, 9, 30].map(cell => second.get(Size(cell))) == [:chanterelle, :blewit, :verdigris]
}
