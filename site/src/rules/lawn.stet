// The ground that the fungi grow in.
import ./hex { Hex }

// A position in a lawn's list of cells. A paving stone isn't a cell, so nothing can enter one.
pub type Cell = Size

pub type Lawn {
  pub readonly radius: Int,
  pub readonly stones: List<Hex>,
  // Where each cell is.
  pub readonly places: List<Hex>,
  // The cells that touch each cell.
  pub readonly neighbors: List<List<Cell>>,
}
  claim @neighbors.size == @places.size
  claim every cell in 0..@places.size {
    every other in @neighbors[cell] { other < @places.size and @neighbors[other].has(cell) }
  }
  // Every unpaved place on the lawn is a cell, and nothing else is.
  claim every place: Hex {
    @places.has(place) == (place.is_within(@radius) and not @stones.has(place))
  }
  // No place is listed twice, and saved years mean the same cells each time.
  claim hex.is_in_reading_order(@places)

pub fn Lawn.new(radius: Int, stones: [Hex] = []) -> Lawn {
  claim result.radius == radius and result.stones == stones

  // Two cells are neighbors just when they touch.
  claim every cell, place in result.places {
    every other, there in result.places {
      result.neighbors[cell].has(other) == (place.steps_to(there) == 1)
    }
  }

  places = hex.within(radius).filter(place => not stones.has(place))
  Lawn { radius, stones, places, neighbors: places.map(place => cells_beside(place, places)) }
}

fn cells_beside(place: Hex, places: [Hex]) -> List<Cell> {
  claim every cell in result { cell < places.size and place.steps_to(places[cell]) == 1 }
  claim every cell, there in places {
    if place.steps_to(there) == 1 { result.has(cell) }
  }

  var cells = List<Cell>()
  for cell, there in places {
    if place.steps_to(there) == 1 { cells.push(cell) }
  }

  cells
}

pub fn Lawn.size(self) -> Size { @places.size }

// None for a stone, or for a place beyond the edge.
pub fn Lawn.cell_at(self, place: Hex) -> Cell? {
  claim (result is none) == (@stones.has(place) or not place.is_within(@radius))
  claim every cell, there in @places { (result == cell) == (there == place) }

  @places.find(place)
}

// How many steps it takes to walk from one cell to each of the others, around the stones. A cell
// that's walled off counts as further than any walk.
pub fn Lawn.steps_from(self, origin: Cell) -> List<Size> {
  require origin < @size()
  claim @are_steps_from(origin, result)

  var steps: List<Size> = List.filled(@size(), @size())
  steps[origin] = 0
  loop {
    var has_changed = false
    for cell in 0..@size() {
      for other in @neighbors[cell] {
        if steps[other] <= steps[cell] + 1 { continue }
        steps[other] = steps[cell] + 1
        has_changed = true
      }
    }

    if not has_changed { return steps }
  }
}

// No walk from the origin is shorter than these say.
pub spec fn Lawn.are_steps_from(self, origin: Cell, steps: [Size]) -> Bool {
  steps.size == @size() and origin < @size() and steps[origin] == 0 and every cell in 0..@size() {
    every other in @neighbors[cell] { steps[other] <= steps[cell] + 1 }
  }
}
