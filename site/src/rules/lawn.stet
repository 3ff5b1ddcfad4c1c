// The ground that the fungi grow in.
import ./hex { Hex }

// A position in a lawn's list of cells. A paving stone isn't a cell, so nothing can enter one.
pub type Cell = Size

pub type Lawn {
  pub readonly radius: Int,
  pub readonly stones: List<Hex>,
  // Where each cell is.
  pub readonly places: List<Hex>,
  // The cells that touch each cell.
  pub readonly neighbors: List<List<Cell>>,
}
  claim @neighbors.size == @places.size
  claim every cell in 0..@places.size {
    every other in @neighbors[cell] { other < @places.size }
  }

pub fn Lawn.new(radius: Int, stones: [Hex] = []) -> Lawn {
  // No cell is paved, and two cells are neighbors just when they touch.
  claim every place in result.places { not stones.has(place) }
  claim every cell, place in result.places {
    every other, there in result.places {
      result.neighbors[cell].has(other) == (place.steps_to(there) == 1)
    }
  }

  places = hex.within(radius).filter(place => not stones.has(place))
  Lawn { radius, stones, places, neighbors: places.map(place => cells_beside(place, places)) }
}

fn cells_beside(place: Hex, places: [Hex]) -> List<Cell> {
  claim every cell in result { cell < places.size and place.steps_to(places[cell]) == 1 }
  claim every cell, there in places {
    if place.steps_to(there) == 1 { result.has(cell) }
  }

  var cells = List<Cell>()
  for cell, there in places {
    if place.steps_to(there) == 1 { cells.push(cell) }
  }

  cells
}

pub fn Lawn.size(self) -> Size { @places.size }

// None for a stone, or for a place beyond the edge.
pub fn Lawn.cell_at(self, place: Hex) -> Cell? { @places.find(place) }
