// Draws all that lies on top of the turf.
import ./pen { Pen, in_hexagon }
import ./sprites
import ../rules/puzzle { Puzzle }

pub fn paint(pen: Pen, puzzle: Puzzle) {
  for cell, place in puzzle.lawn.places {
    clue = puzzle.clues[cell] else continue
    in_hexagon(pen, place, puzzle.lawn.radius, () => sprites.clue(pen, clue))
  }
}
