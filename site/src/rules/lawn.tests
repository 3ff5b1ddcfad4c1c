test "a cell has six neighbors, or fewer at the edge" {
  lawn = Lawn(2)
  expect lawn.neighbors.map(cells => cells.size)
    == [3, 4, 3, 4, 6, 6, 4, 3, 6, 6, 6, 3, 4, 6, 6, 4, 3, 4, 3]
}

test "a stone is nobody's neighbor" {
  lawn = Lawn(1, stones: [hex.middle])
  expect lawn.cell_at(hex.middle) is none
  expect lawn.neighbors == [[1, 2], [0, 3], [0, 4], [1, 5], [2, 5], [3, 4]]
}

test "a walk goes around a stone" {
  expect Lawn(1, stones: [hex.middle]).steps_from(2) == [1, 2, 0, 3, 1, 2]
}
