import ./level { LawnName }

fn courtyard() -> Game { Game(Puzzle(LawnName { level: :courtyard, number: 1 })) }

fn written_at(game: Game, q: Int, r: Int) -> Year? {
  game.theory.written[try game.puzzle.lawn.cell_at(Hex { q, r })]
}

fn write_at(edit game: Game, q: Int, r: Int, year: Year) {
  game.select(Hex { q, r })
  game.write(year)
}

test "a dragged year can't land on a stone, or on another year" {
  var game = courtyard()
  write_at(edit game, 2, -1, 4)
  write_at(edit game, 0, -1, 3)
  game.pick_up()
  for (q, r) in [(1, -1), (1, 0), (2, -1)] { game.drag_to(Hex { q, r }) }
  game.put_down()
  expect [0, 1, 2].map(q => written_at(game, q, -1)) == [none, 3, 4]
}

test "a year that hasn't come can't be written, and nor can any on a solved lawn" {
  var game = courtyard()
  write_at(edit game, 0, 0, 5)
  expect game.is_blank() and not game.can_undo()
  write_at(edit game, 0, 0, 1)
  write_at(edit game, 0, 0, 2)
  expect game.is_solved()
}

type Near = Int where -1 <= it <= 1

type Step =
  | select(Near, Near)
  | write(Year?)
  | pick_up
  | drag_to(Near, Near)
  | put_down
  | cancel
  | undo
  | redo
  | start_over
  | hint

test "whatever is done, each ring has a species and Undo leads back to a blank lawn" (
  steps: List<Step>,
) {
  var game = courtyard()
  for step in steps {
    match step {
      :select(q, r) => game.select(Hex { q, r })
      :write(year) => game.write(year)
      :pick_up => game.pick_up()
      :drag_to(q, r) => game.drag_to(Hex { q, r })
      :put_down => game.put_down()
      :cancel => game.cancel_drag()
      :undo => game.undo()
      :redo => game.redo()
      :start_over => game.start_over()
      :hint => game.take_hint()
    }

    expect game.species.size == game.theory.ring_count()
  }

  while game.can_undo() { game.undo() }
  expect game.is_blank()
}
