import ../rules/helpers { addressed }
import ../rules/level { LawnName }
import ../rules/puzzle { Puzzle }

// Courtyard 1, which is drawn in player.tests, with one year written on it.
fn with_year(q: Int, r: Int, year: Year) -> Game {
  var game = Game(Puzzle(LawnName { level: :courtyard, number: 1 }))
  game.select(Hex { q, r })
  game.write(year)
  game
}

fn row(game: Game, r: Int) -> List<Tile> {
  Scene(game, true).tiles.filter(tile => tile.place.r == r)
}

// Each cell's year, with a * for a start and an m for mushrooms.
fn years_in_row(game: Game, r: Int) -> Text {
  row(game, r)
    .map(tile => {
      patch = tile.patch else return "."
      "{patch.year}{if patch.is_start() { "*" } else { "" }}{if patch.is_fruiting { "m" } else { "" }}"
    })
    .join(" ")
}

test "each year shows its own mushrooms, and none of the ground that came later" {
  var game = with_year(0, 0, 1)
  expect years_in_row(game, 0) == ". 4m 3 2 1* 4m . ."
  game.go_to_year(2)
  expect years_in_row(game, 0) == ". . . 2m 1* . . ."
  game.go_to_year(1)
  expect years_in_row(game, 0) == ". . . . 1*m . . ."
}

test "a thread comes from a neighbor that was reached the year before" {
  tiles = row(with_year(0, 0, 1), 0)
  expect tiles[2].patch?.sources == [Hex { q: 1, r: 0 }]

  // This cell is behind a stone, so the ring came round by the north.
  expect tiles[5].patch?.sources == [Hex { q: 0, r: -1 }]
}

test "the past has no ticks, and no years that were written for later" {
  var game = with_year(0, -2, 3)
  expect row(game, -3).count(tile => tile.standing == :fits) == 2
  game.go_to_year(2)
  expect Scene(game, true).tiles.all(tile => tile.standing is none and tile.written is none)
}

fn places_where(scene: Scene, is_wanted: fn(Tile) -> Bool) -> List<Hex> {
  scene.tiles.filter(is_wanted).map(tile => tile.place)
}

test "just the clues that a ring reaches with no tick or cross are marked as not yet" {
  var game = Game(Puzzle(LawnName { level: :garden, number: 17 }))
  game.select(addressed(5, 4))
  game.write(1)
  expect places_where(Scene(game, true), tile => tile.standing == :broken) == [addressed(3, 4)]
  expect places_where(Scene(game, true), tile => tile.standing == :late)
    == [addressed(4, 6), addressed(5, 7), addressed(6, 5), addressed(6, 6), addressed(7, 5)]
  expect places_where(Scene(game, false), tile => tile.standing == :late).is_empty()
  game.go_to_year(3)
  expect places_where(Scene(game, true), tile => tile.standing == :late).is_empty()
}
