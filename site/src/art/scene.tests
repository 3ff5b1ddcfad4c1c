import ../rules/helpers { address_of, played }

fn tiles_in_row(game: Game, row: Int) -> List<Tile> {
  scene = Scene(game, true)
  scene.tiles.filter(tile => address_of(tile.place, scene.radius).0 == row)
}

// Each cell's year, with a * for a start and an m for mushrooms.
fn years_in_row(game: Game, row: Int) -> Text {
  tiles_in_row(game, row)
    .map(tile => {
      patch = tile.patch else return "."
      "{patch.year}{if patch.is_start() { "*" } else { "" }}{if patch.is_fruiting { "m" } else { "" }}"
    })
    .join(" ")
}

// player.tests has a drawing of this lawn.
test "each year shows its own mushrooms, and none of the ground that came later" {
  var game = played(:courtyard, 1, [(5, 5, 1)])
  expect years_in_row(game, 5) == ". 4m 3 2 1* 4m . ."
  game.go_to_year(2)
  expect years_in_row(game, 5) == ". . . 2m 1* . . ."
  game.go_to_year(1)
  expect years_in_row(game, 5) == ". . . . 1*m . . ."
}

test "a thread comes from a neighbor that was reached the year before" {
  tiles = tiles_in_row(played(:courtyard, 1, [(5, 5, 1)]), 5)
  expect tiles[2].patch?.sources == [Hex { q: 1, r: 0 }]

  // This cell is behind a stone, so the ring came round by the north.
  expect tiles[5].patch?.sources == [Hex { q: 0, r: -1 }]
}

test "the past has no ticks, and no years that were written for later" {
  var game = played(:courtyard, 1, [(3, 3, 3)])
  expect tiles_in_row(game, 2).count(tile => tile.standing == :fits) == 2
  game.go_to_year(2)
  expect Scene(game, true).tiles.all(tile => tile.standing is none and tile.written is none)
}

fn places_where(scene: Scene, is_wanted: fn(Tile) -> Bool) -> List<(Int, Int)> {
  scene.tiles.filter(is_wanted).map(tile => address_of(tile.place, scene.radius))
}

test "just the clues that a ring reaches with no tick or cross are marked as not yet" {
  var game = played(:garden, 17, [(5, 4, 1)])
  expect places_where(Scene(game, true), tile => tile.standing == :crossed) == [(3, 4)]
  expect places_where(Scene(game, true), tile => tile.standing == :not_yet)
    == [(4, 6), (5, 7), (6, 5), (6, 6), (7, 5)]
  expect places_where(Scene(game, false), tile => tile.standing == :not_yet).is_empty()
  game.go_to_year(3)
  expect places_where(Scene(game, true), tile => tile.standing == :not_yet).is_empty()
}
