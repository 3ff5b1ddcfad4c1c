// What there is to draw in each cell, as plain data.
import ../rules/clashes { Clash }
import ../rules/clues { Clue }
import ../rules/game { Game }
import ../rules/growth { Soil, Year }
import ../rules/hex { Hex }
import ../rules/lawn { Cell }
import ../rules/notes { Note }
import ../rules/species { Species }
import ../rules/theory { Standing }

// Ground that a fungus has reached.
pub data Patch {
  year: Year,
  // Barren ground has none.
  species: Species?,
  // From 0 in the first year to 1 in the present one.
  newness: F64,
  is_fruiting: Bool,
  // A step toward each cell that a thread comes from, which is one for each fungus that arrived. So
  // a start has none, and barren ground has two or more.
  sources: List<Hex>,
}

pub data Tile {
  place: Hex,
  patch: Patch? = none,
  clue: Clue? = none,
  standing: Standing? = none,
  written: Year? = none,
  is_overrun: Bool = false,
  notes: List<Note> = [],
  is_clashing: Bool = false,
}

pub data Scene { radius: Int, tiles: List<Tile>, cursor: Hex?, is_past: Bool, is_solved: Bool }

pub fn Scene.new(game: Game, shows_rings: Bool) -> Scene {
  claim result.tiles.size == game.puzzle.lawn.size()
  claim every cell, tile in result.tiles { tile.place == game.puzzle.lawn.places[cell] }

  // The ground is the lawn as it stood in the year that's shown.
  claim if shows_rings {
    every cell, soil in game.shown() { depicts(result.tiles[cell].patch, soil, game.year) }
  }

  // Until it's solved, every clue shows, and so does every year that's written for then or sooner.
  claim if not game.is_solved() {
    every cell, tile in result.tiles {
      written = game.theory.written[cell]
      tile.clue == game.puzzle.clues[cell]
        and tile.written == if (written else 0) <= game.year { written } else { none }
    }
  }

  // The clues are about the present, so only that has ticks, crosses and marks of "not yet".
  claim every cell, tile in result.tiles {
    is_marked = shows_rings and not game.is_solved() and game.year == game.puzzle.now
    tile.standing == if is_marked { game.theory.standings[cell] } else { none }
  }

  // Notes show only in the present of an unsolved lawn, and only Barren shows with a written year.
  claim every cell, tile in result.tiles {
    every note: Note {
      tile.notes.has(note)
        == (game.notes.has((Size(cell), note))
          and game.year == game.puzzle.now
          and not game.is_solved()
          and (note is :barren or game.theory.written[cell] is none))
    }
  }

  // A clash is marked whenever notes show, with rings shown or by hand.
  claim every cell, clash in game.clashes() {
    result.tiles[cell].is_clashing
      == (clash is not none and game.year == game.puzzle.now and not game.is_solved())
  }

  // By hand, nothing gives the rings away.
  claim if not shows_rings {
    every tile in result.tiles { tile.patch is none and not tile.is_overrun }
  }

  (shown, clashes) = (game.shown(), game.clashes())
  Scene {
    radius: game.puzzle.lawn.radius,
    tiles: List.filled_by(game.puzzle.lawn.size(), cell => {
      tile_in(game, cell, shown[cell], clashes[cell], shows_rings)
    }),
    cursor: game.cursor,
    is_past: game.year < game.puzzle.now,
    is_solved: game.is_solved(),
  }
}

// A press lifts a year just when the player can see one there.
pub proof fn only_a_year_that_shows_is_lifted(game: Game, shows_rings: Bool, cell: Cell) {
  require game.selected() == cell and not game.is_dragging()
  claim if Scene(game, shows_rings) returns scene {
    lifts_a_year(game) == (scene.tiles[cell].written is not none)
  }
}

fn lifts_a_year(game: Game) -> Bool {
  var pressed = copy game
  pressed.pick_up()
  pressed.is_dragging()
}

// Mushrooms stand on the ground that was taken in this year, and on no other.
spec fn depicts(patch: Patch?, soil: Soil, this_year: Int) -> Bool {
  match soil {
    :untouched => patch is none
    :barren(year) =>
      patch is some(it) and it.year == year and it.species is none and not it.is_fruiting
    :used(year, _) => patch is some(it)
      and it.year == year
      and it.species is not none
      and it.is_fruiting == (year == this_year)
  }
}

// This alone decides what shows in a cell.
fn tile_in(game: Game, cell: Cell, soil: Soil, clash: Clash?, shows_rings: Bool) -> Tile {
  (place, clue) = (game.puzzle.lawn.places[cell], game.puzzle.clues[cell])
  patch = if shows_rings { patch_in(game, cell, soil) } else { none }

  // A solved lawn shows only what grew there, and its daisies.
  if game.is_solved() {
    return Tile { place, patch, clue: if clue == :untouched { clue } else { none } }
  }

  written = game.theory.written[cell]
  shows_standing = shows_rings and game.year == game.puzzle.now
  Tile {
    place,
    patch,
    clue,
    standing: if shows_standing { game.theory.standings[cell] } else { none },
    written: if written is some(year) and year <= game.year { year } else { none },
    is_overrun: shows_rings and game.theory.is_overrun(cell),
    notes: if game.shows_notes() { notes.visible(game.notes, cell, written) } else { [] },
    is_clashing: game.shows_notes() and clash is not none,
  }
}

pub fn Patch.is_start(self) -> Bool { @sources.is_empty() }

fn patch_in(game: Game, cell: Cell, soil: Soil) -> Patch? {
  year = try soil.year()
  Patch {
    year,
    species: soil.fruiting_in(year).map(fungus => game.species[fungus]),
    newness: F64(year - 1) / F64(game.puzzle.now - 1),
    is_fruiting: soil.fruiting_in(game.year) is not none,
    sources: sources_of(game, cell, year),
  }
}

// One neighbor for each fungus that arrived. Which one varies by cell, so that the threads branch.
fn sources_of(game: Game, cell: Cell, year: Year) -> List<Hex> {
  lawn = game.puzzle.lawn
  around = lawn.neighbors[cell]
  var steps = Map<Cell, Hex>()
  for nth in 0..around.size {
    other = around[(nth + cell * 5) % around.size]
    fungus = game.theory.story.history[other].fruiting_in(year - 1) else continue
    (here, there) = (lawn.places[cell], lawn.places[other])
    steps[fungus] = Hex { q: there.q - here.q, r: there.r - here.r }
  }

  steps.values()
}
