// Draws all that lies on top of the turf, a layer at a time.
import ./marks
import ./pen { Pen, faded, in_hexagon, shifted }
import ./scene { Patch, Scene, Tile }
import ./sprites
import ../rules/clues { Clue }

// Threads stop short of the middle of barren ground.
const barren_reach = 0.62

pub fn paint(pen: Pen, scene: Scene) {
  layer(pen, scene, tile => if tile.patch is some(patch) { marks.ground(pen, patch) })
  layer(pen, scene, tile => if tile.patch is some(patch) { threads(pen, patch) })
  if scene.cursor is some(place) {
    in_hexagon(pen, place, scene.radius, () => marks.cursor(pen))
  }

  layer(pen, scene, tile => {
    if tile.clue is some(seen) {
      faded(
        pen,
        if scene.is_past and not scene.is_solved { 0.3 } else { 1.0 },
        () => clue(pen, tile, seen),
      )
    }

    if tile.patch is some(patch) { growth(pen, scene, tile, patch) }
    if tile.written is some(year) {
      at_year(pen, tile.clue is not none, () => marks.written_year(pen, year, tile.is_overrun))
    }
  })
}

fn layer(pen: Pen, scene: Scene, draw: fn(Tile)) {
  for tile in scene.tiles { in_hexagon(pen, tile.place, scene.radius, () => draw(tile)) }
}

fn threads(pen: Pen, patch: Patch) {
  for source in patch.sources {
    marks.thread(pen, source, if patch.species is none { barren_reach } else { 1.0 })
  }
}

// Mushrooms take the color of the ring that explains them.
fn clue(pen: Pen, tile: Tile, seen: Clue) {
  shifted(pen, 0.0, if tile.patch is none { 0.0 } else { -10.0 }, 1.0, () => {
    if seen is :mushrooms and tile.standing == :fits and tile.patch?.species is some(species) {
      sprites.mushrooms(pen, marks.cap_color(species))
    } else {
      sprites.clue(pen, seen)
    }
  })

  if tile.standing == :broken { marks.cross(pen) }
  if tile.standing == :fits and seen is not :untouched { marks.tick(pen) }
}

// Until the lawn is solved its mushrooms are small, so that they can't be taken for clues.
fn growth(pen: Pen, scene: Scene, tile: Tile, patch: Patch) {
  has_sprouts = patch.is_fruiting and (tile.clue is none or scene.is_past) and tile.written is none
  if has_sprouts and patch.species is some(species) {
    size = if scene.is_solved { 1.0 } else { 0.55 }
    shifted(pen, 0.0, -10.0, size, () => sprites.mushrooms(pen, marks.cap_color(species)))
  }

  at_year(pen, has_sprouts or tile.clue is not none, () => {
    if patch.is_start() and patch.species is some(species) {
      marks.starburst(pen, species)
      marks.written_year(pen, patch.year, false)
    } else {
      marks.grown_year(pen, patch.year, patch.species is none)
    }
  })
}

// A year goes in the middle of its cell, or at the foot if something stands there.
fn at_year(pen: Pen, is_crowded: Bool, draw: fn()) {
  if is_crowded { shifted(pen, 0.0, 60.0, 0.68, draw) } else { shifted(pen, 0.0, 0.0, 1.0, draw) }
}
