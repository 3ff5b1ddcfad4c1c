// Draws all that lies on top of the turf, a layer at a time.
import math { pi }
import ../rules/hex { Hex }
import ./marks
import ./motion { Fade, Motion }
import ./pen { Pen, faded, in_hexagon, shifted }
import ./scene { Patch, Scene, Tile }
import ./sprites
import ../rules/clues { Clue }

// Threads stop short of the middle of barren ground.
const barren_reach = 0.62

pub fn paint(pen: Pen, scene: Scene, motion: Motion, hovered: Hex?) {
  layer(pen, scene, motion, (_, fade) => ground(pen, fade))
  layer(pen, scene, motion, (_, fade) => threads(pen, fade))
  if hovered is some(place) { in_hexagon(pen, place, scene.radius, () => marks.hover(pen)) }
  if scene.cursor is some(place) {
    in_hexagon(pen, place, scene.radius, () => marks.cursor(pen))
  }

  layer(pen, scene, motion, (tile, fade) => things_standing(pen, scene, tile, fade))
}

fn layer(pen: Pen, scene: Scene, motion: Motion, draw: fn(Tile, Fade)) {
  for cell, tile in scene.tiles {
    in_hexagon(pen, tile.place, scene.radius, () => draw(tile, motion.fades[cell]))
  }
}

// New ground swells from the middle of its cell, over whatever was there.
fn ground(pen: Pen, fade: Fade) {
  shown = fade.eased()
  if fade.before is some(patch) and shown < 1.0 {
    faded(pen, if fade.after is none { 1.0 - shown } else { 1.0 }, () => marks.ground(pen, patch))
  }

  if fade.after is some(patch) {
    faded(
      pen,
      shown,
      () => shifted(pen, 0.0, 0.0, 0.5 + shown / 2.0, () => marks.ground(pen, patch)),
    )
  }
}

fn threads(pen: Pen, fade: Fade) {
  patch = fade.after else return
  grown = if fade.before?.sources == patch.sources { 1.0 } else { fade.eased() }
  reach = grown * if patch.species is none { barren_reach } else { 1.0 }
  for source in patch.sources { marks.thread(pen, source, reach) }
}

fn things_standing(pen: Pen, scene: Scene, tile: Tile, fade: Fade) {
  if tile.clue is some(seen) {
    opacity = if scene.is_past and not scene.is_solved { 0.3 } else { 1.0 }
    faded(pen, opacity, () => clue(pen, tile, seen))
  }

  if fade.before is some(patch) { growth(pen, scene, tile, patch, 1.0 - fade.eased()) }
  if fade.after is some(patch) { growth(pen, scene, tile, patch, fade.eased()) }
  if tile.written is some(year) {
    at_year(pen, tile.clue is not none, () => marks.written_year(pen, year, tile.is_overrun))
  }

  letters = pencilled_letters(tile)
  if not letters.is_empty() { marks.pencilled(pen, letters) }
  if tile.notes.has(:barren) { marks.barren_note(pen) }
  if tile.is_clashing { marks.clash(pen) }
}

fn pencilled_letters(tile: Tile) -> List<Text> {
  tile.notes.filter_map(note => match note {
    :year(year) => some("{year}")
    :untouched => some("U")
    :barren => none
  })
}

fn is_pencilled(tile: Tile) -> Bool { tile.notes.any(note => note is not :barren) }

// Pencilled years take the middle of a cell, so whatever stood there moves to the top.
fn clear_of_notes(pen: Pen, tile: Tile, draw: fn()) {
  if is_pencilled(tile) { shifted(pen, 0.0, -50.0, 0.6, draw) } else { draw() }
}

// Mushrooms take the color of the ring that explains them.
fn clue(pen: Pen, tile: Tile, seen: Clue) {
  clear_of_notes(pen, tile, () => shifted(pen, 0.0, -8.0, 1.0, () => {
    if seen is :mushrooms and tile.standing == :fits and tile.patch?.species is some(species) {
      sprites.mushrooms(pen, marks.cap_color(species))
    } else {
      sprites.clue(pen, seen)
    }
  }))

  if tile.standing == :crossed { marks.cross(pen) }
  if tile.standing == :not_yet { marks.not_yet(pen) }
  if tile.standing == :fits and seen is not :untouched { marks.tick(pen) }
}

// A patch's mushrooms and its year. Until the lawn is solved the mushrooms are small, so that they
// can't be taken for clues.
fn growth(pen: Pen, scene: Scene, tile: Tile, patch: Patch, shown: F64) {
  if shown <= 0.0 { return }
  has_sprouts = patch.is_fruiting and (tile.clue is none or scene.is_past) and tile.written is none
  if has_sprouts and patch.species is some(species) {
    size = springy(shown) * if scene.is_solved { 1.0 } else { 0.55 }
    clear_of_notes(pen, tile, () => {
      shifted(
        pen,
        0.0,
        30.0 - 38.0 * shown,
        size,
        () => sprites.mushrooms(pen, marks.cap_color(species)),
      )
    })
  }

  is_crowded = has_sprouts or tile.clue is not none or is_pencilled(tile)
  faded(pen, shown, () => at_year(pen, is_crowded, () => year_reached(pen, patch)))
}

fn year_reached(pen: Pen, patch: Patch) {
  if patch.is_start() and patch.species is some(species) {
    marks.starburst(pen, species)
    marks.written_year(pen, patch.year, false)
  } else {
    marks.grown_year(pen, patch.year, patch.species is none)
  }
}

// A year goes in the middle of its cell, or at the foot if something stands there.
fn at_year(pen: Pen, is_crowded: Bool, draw: fn()) {
  if is_crowded { shifted(pen, 0.0, 60.0, 0.68, draw) } else { shifted(pen, 0.0, 0.0, 1.0, draw) }
}

// From 0 to 1, going a little too far on the way.
fn springy(shown: F64) -> F64 { shown + 0.45 * shown * (shown * pi).sin() }
