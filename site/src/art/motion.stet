// Eases each cell from what it showed to what it shows now.
import ./scene { Patch, Scene }

const fade_ms = 380.0

// When several years change at once, each waits this long for the one before, so a ring ripples
// out.
const stagger_ms = 55.0

// Its progress starts at or below 0, and ends at 1.
pub data Fade { before: Patch? = none, after: Patch? = none, progress: F64 = 1.0 }

// From 0 to 1, and slowing toward the end.
pub fn Fade.eased(self) -> F64 {
  left = 1.0 - @progress.clamp(0.0, 1.0)
  1.0 - left * left * left
}

pub type Motion { pub readonly fades: List<Fade> }

pub fn Motion.new(cell_count: Size) -> Motion { Motion { fades: List.filled(cell_count, Fade {}) } }

// Starts a fade in each cell that the scene has changed.
pub fn Motion.aim_at(edit self, scene: Scene) {
  require scene.tiles.size == @fades.size

  var years = List<Int>()
  for cell, tile in scene.tiles {
    if tile.patch != @fades[cell].after and tile.patch is some(patch) { years.push(patch.year) }
  }

  first_year = years.min() else 0
  for cell, tile in scene.tiles {
    fade = @fades[cell]
    if tile.patch == fade.after { continue }
    delay = F64((tile.patch?.year else first_year) - first_year) * stagger_ms
    before = if fade.eased() < 0.5 { copy fade.before } else { copy fade.after }
    @fades[cell] = Fade { before, after: tile.patch, progress: -delay / fade_ms }
  }
}

pub fn Motion.advance(edit self, ms: F64) {
  for edit fade in @fades { fade.progress = min(1.0, fade.progress + ms / fade_ms) }
}

pub fn Motion.finish(edit self) {
  for edit fade in @fades { fade.progress = 1.0 }
}

pub fn Motion.is_still(self) -> Bool { @fades.all(fade => fade.progress >= 1.0) }
