import ./scene { Tile }
import ../rules/growth { Year }
import ../rules/hex

fn scene_of(years: [Year?]) -> Scene {
  tiles = years.map(year => Tile {
    place: hex.middle,
    patch: year.map(it => Patch {
      year: it,
      species: none,
      newness: 0.0,
      is_fruiting: false,
      sources: [],
    }),
  })

  Scene { radius: 1, tiles, cursor: none, is_past: false, is_solved: false }
}

test "earlier years appear first, and an unchanged cell stays still" {
  var motion = Motion(3)
  motion.aim_at(scene_of([2, 5, none]))
  motion.advance(100.0)
  expect motion.fades[0].eased() > 0.5
  expect motion.fades[1].eased() == 0.0 and motion.fades[2].eased() == 1.0
  motion.advance(500.0)
  expect motion.is_still()
}

test "a fade that's interrupted goes on from what could be seen" {
  var motion = Motion(2)
  motion.aim_at(scene_of([2, 5]))
  motion.advance(100.0)
  motion.aim_at(scene_of([3, 3]))
  expect motion.fades.map(fade => fade.before?.year) == [2, none]
  expect motion.fades.map(fade => fade.after?.year) == [3, 3]
}
