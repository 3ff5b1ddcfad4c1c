// The game that's on the page.
import router
import worker
import ./rules/game { Game }
import ./rules/level { LawnName }
import ./rules/puzzle { Puzzle }

const year_length = 900ms

// How long the finished lawn is left in view, before its history is played.
const pause_after_winning = 1200ms

// The lawn that the address names.
pub live wanted = LawnName.from_slug(router.query("lawn") else "") else level.first_lawn

// The last lawn stays here until the next one has been made.
pub var game: Game? = none

pub live is_sowing = @game?.puzzle.name != @wanted
pub live is_playing = play.running

// A large puzzle can take a second to make, so that's done off the page's thread.
task sow {
  restart on @wanted

  name = @wanted
  puzzle = await worker.run(() => Puzzle(name)) else Puzzle(name)
  play.stop()
  @game = Game(puzzle)
}

// Every change that the player makes goes through here.
pub fn change(act: fn(edit Game)) {
  if @is_sowing { return }
  if edit @game is some(current) {
    (was_solved, year) = (current.is_solved(), current.year)
    act(edit current)
    (is_solved, has_scrubbed) = (current.is_solved(), current.year != year)
    if has_scrubbed or is_solved != was_solved { play.stop() }
    if is_solved and not was_solved { play(after: pause_after_winning) }
  }
}

pub fn play_or_pause() {
  if play.running { play.stop() } else { play() }
}

// Runs the years on to the present, from the beginning if they're already there.
action play(after: Duration = 0s) {
  restart if running

  await sleep(after)
  loop {
    if edit @game is some(current) {
      current.go_to_year(if current.year == current.puzzle.now { 0 } else { current.year + 1 })
      if current.year == current.puzzle.now { return }
    }

    await sleep(year_length)
  }
}
