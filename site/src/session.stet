// The game that's on the page.
import ./rules/game { Game }
import ./rules/level { LawnName }
import ./rules/puzzle { Puzzle }

const year_length = 900ms

// How long the finished lawn is left in view, before its history is played.
const pause_after_winning = 1200ms

pub var game = Game(Puzzle(LawnName { level: :courtyard, number: 1 }))

pub live is_playing = play.running

// Every change that the player makes goes through here.
pub fn change(act: fn(edit Game)) {
  (was_solved, year) = (@game.is_solved(), @game.year)
  act(edit @game)
  if @game.year != year or @game.is_solved() != was_solved { play.stop() }
  if @game.is_solved() and not was_solved { play(after: pause_after_winning) }
}

pub fn play_or_pause() {
  if play.running { play.stop() } else { play() }
}

// Runs the years on to the present, from the beginning if they're already there.
action play(after: Duration = 0s) {
  restart if running

  await sleep(after)
  if @game.year == @game.puzzle.now {
    @game.go_to_year(0)
    await sleep(year_length)
  }

  loop {
    @game.go_to_year(@game.year + 1)
    if @game.year == @game.puzzle.now { return }
    await sleep(year_length)
  }
}
