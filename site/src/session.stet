// The game that's on the page: which lawn it is, and each change that's made to it.
import router
import worker
import ./rules/game { Game }
import ./rules/growth { Year }
import ./rules/level { LawnName }
import ./rules/puzzle { Puzzle }
import ./rules/sheet { Sheet }
import ./saving

const year_length = 900ms

// How long the finished lawn is left in view, before its history is played.
const pause_after_winning = 1200ms

// The last lawn stays here until the next one has been made.
pub var game: Game? = none

pub live saver = saving.saver(on.reread: take_up_saved_sheet())
pub live hides_ages = @saver.progress.hides_ages()

// By hand, the player's rings are hidden until they're right.
pub live shows_rings = not @saver.progress.is_by_hand() or @game?.is_solved() == true

// The lawn that the address names, or else the one that was open last.
pub live wanted = named_lawn() else @saver.progress.last_opened() else level.first_lawn

// The address always names the lawn, so it can be shared, and another tab can't change this one's.
task name_the_lawn {
  run while named_lawn() is none

  router.replace("?lawn={@wanted.slug()}")
}

fn named_lawn() -> LawnName? { LawnName.from_slug(try router.query("lawn")) }

// A lawn as it was made, and with its ages hidden, once that has been asked for.
pub data Sown { labelled: Puzzle, ageless: Puzzle? = none }

// The game's puzzle is one of these two.
pub var sown: Sown? = none

pub live is_sowing = @game?.puzzle.name != @wanted

// A large puzzle can take a second to make, and longer to hide its ages, so both are done
// off the page's thread.
task sow {
  restart on @wanted, @hides_ages

  // The player may have only flipped the switch, or gone back to the lawn that's still here.
  name = @wanted
  var made = if @sown is some(here) and here.labelled.name == name {
    copy here
  } else {
    Sown { labelled: await worker.run(() => Puzzle(name)) else Puzzle(name) }
  }

  // A new lawn mustn't show its labels just because this tab slept through the switch.
  @saver.catch_up()
  var puzzle = copy made.labelled
  if @hides_ages {
    puzzle = made.ageless else await hide_ages(made.labelled)
    made.ageless = puzzle
  }

  @sown = made
  if @game is some(current) and not @is_sowing {
    @game = current.with_clues_of(puzzle)
  } else {
    begin(puzzle)
  }
}

fn hide_ages(puzzle: Puzzle) -> Puzzle {
  await worker.run(() => puzzle.with_ages_hidden()) else puzzle.with_ages_hidden()
}

fn begin(puzzle: Puzzle) {
  play.stop()
  @game = Game(puzzle, @saver.progress.sheet(puzzle.name, Sheet.blank(puzzle)))
  @saver.set_last_opened(puzzle.name)
}

// Every change that the player makes goes through here.
pub fn change(act: fn(edit Game)) {
  @saver.catch_up()
  before = @game else return
  if @is_sowing { return }
  var after = copy before
  act(edit after)
  @game = after

  if after.sheet() != before.sheet() { @saver.save_move(after) }
  if after.year != before.year or after.is_solved() != before.is_solved() { play.stop() }
  if after.is_solved() and not before.is_solved() { play(after: pause_after_winning) }
}

// Takes up what another tab has put on this lawn, so that the next save doesn't erase it. Undo
// begins afresh, or it would erase that too.
fn take_up_saved_sheet() {
  stale = @game else return

  // The game's own years or notes stand in for any that have been erased or spoiled.
  own = stale.sheet()
  latest = @saver.progress.sheet(stale.puzzle.name, own).fitted_to(stale.puzzle, own)
  if latest == own { return }
  play.stop()
  if latest.years == own.years {
    @game = stale.with_notes(latest.notes)
  } else {
    var fresh = Game(stale.puzzle, latest)
    fresh.select(stale.cursor)
    @game = fresh
  }
}

// Whether the digits and year buttons make notes.
pub var is_pencilling = false

pub fn toggle_pencil() { @is_pencilling = not @is_pencilling }

// What a digit or a year's button does.
pub fn enter_year(year: Year) {
  change((edit it) => if @is_pencilling { it.toggle_note(:year(year)) } else { it.write(year) })
}

pub fn rub_out() {
  change((edit it) => if @is_pencilling { it.rub_out_notes() } else { it.write(none) })
}

pub live is_playing = play.running

pub fn play_or_pause() {
  if play.running { play.stop() } else { play() }
}

// Runs the years on to the present, from the beginning if they're already there.
action play(after: Duration = 0s) {
  restart if running

  await sleep(after)
  loop {
    if edit @game is some(current) {
      current.go_to_year(if current.year == current.puzzle.now { 0 } else { current.year + 1 })
      if current.year == current.puzzle.now { return }
    }

    await sleep(year_length)
  }
}
