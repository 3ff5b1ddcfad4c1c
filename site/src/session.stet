// The game that's on the page, and the notebook that it's saved in.
import router
import storage
import worker
import ./rules/changes { Changes }
import ./rules/game { Game }
import ./rules/growth { Year }
import ./rules/level { LawnName }
import ./rules/old_notebook { OldNotebook }
import ./rules/progress { Progress }
import ./rules/puzzle { Puzzle }
import ./rules/sheet { Sheet }

const year_length = 900ms

// How long the finished lawn is left in view, before its history is played.
const pause_after_winning = 1200ms

// A lawn as it was made, and with its ages hidden, once that has been asked for.
pub data Sown { labelled: Puzzle, ageless: Puzzle? = none }

// Earlier versions saved here, and a tab that's still running one may yet. This one only reads it,
// since a killed browser loses the latest of what's in plain storage.
live plain = storage.slot("notebook", OldNotebook {}, on.outside_change: catch_up())

// What has changed since. This area is also copied to where a kill can't reach it.
live saved = storage.slot("changes", Changes {}, area: :unsent, on.outside_change: catch_up())

// A slot whose save has failed stops hearing other tabs, so `saved` only reads, and this writes.
live saver = storage.slot("changes", Changes {}, area: :unsent)

// This tab's changes that there was no room for, and what was saved when it last tried.
var unsaved = Changes {}
var saved_at_failure = Changes {}

pub live progress = Progress { notebook: @plain.value, changes: @saved.value.then(@unsaved) }

// The lawn that the address names, or else the one that was open last.
pub live wanted = named_lawn() else @progress.last_opened() else level.first_lawn

// The last lawn stays here until the next one has been made.
pub var game: Game? = none

// The game's puzzle is one of these two.
pub var sown: Sown? = none

// Whether the digits and year buttons make notes.
pub var is_pencilling = false

pub live is_sowing = @game?.puzzle.name != @wanted
pub live is_playing = play.running
pub live hides_ages = @progress.hides_ages()

// By hand, the player's rings are hidden until they're right.
pub live shows_rings = not @progress.is_by_hand() or @game?.is_solved() == true

// A large puzzle can take a second to make, and longer to hide its ages, so both are done
// off the page's thread.
task sow {
  restart on @wanted, @hides_ages

  // The player may have only flipped the switch, or gone back to the lawn that's still here.
  name = @wanted
  var made = if @sown is some(here) and here.labelled.name == name {
    copy here
  } else {
    Sown { labelled: await worker.run(() => Puzzle(name)) else Puzzle(name) }
  }

  // A new lawn mustn't show its labels just because this tab slept through the switch.
  read_again()
  var puzzle = copy made.labelled
  if @hides_ages {
    puzzle = made.ageless else await hide_ages(made.labelled)
    made.ageless = puzzle
  }

  @sown = made
  if @game is some(current) and not @is_sowing {
    @game = current.with_clues_of(puzzle)
  } else {
    begin(puzzle)
  }
}

fn hide_ages(puzzle: Puzzle) -> Puzzle {
  await worker.run(() => puzzle.with_ages_hidden()) else puzzle.with_ages_hidden()
}

fn begin(puzzle: Puzzle) {
  name = puzzle.name
  play.stop()
  @game = Game(puzzle, @progress.sheet(name, Sheet.blank(puzzle)))
  save((edit it) => it.last_opened = name.slug())
}

// The address always names the lawn, so it can be shared, and another tab can't change this one's.
task name_the_lawn {
  run while named_lawn() is none

  router.replace("?lawn={@wanted.slug()}")
}

fn named_lawn() -> LawnName? { LawnName.from_slug(try router.query("lawn")) }

// Every change that the player makes goes through here.
pub fn change(act: fn(edit Game)) {
  read_again()
  before = @game else return
  if @is_sowing { return }
  var after = copy before
  act(edit after)
  @game = after

  if after.sheet() != before.sheet() {
    save((edit it) => it.keep(after.puzzle.name, after.sheet(), after.is_solved()))
  }

  if after.year != before.year or after.is_solved() != before.is_solved() { play.stop() }
  if after.is_solved() and not before.is_solved() { play(after: pause_after_winning) }
}

// Saves this change, along with any that there was no room for before.
fn save(make_change: fn(edit Changes)) {
  read_again()
  make_change(edit @unsaved)
  @saver.set(@saved.value.then(@unsaved))
  if @saver.has_failed { @saved_at_failure = @saved.value } else { @unsaved = Changes {} }
  read_again()
}

// A tab that the browser has put to sleep misses what the others save.
fn read_again() {
  @plain.read_again()
  @saved.read_again()
}

// Takes up what another tab has put on this lawn, so that the next save doesn't erase it. Undo
// begins afresh, or it would erase that too.
fn catch_up() {
  @unsaved.give_way(@saved_at_failure, @saved.value)
  stale = @game else return

  // The game's own years or notes stand in for any that have been erased or spoiled.
  own = stale.sheet()
  latest = @progress.sheet(stale.puzzle.name, own).fitted_to(stale.puzzle, own)
  if latest == own { return }
  play.stop()
  if latest.years == own.years {
    @game = stale.with_notes(latest.notes)
  } else {
    var fresh = Game(stale.puzzle, latest)
    fresh.select(stale.cursor)
    @game = fresh
  }
}

// What a digit or a year's button does.
pub fn enter_year(year: Year) {
  change((edit it) => if @is_pencilling { it.toggle_note(:year(year)) } else { it.write(year) })
}

pub fn rub_out() {
  change((edit it) => if @is_pencilling { it.rub_out_notes() } else { it.write(none) })
}

pub fn toggle_pencil() { @is_pencilling = not @is_pencilling }

pub fn set_by_hand(is_by_hand: Bool) { save((edit it) => it.is_by_hand = is_by_hand) }

pub fn set_hides_ages(is_on: Bool) { save((edit it) => it.hides_ages = is_on) }

pub fn play_or_pause() {
  if play.running { play.stop() } else { play() }
}

// Runs the years on to the present, from the beginning if they're already there.
action play(after: Duration = 0s) {
  restart if running

  await sleep(after)
  loop {
    if edit @game is some(current) {
      current.go_to_year(if current.year == current.puzzle.now { 0 } else { current.year + 1 })
      if current.year == current.puzzle.now { return }
    }

    await sleep(year_length)
  }
}
