// Keeps the player's progress in the browser, and shares it between tabs.
import storage
import ./rules/changes { Changes }
import ./rules/game { Game }
import ./rules/level { LawnName }
import ./rules/old_notebook { OldNotebook }
import ./rules/progress { Progress }

// `on.reread` runs when `progress` has taken in a save, which may be another tab's.
pub helper saver(on.reread) {
  // This tab's changes that there was no room for.
  var unsaved = Changes {}

  // What was in storage when a save last failed. Whatever differs from this, another tab has saved.
  var stored_at_failure = Changes {}

  // Earlier versions saved here, and a tab that's still running one may yet. This one only reads
  // it, since a killed browser loses the latest of what's in plain storage.
  live old_reader = storage.slot("notebook", OldNotebook {}, on.outside_change: hear_save())

  // These are both the changes since then, in an area that a kill can't reach. A slot whose save
  // has failed stops hearing other tabs, so one only reads, and the other only writes.
  live reader = storage.slot("changes", Changes {}, area: :unsent, on.outside_change: hear_save())
  live writer = storage.slot("changes", Changes {}, area: :unsent)

  pub live progress = Progress {
    notebook: @old_reader.value,
    changes: @reader.value.then(@unsaved),
  }

  // A tab that the browser has put to sleep misses what the others save. So call this once, before
  // acting on `progress`.
  pub fn catch_up() {
    @old_reader.read_again()
    @reader.read_again()
  }

  // Call `catch_up` before the move that's being saved, so that it's made on the latest lawn.
  pub fn save_move(game: Game) {
    save((edit it) => it.keep(game.puzzle.name, game.sheet(), game.is_solved()))
  }

  pub fn set_last_opened(name: LawnName) {
    catch_up()
    save((edit it) => it.last_opened = name.slug())
  }

  pub fn set_by_hand(is_on: Bool) {
    catch_up()
    save((edit it) => it.is_by_hand = is_on)
  }

  pub fn set_hides_ages(is_on: Bool) {
    catch_up()
    save((edit it) => it.hides_ages = is_on)
  }

  // Saves this change, along with any that there was no room for before. A tab that hadn't caught
  // up would write over the others' work.
  fn save(make_change: fn(edit Changes)) {
    make_change(edit @unsaved)
    @writer.set(@reader.value.then(@unsaved))
    if @writer.has_failed { @stored_at_failure = @reader.value } else { @unsaved = Changes {} }

    // The change has left `unsaved`, so it would be missing from `progress` until the reader heard.
    @reader.read_again()
  }

  // Of two tabs' work on the same lawn or switch, what's saved first wins.
  fn hear_save() {
    @unsaved.give_way(@stored_at_failure, @reader.value)
    on.reread()
  }
}
