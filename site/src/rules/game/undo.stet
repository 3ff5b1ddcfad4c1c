// Undo and Redo.
part of game

const undo_steps = 1000

// Whatever changes the years or the notes is one step for Undo, which brings back all of both as
// they were. Whatever doesn't leaves Undo and Redo alone. Game claims this of its methods.
spec fn is_one_step_for_undo(before: Game, after: Game) -> Bool {
  if after.sheet() == before.sheet() {
    identical(after.edits, before.edits)
  } else {
    after.sheet_if_undone() == before.sheet() and after.sheet_if_redone() is none
  }
}

// Every change to the years or the notes ends here, with the sheet as it was before.
fn Game.record_step(edit self, before: Sheet) {
  if before != @sheet() { @edits.record(before) }
}

pub fn Game.can_undo(self) -> Bool {
  claim result == (@sheet_if_undone() is not none)

  @edits.can_undo()
}

pub fn Game.can_redo(self) -> Bool {
  claim result == (@sheet_if_redone() is not none)

  @edits.can_redo()
}

// These two are for the claims, which can't see the steps that `edits` keeps.
fn Game.sheet_if_undone(self) -> Sheet? {
  var edits = copy @edits, sheet = Sheet { years: [], notes: Set() }
  if edits.undo(edit sheet) { sheet } else { none }
}

fn Game.sheet_if_redone(self) -> Sheet? {
  var edits = copy @edits, sheet = Sheet { years: [], notes: Set() }
  if edits.redo(edit sheet) { sheet } else { none }
}

pub fn Game.undo(edit self) {
  claim not @is_dragging()
  claim if old @sheet_if_undone() is some(sheet) {
    @sheet() == sheet and @sheet_if_redone() == old @sheet() and @year == @puzzle.now
  } else {
    @sheet() == old @sheet() and identical(@edits, old @edits)
  }

  claim if not old @is_dragging() and @theory.written == old @theory.written {
    differs_only_in_notes(self, old self)
  }

  @cancel_drag()
  var sheet = @sheet()
  if @edits.undo(edit sheet) { @restore(sheet) }
}

pub fn Game.redo(edit self) {
  claim not @is_dragging()
  claim if old @sheet_if_redone() is some(sheet) {
    @sheet() == sheet and @sheet_if_undone() == old @sheet() and @year == @puzzle.now
  } else {
    @sheet() == old @sheet() and identical(@edits, old @edits)
  }

  claim if not old @is_dragging() and @theory.written == old @theory.written {
    differs_only_in_notes(self, old self)
  }

  @cancel_drag()
  var sheet = @sheet()
  if @edits.redo(edit sheet) { @restore(sheet) }
}
