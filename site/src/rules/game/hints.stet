// Taking a hint.
part of game

pub fn Game.take_hint(edit self) {
  // The hint is written in the cell that it names, and that cell is selected.
  claim not @is_dragging()
  claim (@is_solved() and @theory.written == old @settled_years())
    or (@hint is some(hint)
      and @selected() == hint.cell
      and @theory.written == (old @settled_years()).with_item_at(hint.cell, hint.year))

  // It never spoils a true year, and any year that it writes is true.
  claim every cell, was in old @settled_years() {
    (truth, year) = (@puzzle.truth.history[cell].year(), @theory.written[cell])
    year == was or (was != truth and (year is none or year == truth))
  }

  // So hints can't go on for ever.
  claim (@is_solved() and @theory.written == old @settled_years())
    or hints.most_needed(@puzzle, @theory.written)
      < hints.most_needed(@puzzle, old @settled_years())

  @cancel_drag()
  if @is_solved() { return }
  hint = hints.next(@puzzle, @theory) else panic("an unsolved lawn has a hint")
  @select(@puzzle.lawn.places[hint.cell])
  prove @selected() == hint.cell
  prove (hint.year else 1) <= @puzzle.now
  @write(hint.year)
  @hint = hint
}
