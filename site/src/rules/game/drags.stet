// Dragging a written year to another cell.
part of game

// A year that's being dragged. Nothing is kept until it's put down.
data Carried { from: Cell, before: Spores }

// A drag moves one year to the selected cell, which was blank, and leaves the rest alone.
spec fn Carried.leads_to(self, lawn: Lawn, cursor: Hex?, written: [Year?]) -> Bool {
  cursor is some(place)
    and any to, there in lawn.places { there == place and is_moved(@before, written, @from, to) }
}

spec fn is_moved(before: [Year?], after: [Year?], from: Cell, to: Cell) -> Bool {
  before.size == after.size
    and from < before.size
    and to < before.size
    and before[from] is not none
    and after[to] == before[from]
    and (to == from or (before[to] is none and after[from] is none))
    and every cell, year in before { cell == from or cell == to or after[cell] == year }
}

// What's written, apart from a drag that isn't over.
pub fn Game.settled_years(self) -> Spores { @carried?.before else @theory.written }

pub fn Game.is_dragging(self) -> Bool { @carried is not none }

// Lifts the year that's written in the selected cell, unless it's later than the one that's shown.
pub fn Game.pick_up(edit self) {
  claim @theory.written == old @settled_years() and @settled_years() == old @settled_years()
  claim @is_dragging() == (@can_write() and @selected_year() is some(year) and year <= @year)

  @cancel_drag()
  from = @selected() else return
  if @can_write() and @selected_year() is some(year) and year <= @year {
    @carried = Carried { from, before: @theory.written }
  }
}

// The year stays where it last was if this place is paved or has a year of its own.
pub fn Game.drag_to(edit self, place: Hex) {
  claim @settled_years() == old @settled_years() and @carried == old @carried
  claim if @is_dragging()
      and @puzzle.lawn.cell_at(place) is some(to)
      and (@settled_years()[to] is none or @carried?.from == to) {
    @cursor == place
  }

  Carried { from, before } = copy @carried else return
  to = @puzzle.lawn.cell_at(place) else return
  if @cursor == place or (to != from and before[to] is not none) { return }
  var moved: Spores = copy before
  moved.swap(from, to)
  @carried = none
  @regrow(moved)
  @cursor = place
  @carried = Carried { from, before }
}

pub fn Game.put_down(edit self) {
  claim not @is_dragging() and @theory.written == old @theory.written

  Carried { before, .. } = @carried.take() else return
  @record_step(Sheet { years: before, notes: @notes })
}

pub fn Game.cancel_drag(edit self) {
  claim not @is_dragging() and @theory.written == old @settled_years()
  claim if not old @is_dragging() { identical(self, old self) }

  Carried { from, before } = @carried.take() else return
  @cursor = @puzzle.lawn.places[from]
  @regrow(before)
}
