import random
import ./helpers { blank, cell_at, jot_at, place_at, write_at }
import ./level { Level }

// player.tests has a drawing of this lawn.
fn courtyard() -> Game { blank(:courtyard, 1) }

fn written_at(game: Game, row: Int, cell: Int) -> Year? {
  game.theory.written[cell_at(game, row, cell)]
}

test "a dragged year can't land on a stone, or on another year" {
  var game = courtyard()
  write_at(edit game, 4, 6, 4)
  write_at(edit game, 4, 4, 3)
  game.pick_up()
  for (row, cell) in [(4, 5), (5, 6), (4, 6)] { game.drag_to(place_at(game, row, cell)) }
  game.put_down()
  expect [4, 5, 6].map(cell => written_at(game, 4, cell)) == [none, 3, 4]
}

test "a year that hasn't come can't be written, and nor can any on a solved lawn" {
  var game = courtyard()
  write_at(edit game, 5, 5, 5)
  expect game.is_blank() and not game.can_undo()
  write_at(edit game, 5, 5, 1)
  write_at(edit game, 5, 5, 2)
  expect game.is_solved()
}

// Generated steps stay near the middle, so that they often come back to the same cell.
type Near = Int where -1 <= it <= 1

type Step =
  | select(Near, Near)
  | write(Year?)
  | toggle_note(Note)
  | rub_out_notes
  | pick_up
  | drag_to(Near, Near)
  | put_down
  | cancel
  | undo
  | redo
  | start_over
  | hint
  | hide_ages
  | show_ages

test "whatever is done, each ring has a species and Undo leads back to a blank lawn" (
  steps: List<Step>,
) {
  var game = courtyard()
  for step in steps {
    match step {
      :select(q, r) => game.select(Hex { q, r })
      :write(year) => game.write(year)
      :toggle_note(note) => game.toggle_note(note)
      :rub_out_notes => game.rub_out_notes()
      :pick_up => game.pick_up()
      :drag_to(q, r) => game.drag_to(Hex { q, r })
      :put_down => game.put_down()
      :cancel => game.cancel_drag()
      :undo => game.undo()
      :redo => game.redo()
      :start_over => game.start_over()
      :hint => game.take_hint()
      :hide_ages => game = game.with_clues_of(game.puzzle.with_ages_hidden())
      :show_ages => game = game.with_clues_of(courtyard().puzzle)
    }

    expect game.species.size == game.theory.ring_count()
  }

  while game.can_undo() { game.undo() }
  expect game.is_blank() and game.notes.is_empty()
}

fn years_by_place(game: Game) -> Map<Hex, Year> {
  var years = Map<Hex, Year>()
  for cell, place in game.puzzle.lawn.places {
    if game.theory.written[cell] is some(year) { years[place] = year }
  }

  years
}

fn notes_by_place(game: Game) -> Set<(Hex, Note)> {
  Set.of(game.notes.map(((cell, note)) => (game.puzzle.lawn.places[cell], note)))
}

// The claims look just one step back or forward, so this goes further. No year here is 1, so the
// lawn is never solved.
test "Undo and Redo go through a plain list of the lawn's versions" (seed: u32) {
  var game = courtyard(), rng = random.new(seed)
  var versions: List<(Map<Hex, Year>, Set<(Hex, Note)>)> = [(Map(), Set())], at = 0
  (places, stone) = (hex.within(1), place_at(game, 5, 6))
  for _ in 0..80 {
    (here, there) = (places[rng.below(places.size)], places[rng.below(places.size)])
    is_free = there != stone and not versions[at].0.has(there)
    var years = copy versions[at].0, jotted = copy versions[at].1
    game.select(here)
    match rng.below(13) {
      0 | 1 => {
        year = Year(rng.between(2, 4))
        game.write(year)
        if here != stone { years[here] = year }
      }
      2 => {
        game.write(none)
        _ = years.swap_remove(here)
      }
      3 => {
        game.pick_up()
        game.drag_to(there)
        game.put_down()
        if is_free and years.swap_remove(here) is some(year) { years[there] = year }
      }
      4 => {
        game.start_over()
        years.clear()
        jotted.clear()
      }
      5..=7 => {
        note = [Note.year(1), :year(4), :year(5), :untouched, :barren][rng.below(5)]
        game.toggle_note(note)
        is_frozen = years.has(here) and note != :barren
        if here != stone and note != :year(5) and not is_frozen {
          if jotted.has((here, note)) {
            jotted.swap_remove((here, note))
          } else {
            jotted.add((here, note))
          }
        }
      }
      8 => {
        game.rub_out_notes()
        jotted.swap_remove((here, :barren))
        if not years.has(here) { jotted.retain(((place, _)) => place != here) }
      }
      else => {
        // A drag that's under way is canceled first.
        game.pick_up()
        game.drag_to(there)
        is_back = rng.chance(0.6)
        if is_back { game.undo() } else { game.redo() }
        at = (if is_back { at - 1 } else { at + 1 }).clamp(0, versions.size - 1)
        (years, jotted) = versions[at]
      }
    }

    if (years, jotted) != versions[at] {
      versions.truncate(at + 1)
      versions.push((years, jotted))
      at += 1
    }

    expect (years_by_place(game), notes_by_place(game)) == versions[at]
    expect (game.can_undo(), game.can_redo()) == (at > 0, at < versions.size - 1)
  }
}

test "Undo goes back 1,000 steps, and no further" {
  var game = courtyard(), undone = 0
  for change in 0..1001 { write_at(edit game, 4, 2, Year(2 + change % 2)) }
  while game.can_undo() {
    game.undo()
    undone += 1
  }

  expect undone == 1000 and written_at(game, 4, 2) == 2
}

test "the Hint button alone solves a lawn, and each press can be undone" {
  set_time_limit(120s)
  var game = blank(each(Level.all), each(2, 17))
  game.select(hex.middle)
  game.write(game.puzzle.now)
  before = game.settled_years()
  var presses = 0
  while not game.is_solved() {
    game.take_hint()
    presses += 1
    expect presses <= 1 + game.puzzle.fungus_count() * (game.puzzle.now - 1)
  }

  for _ in 0..presses { game.undo() }
  expect game.settled_years() == before
}

test "saved years are left out if one is from a year that hasn't come" {
  puzzle = courtyard().puzzle
  var saved = Sheet.blank(puzzle)
  (saved.years[0], saved.years[1]) = (2, 4)
  expect Game(puzzle, saved).sheet() == saved
  saved.years[1] = 5
  expect Game(puzzle, saved).is_blank()
}

test "a hint leaves its cell's notes, and is still described after a note and its Undo" {
  var game = courtyard()
  jot_at(edit game, 3, 3, [:year(2)])
  game.take_hint()
  hint = game.hint
  expect written_at(game, 3, 3) == 3 and game.selected_notes().is_empty()
  game.toggle_note(:barren)
  expect game.selected_notes() == [:barren] and game.hint == hint
  game.undo()
  expect hint is not none and game.hint == hint
  game.write(none)
  expect game.selected_notes() == [:year(2)]
}

test "no note changes during a drag, or on a solved lawn" {
  var game = courtyard()
  jot_at(edit game, 5, 5, [:barren])
  game.write(each(1, 2))
  game.pick_up()
  if each(true, false) { game.toggle_note(:barren) } else { game.rub_out_notes() }
  expect game.selected_notes() == [:barren]
}

test "hiding the ages and showing them again leaves a game as it was, even during a drag" {
  var game = courtyard()
  game.take_hint()
  game.toggle_note(:barren)
  write_at(edit game, 7, 3, 2)
  game.undo()
  game.go_to_year(3)
  if each(false, true) {
    write_at(edit game, 6, 5, 2)
    game.pick_up()
    game.drag_to(place_at(game, 5, 5))
  }

  ageless = game.with_clues_of(game.puzzle.with_ages_hidden())
  expect ageless.puzzle.clues != game.puzzle.clues and ageless.sheet() == game.sheet()
  expect ageless.with_clues_of(game.puzzle) == game
}

test "the hints are the same with the ages hidden, and they still solve the lawn" {
  var game = blank(each(Level.courtyard, :garden, :orchard), 2)
  var ageless = Game(game.puzzle.with_ages_hidden(), game.sheet())
  while not game.is_solved() {
    game.take_hint()
    ageless.take_hint()
    expect ageless.hint == game.hint and ageless.is_solved() == game.is_solved()
  }
}
