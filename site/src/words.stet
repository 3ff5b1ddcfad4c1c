// The sentences that describe a game.
import ./rules/advice { Advice, Remedy }
import ./rules/clues { Clue }
import ./rules/game { Game }
import ./rules/growth { Start, Year }
import ./rules/hex { Hex }
import ./rules/hints { Hint }
import ./rules/lawn { Cell }
import ./rules/notes { Note }

pub fn briefing(game: Game) -> Text {
  (now, fungi) = (game.puzzle.now, game.puzzle.fungus_count())
  if fungi == 1 {
    return "It’s year {now}. One fungus grew here. Where and when did it begin?"
  }

  "It’s year {now}, and {fungi} fungi grew here. Where and when did each begin?"
}

// What to try next.
pub fn next_step(game: Game, shows_rings: Bool) -> Text {
  if game.hint is some(hint) { return about_hint(game, hint) }
  Advice { finding, remedies } = advice.give(game.puzzle, game.theory, shows_rings)
  (rings, wanted) = (game.theory.ring_count(), game.puzzle.fungus_count())
  inside = game.puzzle.now - 1
  match finding {
    :blank =>
      "Mushrooms stand on this year’s ground, so the cells just inside an arc were reached in year "
        + "{inside}. Pick one, and write {inside}."
    :rings_hidden => "Each used cell is a start, or comes one year after a neighbor. The rings will appear once your starts are right."
    :right => "Every clue fits. Put the year down to finish."
    :crossed(count) => {
      doubt = if remedies == [:mend_start] { "" } else { ", but they may still be right" }
      "Your years go against {count.with_noun("clue", "clues")}{doubt}. {to_try(remedies)}"
    }
    :misfitting(count) => "Your rings reach {count.with_noun("clue", "clues")} that they don’t fit yet. {to_try(remedies)}"
    :too_many_rings => "Every clue fits, but that took {rings} rings, and the lawn has only {wanted}. {to_try(remedies)}"
    :unfinished => "No clue is against you. {to_try(remedies)}"
  }
}

fn to_try(remedies: [Remedy]) -> Text { "Try {remedies.map(about_remedy).join(", or ")}." }

table about_remedy(remedy: Remedy) -> Str {
  :trace_back => "an earlier year beside a start"
  :add_ring   => "another ring"
  :mend_start => "moving or rubbing out a start"
}

fn about_hint(game: Game, hint: Hint) -> Text {
  lawn = game.puzzle.lawn
  place = address(lawn.places[hint.cell], lawn.radius)
  year = hint.year else return "Your start at {place} was wrong, so it has been rubbed out."
  "A soil test shows that {place} was reached in year {year}."
}

// What's known about the selected cell, what the player's years make of it, and its notes.
pub fn about_cursor(game: Game, shows_rings: Bool) -> Text {
  if game.cursor is none { return "Pick a cell on the lawn." }
  cell = game.selected() else return "A paving stone. Rings have to go around it."
  seen = if game.puzzle.clues[cell] is some(clue) {
    about_clue(clue, game.puzzle.now)
  } else {
    "Unmarked."
  }

  var sentences: List<Text> = [seen]
  if shows_rings { sentences.push(about_soil(game, cell)) }
  if game.shows_notes() { sentences.append(about_notes(game.selected_notes())) }
  sentences.join(" ")
}

fn about_notes(jotted: [Note]) -> List<Text> {
  var options = List<Text>(), sentences = List<Text>()
  for note in jotted {
    if note is :year(year) { options.push("{year}") }
    if note is :untouched { options.push("untouched") }
  }

  if not options.is_empty() { sentences.push("Pencilled: {options.join(" or ")}.") }
  if jotted.has(:barren) { sentences.push("Noted barren.") }
  sentences
}

fn about_clue(clue: Clue, now: Year) -> Text {
  match clue {
    :mushrooms => "Mushrooms, so reached this year."
    :spent => "Spent soil."
    :untouched => "Untouched soil."
    :dated(year) => "Aged {(now - year).with_noun("year", "years")}, so reached in year {year}."
  }
}

fn about_soil(game: Game, cell: Cell) -> Text {
  match game.theory.story.history[cell] {
    :untouched => "No ring of yours gets here."
    :barren(year) => "Your rings meet here in year {year}, and leave it barren."
    :used(year, fungus) => {
      verb = if fungus == cell { "starts" } else { "gets" }
      aside = if game.theory.is_overrun(cell) { ", sooner than you wrote" } else { "" }
      "Your {game.species[fungus].title} {verb} here in year {year}{aside}."
    }
  }
}

// What the lawn looks like in the year that's shown.
pub fn about_year(game: Game, shows_rings: Bool) -> Text {
  if game.is_blank() { return "Write some years, and scrub through them here" }
  if game.year == 0 { return "Before the first spore" }
  if not shows_rings { return "Year {game.year}, as you have it" }
  history = game.shown()
  fruiting = history.count(soil => soil.fruiting_in(game.year) is not none)
  barren = history.count(soil => soil is :barren(_))
  whose = if game.is_solved() { "" } else { ", as you have it" }
  "Year {game.year}{whose}: {fruiting} fruiting, {barren} barren"
}

// Rows are counted from the top, and the cells of a row from the left, along with its stones.
pub fn address(place: Hex, radius: Int) -> Text {
  "row {place.r + radius + 1}, cell {place.q + radius + 1 + min(place.r, 0)}"
}

pub fn about_start(game: Game, start: Start) -> Text {
  lawn = game.puzzle.lawn
  "began in year {start.year}, at {address(lawn.places[start.cell], lawn.radius)}"
}

expect address(Hex { q: 0, r: -4 }, 4) == "row 1, cell 1"
expect address(Hex { q: 0, r: 0 }, 4) == "row 5, cell 5"
expect address(Hex { q: 0, r: 4 }, 4) == "row 9, cell 5"
