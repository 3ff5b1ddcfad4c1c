// The sentences that describe a game.
import ./rules/advice { Advice, Remedy }
import ./rules/ages
import ./rules/clashes { Clash, Sight }
import ./rules/clues { Clue }
import ./rules/game { Game }
import ./rules/growth { Start, Year }
import ./rules/hex { Hex }
import ./rules/hints { Hint }
import ./rules/lawn { Cell }
import ./rules/notes { Note }
import ./rules/puzzle { Puzzle }

pub fn briefing(game: Game) -> Text {
  (now, fungi) = (game.puzzle.now, game.puzzle.fungus_count())
  if fungi == 1 {
    return "It’s year {now}. One fungus grew here. Where and when did it begin?"
  }

  "It’s year {now}, and {fungi} fungi grew here. Where and when did each begin?"
}

// What to try next.
pub fn next_step(game: Game, shows_rings: Bool) -> Text {
  if game.hint is some(hint) { return about_hint(game, hint) }
  Advice { finding, remedies } = advice.give(game.puzzle, game.theory, shows_rings)
  (rings, wanted) = (game.theory.ring_count(), game.puzzle.fungus_count())
  inside = game.puzzle.now - 1
  match finding {
    :blank =>
      "Mushrooms stand on this year’s ground, so the cells just inside an arc were reached in year "
        + "{inside}. Pick one, and write {inside}."
    :rings_hidden => "Each used cell is a start, or comes one year after a neighbor. The rings will appear once your starts are right."
    :right => "Every clue fits. Put the year down to finish."
    :crossed(count, may_be_right) => {
      doubt = if may_be_right { ", but they may still be right" } else { "" }
      "Your years go against {count.with_noun("clue", "clues")}{doubt}. {to_try(remedies)}"
    }
    :not_yet(count) => "Your rings reach {count.with_noun("clue", "clues")} that they don’t fit yet. {to_try(remedies)}"
    :too_many_rings => "Every clue fits, but that took {rings} rings, and the lawn has only {wanted}. {to_try(remedies)}"
    :unfinished => "No clue is against you. {to_try(remedies)}"
  }
}

fn to_try(remedies: [Remedy]) -> Text { "Try {remedies.map(about_remedy).join(", or ")}." }

table about_remedy(remedy: Remedy) -> Str {
  :trace_back => "an earlier year beside a start"
  :add_ring   => "another ring"
  :mend_start => "moving or rubbing out a start"
}

fn about_hint(game: Game, hint: Hint) -> Text {
  lawn = game.puzzle.lawn
  place = address(lawn.places[hint.cell], lawn.radius)
  year = hint.year else return "Your start at {place} was wrong, so it has been rubbed out."
  "A soil test shows that {place} was reached in year {year}."
}

// What's known about the selected cell, what the player's years make of it, and its notes.
pub fn about_cursor(game: Game, shows_rings: Bool) -> Text {
  if game.cursor is none { return "Pick a cell on the lawn." }
  cell = game.selected() else return "A paving stone. Rings have to go around it."
  seen = if game.puzzle.clues[cell] is some(clue) {
    about_clue(clue, game.puzzle.now)
  } else {
    "Unmarked."
  }

  var sentences: List<Text> = [seen]
  if shows_rings { sentences.push(about_soil(game, cell)) }
  if game.shows_notes() { sentences.append(about_notes(game.selected_notes())) }
  sentences.join(" ")
}

fn about_notes(jotted: [Note]) -> List<Text> {
  var options = List<Text>(), sentences = List<Text>()
  for note in jotted {
    if note is :year(year) { options.push("{year}") }
    if note is :untouched { options.push("untouched") }
  }

  if not options.is_empty() { sentences.push("Pencilled: {options.join(" or ")}.") }
  if jotted.has(:barren) { sentences.push("Noted barren.") }
  sentences
}

fn about_clue(clue: Clue, now: Year) -> Text {
  match clue {
    :mushrooms => "Mushrooms, so reached this year."
    :spent => "Spent soil."
    :untouched => "Untouched soil."
    :dated(year) => "Aged {(now - year).with_noun("year", "years")}, so reached in year {year}."
  }
}

fn about_soil(game: Game, cell: Cell) -> Text {
  match game.theory.story.history[cell] {
    :untouched => "No ring of yours gets here."
    :barren(year) => "Your rings meet here in year {year}, and leave it barren."
    :used(year, fungus) => {
      verb = if fungus == cell { "starts" } else { "gets" }
      aside = if game.theory.is_overrun(cell) { ", sooner than you wrote" } else { "" }
      "Your {game.species[fungus].title} {verb} here in year {year}{aside}."
    }
  }
}

// There's no ageless lawn until the search for one is over.
pub fn ages_hidden(labelled: Puzzle, ageless: Puzzle?) -> Text {
  left = ageless else return "Hiding the ages…"
  labels = ages.count(labelled.clues)
  "Ages hidden: {labels - ages.count(left.clues)} of {labels}"
}

pub fn clash_count(count: Int) -> Text {
  if count == 0 { "Nothing clashes." } else { "{count.with_noun("cell clashes", "cells clash")}." }
}

// Why the selected cell clashes.
pub fn about_clash(game: Game, clash: Clash) -> Text {
  fungi = game.puzzle.fungus_count()
  (unless_this, unless_that) = if fungi == 1 {
    ("", "")
  } else {
    (", unless this cell is barren", ", unless that cell is barren")
  }

  match clash {
    :against(clue) => "What you have here doesn’t fit the {clue_name(clue)}, which {demand(clue)}."
    :too_early_for(other) =>
      "A ring here would spread too soon for {neighbor(game, other)}{unless_this}."
    :too_late_for(other) =>
      "A ring would spread here sooner than you have it, from {neighbor(game, other)}{unless_that}."
    :barren_on(clue) => "A cell with {clue_name(clue)} can’t be barren."
    :barren_with_one_fungus =>
      "It takes two rings to leave a cell barren, and this lawn has only one fungus."
    :barren_with_no_meeting => "Two rings can’t have met here, since it takes two neighbors that may be one year earlier and aren’t barren."
    :too_many_starts(count) => "No neighbor may be a year earlier, so this must be a start. That makes {count} starts, and the lawn has only {fungi.with_noun("fungus", "fungi")}."
  }
}

table clue_name(clue: Clue) -> Str {
  :mushrooms => "mushrooms"
  :spent     => "spent soil"
  :untouched => "untouched soil"
  :dated(_)  => "label"
}

fn demand(clue: Clue) -> Text {
  match clue {
    :mushrooms => "stand on this year’s ground"
    :spent => "was reached before this year, or this year if it’s noted barren"
    :untouched => "was never reached"
    :dated(year) => "says year {year}"
  }
}

// Names a cell by whatever gives it its options.
fn neighbor(game: Game, cell: Cell) -> Text {
  Sight { clue, written, notes } = game.sights()[cell]
  place = address(game.puzzle.lawn.places[cell], game.puzzle.lawn.radius)
  if written is some(year) { return "your {year} at {place}" }
  if notes.any(note => note is not :barren) { return "what you’ve pencilled at {place}" }
  "the {clue_name(clue else panic("a cell that may be anything clashes with no neighbor"))} at {place}"
}

// What the lawn looks like in the year that's shown.
pub fn about_year(game: Game, shows_rings: Bool) -> Text {
  if game.is_blank() { return "Write some years, and scrub through them here" }
  if game.year == 0 { return "Before the first spore" }
  if not shows_rings { return "Year {game.year}, as you have it" }
  history = game.shown()
  fruiting = history.count(soil => soil.fruiting_in(game.year) is not none)
  barren = history.count(soil => soil is :barren(_))
  whose = if game.is_solved() { "" } else { ", as you have it" }
  "Year {game.year}{whose}: {fruiting} fruiting, {barren} barren"
}

// Rows are counted from the top, and the cells of a row from the left, along with its stones.
pub fn address(place: Hex, radius: Int) -> Text {
  "row {row_number(place.r, radius)}, cell {place.q + radius + 1 + min(place.r, 0)}"
}

pub fn row_number(r: Int, radius: Int) -> Int { r + radius + 1 }

pub fn about_start(game: Game, start: Start) -> Text {
  lawn = game.puzzle.lawn
  "began in year {start.year}, at {address(lawn.places[start.cell], lawn.radius)}"
}

expect address(Hex { q: 0, r: -4 }, 4) == "row 1, cell 1"
expect address(Hex { q: 0, r: 0 }, 4) == "row 5, cell 5"
expect address(Hex { q: 0, r: 4 }, 4) == "row 9, cell 5"
