// Small lawns and games for the tests of the rules.
import ./clues { Clue }
import ./game { Game }
import ./growth { Soil, Spores, Year }
import ./hex { Hex }
import ./lawn { Cell, Lawn }
import ./level { LawnName, LawnNumber, Level }
import ./notes { Note }
import ./puzzle { Puzzle }
import ./sheet { Sheet }

// Reads rows such as ". 1 #", in which a digit is a spore's year and # is a stone.
pub fn sketch(rows: [Str]) -> (Lawn, Spores) {
  radius = rows.size / 2
  marks = rows.flat_map(row => row.words().map(word => "{word}"))
  var stones = List<Hex>(), spores = List<Year?>()
  for at, place in hex.within(radius) {
    if marks[at] == "#" {
      stones.push(place)
    } else {
      spores.push(Year.of(marks[at].to_int() else 0))
    }
  }

  (Lawn(radius, stones: stones), spores)
}

// Each cell's year, after a letter for its fungus or an x if it's barren.
pub fn picture(lawn: Lawn, history: [Soil]) -> List<Text> {
  fungi = growth.starts(history).map(start => start.cell)
  var rows = List.filled(2 * lawn.radius + 1, List<Text>())
  for place in hex.within(lawn.radius) {
    rows[place.r + lawn.radius].push(match lawn.cell_at(place).map(cell => history[cell]) {
      none => "##"
      some(:untouched) => ".."
      some(:barren(year)) => "x{year}"
      some(:used(year, fungus)) => "{Char("abcdefgh"[fungi.find(fungus) else 7])}{year}"
    })
  }

  rows.map(row => row.join(" "))
}

// Every way to add up to `spare` spores in the cells from `first` on, and explain the clues.
pub fn explanations(
  lawn: Lawn,
  now: Year,
  seen: [Clue?],
  planted: [Year?],
  spare: Int,
  first: Int = 0,
) -> List<Spores> {
  var found = List<Spores>()
  if clues.all_fit(seen, growth.grow(lawn, planted, now), now) { found.push(planted) }
  if spare == 0 { return found }
  for cell in first..lawn.size() {
    for year in 1..=now {
      var more: Spores = planted
      more[cell] = Year(year)
      found.append(explanations(lawn, now, seen, more, spare - 1, first: cell + 1))
    }
  }

  found
}

// The place that the page calls by this row and cell, on a lawn of this radius. Both count from 1,
// and a row's cells include its stones.
pub fn addressed(row: Int, cell: Int, radius: Int) -> Hex {
  middle_row = radius + 1
  Hex { q: cell - min(row, middle_row), r: row - middle_row }
}

// The row and cell of a place, which is `addressed` in reverse.
pub fn address_of(place: Hex, radius: Int) -> (Int, Int) {
  row = place.r + radius + 1
  (row, place.q + min(row, radius + 1))
}

pub fn place_at(game: Game, row: Int, cell: Int) -> Hex {
  addressed(row, cell, game.puzzle.lawn.radius)
}

pub fn cell_at(game: Game, row: Int, cell: Int) -> Cell {
  game.puzzle.lawn.cell_at(place_at(game, row, cell)) else panic("that's a stone")
}

pub fn write_at(edit game: Game, row: Int, cell: Int, year: Year?) {
  game.select(place_at(game, row, cell))
  game.write(year)
}

pub fn jot_at(edit game: Game, row: Int, cell: Int, jotted: [Note]) {
  game.select(place_at(game, row, cell))
  for note in jotted { game.toggle_note(note) }
}

pub fn blank(level: Level, number: LawnNumber) -> Game {
  puzzle = Puzzle(LawnName { level, number })
  Game(puzzle, Sheet.blank(puzzle))
}

// A lawn with some years written on it in turn, each as (row, cell, year).
pub fn played(level: Level, number: LawnNumber, years: [(Int, Int, Year)]) -> Game {
  var game = blank(level, number)
  for (row, cell, year) in years { write_at(edit game, row, cell, year) }
  game
}

// Those years as every version has saved them, which is a JSON list with an item for each cell.
pub fn saved_years(level: Level, number: LawnNumber, years: [(Int, Int, Year)]) -> Text {
  written = played(level, number, years).theory.written
  "[{written.map(year => year.map(it => "{it}") else "null").join(",")}]"
}
