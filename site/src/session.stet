// The game that's on the page.
import ./rules/game { Game }
import ./rules/level { LawnName }
import ./rules/puzzle { Puzzle }

pub var game = Game(Puzzle(LawnName { level: :courtyard, number: 1 }))

pub fn change(act: fn(edit Game)) { act(edit @game) }
