// The keyboard's shortcuts.
import widgets/shortcuts
import ./rules/game { Game }
import ./rules/growth { Year }
import ./rules/hex { Heading }
import ./rules/notes { Note }
import ./session

pub type Action =
  | write(Year)
  | rub_out
  | pencil
  | note(Note)
  | move(Heading)
  | let_go
  | undo
  | redo
  | hint
  | earlier
  | later
  | play

pub type Command = shortcuts.Command<Action>

// The help lists these, and describes the arrows and the digits in a sentence.
pub const listed: List<Command> = [
  Command { id: :rub_out, label: "Rub out", keys: "backspace" },
  Command { id: :pencil, label: "Turn Pencil on or off", keys: "n" },
  Command { id: :note(:untouched), label: "Note as untouched", keys: "u" },
  Command { id: :note(:barren), label: "Note as barren", keys: "b" },
  Command { id: :undo, label: "Undo", keys: "mod+z" },
  Command { id: :redo, label: "Redo", keys: "mod+shift+z" },
  Command { id: :hint, label: "Take a hint", keys: "h" },
  Command { id: :earlier, label: "Show the year before", keys: "[" },
  Command { id: :later, label: "Show the year after", keys: "]" },
  Command { id: :play, label: "Play the years, or pause", keys: "p" },
]

// The arrows are left to scroll the page while no cell is selected.
pub fn commands(game: Game) -> List<Command> {
  var all = listed
  all.push(Command { id: :rub_out, label: "Rub out", keys: "delete" })
  for year in 1..=game.puzzle.now {
    all.push(Command {
      id: :write(Year(year)),
      label: "Write year {year}",
      keys: shortcuts.Keys("{year}"),
    })
  }

  if game.cursor is none { return all }
  all.push(Command { id: :let_go, label: "Let go of the cell", keys: "escape" })
  for heading in Heading.all {
    all.push(Command {
      id: :move(heading),
      label: "Move {heading.name}",
      keys: shortcuts.Keys(heading.name),
    })
  }

  all
}

// A held key would give the whole answer away, or flick a note on and off.
pub fn repeats(action: Action) -> Bool {
  match action {
    :hint | :pencil | :note(_) => false
    :write(_) => not session.is_pencilling
    else => true
  }
}

pub fn run(action: Action) {
  match action {
    :write(year) => session.enter_year(year)
    :rub_out => session.rub_out()
    :pencil => session.toggle_pencil()
    :note(note) => session.change((edit it) => it.toggle_note(note))
    :move(heading) => session.change((edit it) => it.move_cursor(heading))
    :let_go =>
      session.change((edit it) => if it.is_dragging() { it.cancel_drag() } else { it.select(none) })
    :undo => session.change((edit it) => it.undo())
    :redo => session.change((edit it) => it.redo())
    :hint => session.change((edit it) => it.take_hint())
    :earlier => session.change((edit it) => it.go_to_year(it.year - 1))
    :later => session.change((edit it) => it.go_to_year(it.year + 1))
    :play => session.play_or_pause()
  }
}
