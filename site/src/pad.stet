// The buttons that write a year or a note in the selected cell.
import icons { Icon }
import ./rules/game { Game }
import ./rules/growth { Year }
import ./rules/notes { Note }
import ./session

pub view Pad(game: Game) {
  live has_something_to_rub_out = if session.is_pencilling {
    not game.selected_notes().is_empty()
  } else {
    game.selected_year() is not none
  }

  <div class="pad" class.pencilling={session.is_pencilling}>
    <div class="digits" role="group" aria-label="The year that this cell was reached">
      for year in 1..=game.puzzle.now { <YearButton game={game} year={Year(year)}/> }
      <button
        aria-label="Rub out"
        disabled={not game.can_write() or not @has_something_to_rub_out}
        on.click={session.rub_out()}
      >
        <Icon name={icons.eraser}/>
      </button>
    </div>
    <div class="notes" role="group" aria-label="Notes">
      <label>
        <input
          type="checkbox"
          role="switch"
          checked={session.is_pencilling}
          on.change={session.toggle_pencil()}
        />
        "Pencil"
      </label>
      <NoteButton game={game} note={:untouched}>"Untouched"</NoteButton>
      <NoteButton game={game} note={:barren}>"Barren"</NoteButton>
    </div>
  </div>
}

view YearButton(game: Game, year: Year) {
  (verb, is_pressed, is_enabled) = if session.is_pencilling {
    ("Pencil", game.selected_notes().has(:year(year)), game.can_note(:year(year)))
  } else {
    ("Write", game.selected_year() == year, game.can_write())
  }

  <button
    aria-label="{verb} year {year}"
    aria-pressed={is_pressed}
    disabled={not is_enabled}
    on.click={session.enter_year(year)}
  >
    "{year}"
  </button>
}

view NoteButton(game: Game, note: Note, children: view()) {
  <button
    aria-pressed={game.selected_notes().has(note)}
    disabled={not game.can_note(note)}
    on.click={session.change((edit it) => it.toggle_note(note))}
  >
    children()
  </button>
}
