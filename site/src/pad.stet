// The buttons that write a year in the selected cell.
import icons { Icon }
import ./rules/game { Game }
import ./rules/growth { Year }
import ./session

pub view Pad(game: Game) {
  live written = game.selected_year()

  <div class="pad" role="group" aria-label="The year that this cell was reached">
    for year in 1..=game.puzzle.now {
      <button
        aria-label="Write year {year}"
        aria-pressed={@written == Year(year)}
        disabled={not game.can_write()}
        on.click={session.change((edit it) => it.write(Year(year)))}
      >
        "{year}"
      </button>
    }
    <button
      aria-label="Rub out"
      disabled={not game.can_write() or @written is none}
      on.click={session.change((edit it) => it.write(none))}
    >
      <Icon name={icons.eraser}/>
    </button>
  </div>
}
