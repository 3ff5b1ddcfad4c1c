// The slider that scrubs through the lawn's history.
import icons { Icon }
import ./rules/game { Game }
import ./session
import ./words

pub view Timeline(game: Game) {
  live caption = words.about_year(game, session.shows_rings)

  <div class="timeline" style.--years="{game.puzzle.now}" style.--year="{game.year}">
    <button
      class="icon"
      aria-label={if session.is_playing { "Pause" } else { "Play the years" }}
      on.click={session.play_or_pause()}
    >
      <Icon name={if session.is_playing { icons.pause } else { icons.play }}/>
    </button>
    <div class="track">
      <p id="about-year">{@caption}</p>
      <input
        type="range"
        aria-label="Year shown"
        aria-valuetext={@caption}
        min="0"
        max={game.puzzle.now}
        value={game.year}
        // The arrows move the slider while it has the focus, and not the lawn's cursor.
        on.keydown={if event.key.starts_with("Arrow") { event.stop_propagation() }}
        on.input={session.change((edit it) => it.go_to_year(value))}
      />
      <div class="years" aria-hidden="true">
        for year in 0..=game.puzzle.now {
          <span class.shown={year == game.year}>
            if year == game.puzzle.now { "{year} (now)" } else { "{year}" }
          </span>
        }
      </div>
    </div>
  </div>
}
