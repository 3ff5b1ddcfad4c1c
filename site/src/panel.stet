// The panel beside the lawn: how the puzzle stands, and the means to go on with it.
import icons { Icon }
import ./pad { Pad }
import ./picker
import ./rules/game { Game }
import ./rules/growth
import ./session
import ./words

pub view Panel(game: Game) {
  if game.is_solved() { <Findings game={game}/> } else { <Workings game={game}/> }
  <p class="sr-only" role="status">
    if game.is_solved() { "The lawn is solved." }
  </p>
}

view Workings(game: Game) {
  <section class="workings">
    <p class="briefing">{words.briefing(game)}</p>
    <Tallies game={game}/>
    <p class="advice" role="status">{words.next_step(game, session.shows_rings)}</p>
    <Pad game={game}/>
    <div class="details" aria-live="polite">
      <p class="about-cell">
        if game.cursor is some(place) {
          <span class="sr-only">"At {words.address(place, game.puzzle.lawn.radius)}. "</span>
        }
        <span id="about-cell">{words.about_cursor(game, session.shows_rings)}</span>
      </p>
      <Clashes game={game}/>
    </div>
    <Tools game={game}/>
    <Switches/>
  </section>
}

view Switches() {
  <div class="switches">
    <label>
      <input
        type="checkbox"
        role="switch"
        checked={session.saver.progress.is_by_hand()}
        on.change={session.saver.set_by_hand(checked)}
      />
      "Fill in the years by hand"
    </label>
    <label>
      <input
        type="checkbox"
        role="switch"
        checked={session.hides_ages}
        on.change={session.saver.set_hides_ages(checked)}
      />
      "Hide the ages"
    </label>
    <p id="ages-hidden" role="status">
      if session.hides_ages and session.sown is some(sown) {
        {words.ages_hidden(sown.labelled, sown.ageless)}
      }
    </p>
  </div>
}

view Clashes(game: Game) {
  live clashes = game.clashes()
  live count = @clashes.count(clash => clash is not none)

  <p class="clashes" class.some={@count > 0}>
    if @count > 0 { <Icon name={icons.triangle_alert}/> }
    <span id="clash-count">{words.clash_count(@count)}</span>
    if game.selected() is some(cell) and @clashes[cell] is some(clash) {
      " "
      <span id="clash-reason">{words.about_clash(game, clash)}</span>
    }
  </p>
}

view Tools(game: Game) {
  <div class="tools">
    <button
      class="icon ghost"
      aria-label="Undo"
      data-tip="Undo"
      disabled={not game.can_undo()}
      on.click={session.change((edit it) => it.undo())}
    >
      <Icon name={icons.undo_2}/>
    </button>
    <button
      class="icon ghost"
      aria-label="Redo"
      data-tip="Redo"
      disabled={not game.can_redo()}
      on.click={session.change((edit it) => it.redo())}
    >
      <Icon name={icons.redo_2}/>
    </button>
    <button
      class="ghost"
      disabled={not game.can_start_over()}
      on.click={session.change((edit it) => it.start_over())}
    >
      "Start over"
    </button>
    <button class="end" on.click={session.change((edit it) => it.take_hint())}>
      <Icon name={icons.shovel}/>
      "Hint"
    </button>
  </div>
}

view Tallies(game: Game) {
  theory = game.theory

  <dl class="tallies">
    <Tally title="Starts placed" done={theory.ring_count()} wanted={game.puzzle.fungus_count()}/>
    <Tally title="Clues that fit" done={theory.count(:fits)} wanted={theory.clue_count()}/>
  </dl>
}

// A tally would give the hidden rings away, so by hand it shows only its goal.
view Tally(title: Str, done: Size, wanted: Size) {
  live shown = if session.shows_rings { done } else { 0 }

  <div class.over={@shown > wanted} style.--share="{min(@shown, wanted) * 100 / wanted}%">
    <dt>{title}</dt>
    <dd>
      if session.shows_rings { "{done} of {wanted}" } else { "? of {wanted}" }
    </dd>
  </div>
}

view Findings(game: Game) {
  live starts = growth.starts(game.theory.story.history).sorted_by(start => start.year)

  <section class="findings">
    <h3>"That’s how it happened"</h3>
    <ul>
      for start in @starts key start.cell {
        species = game.species[start.cell]
        <li style.--hue="{species.hue}">
          <strong>{species.title}</strong>
          " {words.about_start(game, start)}"
        </li>
      }
    </ul>
    <picker.Onward name={game.puzzle.name}/>
    <div class="tools">
      <button class="ghost" on.click={session.change((edit it) => it.start_over())}>
        "Play it again"
      </button>
    </div>
  </section>
}
