// A puzzle in which the player works out where and when each fairy ring began.
import site
import widgets/shortcuts
import widgets/tooltips
import ./board { Board }
import ./help { Help }
import ./keys
import ./legend { Legend }
import ./panel { Panel }
import ./picker
import ./session
import ./timeline { Timeline }

// The page works from any folder of a site.
const config = site.Config { base: "./" }

view Page() {
  var listener = shortcuts.Listener()

  fn press(event: KeyEvent) {
    game = session.game else return
    action = @listener.press(event, keys.commands(game)) else return
    if not event.repeat or keys.repeats(action) { keys.run(action) }
  }

  <div class="app dark" on.keydown={press(event)}>
    <title>"{session.wanted.title()} · Broken Fairy Rings"</title>
    <header>
      <h1>"Broken Fairy Rings"</h1>
      <picker.Levels/>
      <Help/>
    </header>
    <main class.sowing={session.is_sowing}>
      <section class="stage">
        if session.game is some(game) {
          <Board key={game.puzzle.name.slug()} game={game}/>
          <Timeline key={game.puzzle.name.slug()} game={game}/>
        }
        if session.is_sowing { <p class="waiting">"Sowing the lawn…"</p> }
      </section>
      <aside>
        <picker.Heading name={session.wanted}/>
        if session.game is some(game) { <Panel game={game}/> }
        <Legend/>
      </aside>
    </main>
    <tooltips.Tooltips/>
  </div>
}
