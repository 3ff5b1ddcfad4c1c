// A puzzle in which the player works out where and when each fairy ring began.
import widgets/shortcuts
import widgets/tooltips
import ./board { Board }
import ./keys
import ./panel { Panel }
import ./session
import ./timeline { Timeline }

view Page() {
  var listener = shortcuts.Listener()

  fn press(event: KeyEvent) {
    if @listener.press(event, keys.commands(session.game)) is some(action) { keys.run(action) }
  }

  <div class="app dark" on.keydown={press(event)}>
    <header><h1>"Broken Fairy Rings"</h1></header>
    <main>
      <section class="stage"><Board game={session.game}/><Timeline game={session.game}/></section>
      <aside><h2>{session.game.puzzle.name.title()}</h2><Panel game={session.game}/></aside>
    </main>
    <tooltips.Tooltips/>
  </div>
}
