// A puzzle in which the player works out where and when each fairy ring began.
import widgets/tooltips
import ./board { Board }
import ./panel { Panel }
import ./session
import ./timeline { Timeline }

view Page() {
  <div class="app dark">
    <header><h1>"Broken Fairy Rings"</h1></header>
    <main>
      <section class="stage"><Board game={session.game}/><Timeline game={session.game}/></section>
      <aside><h2>{session.game.puzzle.name.title()}</h2><Panel game={session.game}/></aside>
    </main>
    <tooltips.Tooltips/>
  </div>
}
