// A puzzle in which the player works out where and when each fairy ring began.
import ./board { Board }
import ./pad { Pad }
import ./session

view Page() {
  <div class="app dark">
    <header><h1>"Broken Fairy Rings"</h1></header>
    <main>
      <section class="stage"><Board game={session.game}/></section>
      <aside><Pad game={session.game}/></aside>
    </main>
  </div>
}
