// A puzzle in which the player works out where and when each fairy ring began.
import ./board { Board }
import ./rules/level { LawnName }
import ./rules/puzzle { Puzzle }

view Page() {
  live puzzle = Puzzle(LawnName { level: :orchard, number: 1 })

  <div class="app dark">
    <header><h1>"Broken Fairy Rings"</h1></header>
    <main>
      <section class="stage"><Board puzzle={@puzzle}/></section>
    </main>
  </div>
}
