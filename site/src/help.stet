// The rules, and how to play.
import icons { Icon }
import widgets/dialog
import widgets/shortcuts
import ./keys

pub view Help() {
  var is_open = false

  <button class="ghost opener" aria-label="How to play" on.click={@is_open = true}>
    <Icon name={icons.circle_question_mark}/>
    <span>"How to play"</span>
  </button>
  if @is_open {
    <dialog.Dialog class="help" aria-label="The rules" on.close={@is_open = false}>
      <h2 tabindex="-1" autofocus>"How a fairy ring grows"</h2>
      <ul>
        <li>
          "A fungus starts in one cell, and spreads one step outward every year, bending around paving stones."
        </li>
        <li>
          "Its mushrooms stand only on the ground that it took this year. Behind them the soil is spent, and no fungus can enter it again."
        </li>
        <li>
          "A cell that two fungi reach in the same year goes barren. It has no mushrooms, and spreads nothing. If it’s marked, it’s marked as spent, or dated with the year that they met."
        </li>
      </ul>
      <h2>"Finding the starts"</h2>
      <p>
        "Only some cells are marked, and an unmarked cell could be anything. But there’s just one way to explain the marks with the number of fungi that you’re told."
      </p>
      <ul>
        <li>
          "Pick a cell, and write the year that it was reached. A ring grows from there, and fills in the later years for you."
        </li>
        <li>
          "Write an earlier year beside it to trace the ring back, or drag a year to move it."
        </li>
        <li>
          "A clue gets a tick when your rings explain it, and a cross when they get there too soon or leave its mushrooms barren. Untouched soil needs no tick. You’ve won when every clue fits, with no extra rings."
        </li>
        <li>
          "Three dots mean “not yet”. A ring of yours reaches that clue, but too late to fit it. Spent soil with this mark may instead be where another ring meets yours this year, so a true year can draw the mark."
        </li>
        <li>
          "A cross doesn’t always mean that a year is wrong. A ring that you haven’t placed or traced back yet may get in the way."
        </li>
        <li>
          "For a sterner test, fill in the years by hand. You get no rings, ticks or crosses until your starts are right."
        </li>
        <li>
          "“Hide the ages” turns the labels into plain spent soil, on every lawn, and you can flip it as you play. A label stays only if the lawn needs it to have just one answer. The panel says how many are hidden."
        </li>
      </ul>
      <h2>"Notes"</h2>
      <ul>
        <li>
          "With Pencil on, a digit pencils in a year that the cell may be, or takes it off again, and Rub out clears the notes that show there. No ring grows from a note."
        </li>
        <li>
          "Untouched (U) adds to that list. Barren (B) says that two rings met there. Both work with Pencil on or off."
        </li>
        <li>
          "A written year hides the list until it’s rubbed out or dragged away, but Barren still shows. Notes show only in the present year."
        </li>
      </ul>
      <h2>"Clashes"</h2>
      <p>
        "A triangle marks a cell where what you’ve put down breaks the rules, even by hand. Pick it to see why. A cell clashes if:"
      </p>
      <ol>
        <li>
          "Nothing that you have for it fits its clue. Spent soil fits this year only if it’s noted Barren."
        </li>
        <li>
          "It has to be two or more years from a neighbor, and the earlier of them isn’t noted Barren. Untouched counts as next year."
        </li>
        <li>"It’s noted Barren, but two rings can’t have met there."</li>
        <li>
          "Its year has to be a start, since no neighbor may be one year earlier, and there are more such years than fungi."
        </li>
      </ol>
      <p>
        "Clashes go only by what you can see, so a wrong year may not clash. A true one can, until you’ve noted which cells are barren."
      </p>
      <h2>"Keys"</h2>
      <p>"On the lawn, the arrow keys pick a cell and a digit writes or pencils its year."</p>
      <shortcuts.Sheet commands={keys.listed}/>
      <footer>
        <button class="primary" on.click={@is_open = false}>"Back to the lawn"</button>
      </footer>
    </dialog.Dialog>
  }
}
