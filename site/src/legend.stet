// The key to the lawn's marks, drawn by the same code as the lawn.
import browser
import random
import ./art/marks
import ./art/pen { clean_pen, hexagon, keep_painted, shifted }
import ./art/sprites
import ./art/turf

table Sign  | title: Str     | meaning: Str {
  mushrooms | "Mushrooms"    | "reached this year"
  spent     | "Spent"        | "used, but bare"
  untouched | "Untouched"    | "never reached"
  dated     | "Dated"        | "reached in that year"
  stone     | "Paving"       | "rings go around"
  barren    | "Barren"       | "two rings met here"
  not_yet   | "Not yet"      | "late, or two rings meet"
  pencilled | "Pencilled"    | "2, or untouched"
  noted     | "Noted barren" | "you think rings met"
  clash     | "Clash"        | "pick it to see why"
}

pub view Legend() {
  <ul class="legend" aria-label="Key">
    for sign in Sign.all {
      <li>
        <canvas
          width="120"
          height="120"
          aria-hidden="true"
          on.mount={await keep_painted(element, () => paint(element, sign))}
        ></canvas>
        <div><strong>{sign.title}</strong><small>{sign.meaning}</small></div>
      </li>
    }
  </ul>
}

fn paint(canvas: HTMLCanvasElement, sign: Sign) {
  pen = clean_pen(canvas, 200.0)
  pen.translate(100, 100)
  if sign is not :stone { hexagon(pen, 97.0, 14.0, "hsl(108 33% 31%)") }
  var rng = random.new(1)
  match sign {
    :mushrooms => sprites.clue(pen, :mushrooms)
    :spent => sprites.clue(pen, :spent)
    :untouched => sprites.clue(pen, :untouched)
    :dated => sprites.clue(pen, :dated(2))
    :stone => turf.stone(pen, edit rng)
    :barren => marks.cracked_earth(pen)
    :not_yet => shifted(pen, -104.0, 96.0, 2.0, () => marks.not_yet(pen))
    :pencilled => shifted(pen, 0.0, 0.0, 1.4, () => marks.pencilled(pen, ["2", "U"]))
    :noted => shifted(pen, 110.0, -104.0, 2.0, () => marks.barren_note(pen))
    :clash => shifted(pen, 100.0, 96.0, 2.0, () => marks.clash(pen))
  }
}
