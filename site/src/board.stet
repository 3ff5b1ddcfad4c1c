// The lawn, as two canvases. The turf is painted once, and the rest whenever it changes.
import browser
import ./art/layout
import ./art/painter
import ./art/pen { Pen, start_over }
import ./art/turf
import ./rules/puzzle { Puzzle }

// There are enough pixels for a large, sharp screen, and the style sheet scales them to fit.
const pixels_across = 1500
const pixels_down = 1380

pub view Board(puzzle: Puzzle) {
  <div class="board">
    <canvas
      id="turf"
      width={pixels_across}
      height={pixels_down}
      aria-hidden="true"
      on.mount={turf.paint(clean_pen(element), puzzle.lawn)}
    ></canvas>
    <canvas
      id="lawn"
      width={pixels_across}
      height={pixels_down}
      role="img"
      aria-label="The lawn"
      on.mount={painter.paint(clean_pen(element), puzzle)}
    ></canvas>
  </div>
}

fn clean_pen(canvas: HTMLCanvasElement) -> Pen {
  pen = canvas.get_context("2d") else panic("a canvas has a 2D context")
  start_over(pen, layout.width)
  pen
}
