// The lawn, as two canvases. The turf never changes, and the rest is painted whenever it does.
import browser
import ./art/layout { Point }
import ./art/motion { Motion }
import ./art/painter
import ./art/pen { clean_pen, keep_painted }
import ./art/scene { Scene }
import ./art/turf
import ./fireflies { Fireflies }
import ./rules/game { Game }
import ./rules/hex { Hex }
import ./session
import ./words

// There are enough pixels for a large, sharp screen, and the style sheet scales them to fit.
const pixels_across = 1500
const pixels_down = 1380

pub view Board(game: Game) {
  live scene = Scene(game, session.shows_rings)
  var motion = Motion(game.puzzle.lawn.size())

  // The finger or mouse that pressed last. Only that one drags.
  var pointer = 0
  var hovered: Hex? = none
  live is_over_a_year =
    @scene.tiles.any(tile => tile.place == @hovered and tile.written is not none)

  // This paints until the fades are over, so a lawn that's left alone costs nothing. After that it
  // paints only if the browser resets its graphics.
  task repaint {
    restart on @scene, @hovered

    @motion.aim_at(@scene)
    if Window.matches_media("(prefers-reduced-motion: reduce)") { @motion.finish() }
    var last_frame = window.performance.now()
    loop {
      now = await Window.next_frame()
      @motion.advance(max(0.0, now - last_frame))
      last_frame = now
      canvas = document.element("canvas#lawn")
      painter.paint(clean_pen(canvas, layout.width), @scene, @motion, @hovered)
      if @motion.is_still() { _ = await canvas.next_contextrestored() }
    }
  }

  fn paint_turf(canvas: HTMLCanvasElement) {
    turf.paint(clean_pen(canvas, layout.width), game.puzzle.lawn)
  }

  fn place_under(event: PointerEvent) -> Hex? {
    zoom = layout.width / event.width
    layout.place_at(Point { x: event.x * zoom, y: event.y * zoom }, game.puzzle.lawn.radius)
  }

  fn press(event: PointerEvent) {
    if event.button != 0 { return }
    @pointer = event.id
    place = place_under(event)
    session.change((edit it) => {
      it.select(place)
      it.pick_up()
    })
  }

  // The first arrow key picks the middle cell, and the page's shortcuts go on from there.
  fn enter(event: KeyEvent) {
    if game.cursor is not none or not event.key.starts_with("Arrow") { return }
    if event.alt or event.ctrl or event.meta { return }
    event.prevent_default()
    event.stop_propagation()
    session.change((edit it) => it.select(hex.middle))
  }

  fn follow(event: PointerEvent) {
    @hovered = place_under(event)
    place = @hovered else return
    if event.id == @pointer and game.is_dragging() {
      session.change((edit it) => it.drag_to(place))
    }
  }

  <div class="board">
    <canvas
      id="turf"
      width={pixels_across}
      height={pixels_down}
      aria-hidden="true"
      on.mount={await keep_painted(element, () => paint_turf(element))}
    ></canvas>
    <canvas
      id="lawn"
      width={pixels_across}
      height={pixels_down}
      role="application"
      aria-label="The lawn. The arrow keys pick a cell, and a digit writes its year."
      tabindex="0"
      on.keydown={enter(event)}
      class.over-lawn={@hovered is not none}
      class.over-year={@is_over_a_year}
      class.dragging={game.is_dragging()}
      class.has-cursor={game.cursor is not none}
      on.pointerdown={press(event)}
      on.pointermove={follow(event)}
      on.pointerleave={@hovered = none}
      on.pointerup={if event.id == @pointer { session.change((edit it) => it.put_down()) }}
      on.pointercancel={session.change((edit it) => it.cancel_drag())}
    ></canvas>
    <Labels radius={game.puzzle.lawn.radius} cursor={game.cursor}/>
    if game.is_solved() { <Fireflies/> }
  </div>
}

// These are text, so that they can be read however small the lawn is. A screen reader gets the
// address from the cell's description.
view Labels(radius: Int, cursor: Hex?) {
  <div class="labels" aria-hidden="true">
    for r in -radius..=radius {
      Point { x, y } = layout.row_start(r, radius)
      <span
        class="row-number"
        class.picked={cursor?.r == r}
        style.left="{100.0 * x / layout.width}%"
        style.top="{100.0 * y / layout.height}%"
      >
        "{words.row_number(r, radius)}"
      </span>
    }
    if cursor is some(place) { <span id="address">{words.address(place, radius)}</span> }
  </div>
}
