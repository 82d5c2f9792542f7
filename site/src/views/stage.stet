// The canvas, and the loop that paints it.
import browser
import ../art/cave_scene
import ../art/paint { Pen }
import ../game
import ../motion
import ../pointer
import ../rules/organs { Organ }

live description =
  "The cave. The egg is in column {game.egg.place.column + 1}, row {game.egg.place.row + 1},"
    + " with its {Organ.on(game.egg.pose.down()).noun} underneath."

fn draw(pen: Pen) {
  paint.fit_to_canvas(pen)
  cave_scene.draw(pen, game.egg, motion.lag, pointer.preview, motion.night, motion.seconds)
}

fn animate(canvas: HTMLCanvasElement) {
  pen = canvas.get_context("2d") else return
  var last_frame = await Window.next_frame()
  loop {
    draw(pen)
    now = await Window.next_frame()

    // A hidden tab gets no frames, so a long gap counts as a short one.
    motion.advance(min(now - last_frame, 250.0) / 1000.0)
    last_frame = now
  }
}

pub view Stage() {
  <canvas
    width="960"
    height="720"
    role="img"
    aria-label={@description}
    on.pointerdown={pointer.press(event)}
    on.pointermove={pointer.move(event)}
    on.pointerup={pointer.release(event)}
    on.pointercancel={pointer.release(event)}
    on.pointerleave={pointer.release(event)}
    on.mount={await animate(element)}
  ></canvas>
}
