import browser
import ./art/paint
import ./art/terrain
import ./rules/nests { Nest }

fn animate(canvas: HTMLCanvasElement) {
  context = canvas.get_context("2d") else return
  egg = Nest.hollow.new_egg()
  loop {
    now = await Window.next_frame()
    paint.fit_to_canvas(context)
    terrain.draw(context, egg.cave, egg.day(), now / 1000.0)
  }
}

view Page() {
  <main class="dark">
    <canvas
      width="960"
      height="720"
      role="img"
      aria-label="The cave"
      on.mount={await animate(element)}
    ></canvas>
  </main>
}
