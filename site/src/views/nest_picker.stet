// The dialog in which a nest is chosen. Each nest keeps its own egg, so leaving one loses nothing.
import browser
import ../art/paint
import ../art/terrain
import ../game
import ../rules/nests { Nest }
import ../saved
import ./popup { Popup }
import ./wishes { Stars }

fn draw_map(canvas: HTMLCanvasElement, nest: Nest) {
  pen = canvas.get_context("2d") else return
  paint.prepare(pen)
  terrain.draw(pen, nest.new_egg().cave, 1, 0.0)
}

pub view NestPicker(on.close) {
  <Popup title="Choose a nest" on.close={on.close()}>
    <div class="gallery">
      for nest in Nest.all {
        <button
          class="plain"
          aria-label={nest.title}
          aria-pressed={nest == game.nest}
          on.click={
            game.visit(nest)
            on.close()
          }
        >
          <canvas
            width="480"
            height="360"
            aria-hidden="true"
            on.mount={draw_map(element, nest)}
          ></canvas>
          <b>"{Int(nest) + 1}. {nest.title}"</b>
          <Stars earned={saved.stars(nest)}/>
        </button>
      }
    </div>
  </Popup>
}
