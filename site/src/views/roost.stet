// The dialog with a portrait of every dragon that has hatched here.
import browser
import ../art/hatching
import ../art/paint
import ../game
import ../rules/diary
import ../rules/hatchling { Hatchling }
import ../saved
import ./popup { Popup }
import ./wishes { Stars }

fn draw_portrait(canvas: HTMLCanvasElement, dragon: Hatchling) {
  pen = canvas.get_context("2d") else return
  paint.prepare(pen)
  hatching.draw_portrait(pen, dragon.body())
}

pub view Roost(on.close) {
  <Popup title="Your roost" on.close={on.close()}>
    if saved.roost.is_empty() {
      <p>"Nobody lives here yet. Every dragon that you hatch will move in."</p>
    }
    <div class="gallery">
      for dragon in saved.roost key dragon.code() {
        <button
          class="plain"
          on.click={
            game.meet(dragon)
            on.close()
          }
        >
          <canvas
            width="480"
            height="360"
            aria-hidden="true"
            on.mount={draw_portrait(element, dragon)}
          ></canvas>
          <b>{diary.name(dragon.egg)}</b>
          <small>"{dragon.nest.title} · {dragon.body().gait().verb}"</small>
          <Stars earned={dragon.nest.wishes_granted(dragon.body())}/>
        </button>
      }
    </div>
  </Popup>
}
