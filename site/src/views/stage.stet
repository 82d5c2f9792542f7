// The canvas, and the loop that paints it.
import browser
import ../art/candling
import ../art/cave_scene
import ../art/hatching
import ../art/paint { Pen }
import ../foresight
import ../game
import ../motion
import ../pointer
import ../rules/diary
import ../rules/egg { Egg }
import ../rules/organs { Organ }
import ../rules/routing { Route }

live description = match game.scene {
  :cave => describe_cave(game.egg, foresight.advice)
  :candling => describe_candling(game.egg)
  :hatched(dragon) => "{diary.name(dragon.egg)}, a dragon that {dragon.body().gait().verb}."
}

fn describe_cave(egg: Egg, advice: Route?) -> Text {
  cave = "The cave. The egg is in {how_it_lies(egg)}."
  route = advice else return cave
  "{cave} The mother's route ends in {how_it_lies(route.end)}."
}

fn how_it_lies(egg: Egg) -> Text {
  place = "column {egg.place.column + 1}, row {egg.place.row + 1}"
  "{place}, with its {Organ.on(egg.pose.down()).noun} underneath"
}

fn describe_candling(egg: Egg) -> Text {
  notes = Organ.all.map(organ => "{organ.title} {candling.progress(egg, organ)}.")
  "The egg, held against the lava. {notes.join(" ")}"
}

// For someone who asks for less motion, each scene stands still at this many seconds in. By then a
// flyer is aloft, and a glider has just left its rock.
pub const calm_moment = 8.8

fn draw(pen: Pen) {
  paint.fit_to_canvas(pen)
  is_calm = Window.matches_media("(prefers-reduced-motion: reduce)")
  time = if is_calm { calm_moment } else { motion.seconds }
  match game.scene {
    :cave => cave_scene.draw(
      pen, game.egg, motion.lag, pointer.preview, foresight.advice, motion.night, time,
    )
    :candling => candling.draw(pen, game.egg, time)
    :hatched(dragon) => hatching.draw(pen, dragon.body(), time, motion.breath)
  }
}

fn animate(canvas: HTMLCanvasElement) {
  pen = canvas.get_context("2d") else return
  var last_frame = await Window.next_frame()
  loop {
    draw(pen)
    now = await Window.next_frame()

    // A hidden tab gets no frames, so a long gap counts as a short one.
    motion.advance(min(now - last_frame, 250.0) / 1000.0)
    last_frame = now
  }
}

pub view Stage() {
  <canvas
    width="960"
    height="720"
    class.rolling={game.scene == :cave}
    role="img"
    aria-label={@description}
    on.pointerdown={pointer.press(event)}
    on.pointermove={pointer.move(event)}
    on.pointerup={pointer.lift(event)}
    on.pointercancel={pointer.abandon(event)}
    on.pointerleave={pointer.abandon(event)}
    on.mount={await animate(element)}
  ></canvas>
}
