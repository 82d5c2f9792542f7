// The mother dragon, who watches her egg from the back of the cave.
import browser
import ./paint { Pen, glow, mirrored, oval, placed, polygon, shape }
import ./shapes { Point, at, darkness, ember, flame, noise, rgb, width }

const hide = rgb(0x35192a)
const crease = rgb(0x55263a)

// `drowsiness`, from 0 to 1, closes her eyes.
pub fn draw(pen: Pen, watching: Point, drowsiness: F64, time: F64) {
  draw_stalactites(pen)
  gaze = (watching.x - width / 2.0) / 34.0
  is_blinking = time.floor_mod(6.0) > 5.8
  openness = if is_blinking { 0.1 } else { 1.0 - 0.9 * drowsiness }
  placed(pen, at(width / 2.0, 2.0 * (time * 0.8).sin()), () => {
    for side in [-1.0, 1.0] {
      frill = "M140-10L290-10L226 14L262 34L196 40L214 68L130 60Z"
      mirrored(pen, side, () => shape(pen, frill, rgb(0x271322), crease.faded(0.6)))
    }

    shape(
      pen,
      "M-170-10C-172 50-120 66-78 80C-72 118 72 118 78 80C120 66 172 50 170-10Z",
      hide,
      crease,
    )
    shape(pen, "M0 2l15 14l-15 14l-15-14zM0 36l11 11l-11 11l-11-11z", crease, crease)
    for side in [-1.0, 1.0] {
      mirrored(pen, side, () => {
        shape(pen, "M22 92Q28 76 46 80Q42 94 22 92Z", darkness, crease)
        placed(pen, at(98.0, 36.0), () => draw_eye(pen, gaze * side, openness))
      })
    }
  })
}

fn draw_eye(pen: Pen, gaze: F64, openness: F64) {
  glow(pen, at(0.0, 0.0), 70.0, ember.faded(0.3 * openness))
  pen.scale(1, openness)
  shape(pen, "M-34 10Q-14-26 36-10Q18 26-34 10Z", flame.toward(ember, 0.35), darkness)
  oval(pen, at(gaze, 1.0), 4.5, 12.0, darkness)
}

fn draw_stalactites(pen: Pen) {
  for i in 0..30 {
    x = F64(i) * 33.0 + 14.0 * noise(i, 1)
    tip = at(x + 3.0, 25.0 + 70.0 * noise(i, 2))
    polygon(
      pen,
      [at(x - 20.0, 0.0), tip, at(x + 20.0, 0.0)],
      darkness.toward(rgb(0x2f2236), 0.3 + 0.6 * noise(i, 3)),
    )
  }
}
