// The egg cracks, and the hatchling shows what it can do.
import browser
import ../rules/body { Body }
import ../rules/organs { Grade }
import ./antics { nest }
import ./candling { egg_outline }
import ./dawn
import ./dragon { Stance, leg_reach, size_of }
import ./paint { Pen, dot, glow, line, oval, placed, radial, shape }
import ./shapes { at, cream, darkness, ember, flame, noise, polar, ramp, rgb }

pub const cracking_seconds = 2.0
const breath_seconds = 1.6
const shell_edge = rgb(0xa98768)

// `breath` is the time in seconds since the hatchling last began to breathe fire.
pub fn draw(pen: Pen, body: Body, time: F64, breath: F64) {
  dawn.draw(pen, time)
  age = time - cracking_seconds
  if age < 0.0 { return draw_cracking_egg(pen, time / cracking_seconds) }
  draw_hatchling(pen, body, age, breath)
  draw_shards(pen, min(age, 1.0))
  glow(pen, nest - at(0.0, 130.0), 420.0, cream.faded(1.0 - ramp(age, 0.0, 0.6)))
}

fn draw_cracking_egg(pen: Pen, share: F64) {
  oval(pen, nest, 100.0, 15.0, darkness.faded(0.5))
  placed(pen, nest, angle: 0.14 * share * (share * 34.0).sin(), scale: 0.5, () => {
    pen.translate(0, -275)
    pen.fill_style = radial(pen, at(-70.0, -90.0), 420.0, [cream, rgb(0xf3d9bd), rgb(0x9b6478)])
    pen.fill(Path2D(egg_outline))
    for i in 0..60 {
      speckle = at(0.0, 40.0) + polar(F64(i) * 2.4, 26.0 * F64(i).sqrt())
      dot(pen, speckle, 3.0 + 7.0 * noise(i, 1), shell_edge.faded(0.35))
    }

    crack = List.filled_by(
      11,
      i => at(-200.0 + 40.0 * F64(i), -50.0 + F64(i % 2) * (25.0 + 50.0 * noise(i, 2))),
    )
    opened = crack[..(share * 13.0).to_int_clamped(0, 11)]
    line(pen, opened, ember, 14.0)
    line(pen, opened, darkness, 6.0)
  })
}

fn draw_shards(pen: Pen, share: F64) {
  for i in 0..12 {
    landing = nest + at(56.0 * (F64(i) - 5.5), 22.0 + 46.0 * noise(i, 2))
    leap = at(0.0, (500.0 + 700.0 * noise(i, 3)) * share * (1.0 - share))
    spot = (nest - at(0.0, 150.0)).toward(landing, share) - leap
    placed(pen, spot, angle: 6.0 * share + noise(i, 4), scale: 0.4 + 0.7 * noise(i, 5), () => {
      shape(pen, "M-28-12L-14-2L-4-16L8-3L26-14Q24 14 0 14T-28-12Z", cream, shell_edge)
    })
  }
}

fn draw_hatchling(pen: Pen, body: Body, age: F64, breath: F64) {
  antic = antics.at_age(body, age)
  is_breathing = 0.0 <= breath < breath_seconds
  stance = Stance {
    ..antic.stance,
    tail_curl: -1.3 + 0.35 * (age * 2.2).sin(),
    eyes_are_shut: age < 0.5 or age.floor_mod(3.7) < 0.14,
    mouth_is_open: is_breathing,
  }

  nearness = 1.0 - (nest.y - antic.feet.y) / 500.0
  oval(
    pen,
    at(antic.feet.x, nest.y),
    100.0 * nearness,
    15.0 * nearness,
    darkness.faded(0.5 * nearness),
  )
  placed(pen, antic.feet, angle: antic.lean, scale: antic.scale, () => {
    pen.translate(0, -leg_reach)
    dragon.draw(pen, body, dragon.skin_for(body.grade(:scales)), stance)
    if is_breathing {
      draw_breath(pen, body.grade(:fire), size_of(body, :fire), breath)
    }
  })
}

// A gland that got no heat can only manage smoke.
fn draw_breath(pen: Pen, grade: Grade, size: F64, breath: F64) {
  for i in 0..70 {
    age = (breath - F64(i) / 70.0) / (breath_seconds - 1.0)
    if not (0.0 < age < 1.0) { continue }
    heading = 2.95 + 0.36 * (noise(i, 1) - 0.5) + 0.4 * age
    spot = at(0.0, -37.0) + polar(heading, (30.0 + 190.0 * size) * age)
    radius = 5.0 + (6.0 + 26.0 * size) * age
    if grade == :tiny {
      dot(pen, spot, radius, rgb(0x8d8296).faded(0.3 * (1.0 - age)))
    } else {
      dot(pen, spot, radius, flame.toward(ember, age).faded(0.7 * (1.0 - age)))
      glow(pen, spot, 1.6 * radius, ember.faded(0.4 * (1.0 - age)))
    }
  }
}

pub fn draw_portrait(pen: Pen, body: Body) {
  paint.backdrop(pen, [rgb(0x2a1d52), rgb(0x8a3f73), rgb(0xe08a6b)])
  oval(pen, at(480.0, 740.0), 640.0, 190.0, rgb(0x2c1a31))
  placed(pen, at(480.0, 460.0), scale: 1.6, () => {
    dragon.draw(pen, body, dragon.skin_for(body.grade(:scales)), Stance {
      wing_droop: -0.2,
      wing_spread: 0.9,
    })
  })
}
