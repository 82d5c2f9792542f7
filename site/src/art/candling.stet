// The egg held against the lava, so that the light shows what's inside.
import browser
import ../rules/body { Body, adjective }
import ../rules/egg { Egg }
import ../rules/organs { Organ }
import ./dragon { Skin, Stance }
import ./emblems
import ./paint {
  Pen, backdrop, curve, dot, glow, line, placed, polygon, radial, sparks, stroke, trace_oval, write,
}
import ./shapes { Point, at, cream, darkness, ember, flame, height, noise, polar, ramp, rgb, width }
import ./terrain

pub const egg_outline = "M0-290C120-290 222-90 222 60C222 196 124 280 0 280C-124 280-222 196-222 60C-222-90-120-290 0-290Z"

const center = at(480.0, 356.0)

const backlit = Skin {
  hide: rgb(0x93240f),
  shade: rgb(0x741809),
  belly: rgb(0xb53c14),
  membrane: rgb(0xd4561a),
  horn: rgb(0xb9481a),
  ink: rgb(0x591008),
}

pub fn progress(egg: Egg, organ: Organ) -> Text {
  days = egg.calendar.of(organ)
  if egg.day() < days.first { return "from day {days.first}" }
  if egg.day() > days.last {
    return "done: {adjective(organ, Body.inside(egg).grade(organ))}"
  }

  "forming now"
}

pub fn draw(pen: Pen, egg: Egg, time: F64) {
  draw_lava_fall(pen, time)
  raised = ramp(time, -0.2, 0.6)
  glow(pen, center, 440.0, ember.faded(0.35 * raised))
  bob = at(0.0, 160.0 * (1.0 - raised) + 4.0 * time.sin())
  placed(pen, center + bob, scale: 0.6 + 0.4 * raised, () => draw_egg(pen, egg, time))
  pen.global_alpha = ramp(time, 0.4, 0.8)
  for organ in Organ.all { draw_label(pen, egg, organ, time) }
  pen.global_alpha = 1
}

fn draw_lava_fall(pen: Pen, time: F64) {
  backdrop(pen, [rgb(0x8f1d0a), rgb(0xd6400c), rgb(0xf25a10)])
  for i in 0..46 {
    x = 190.0 + 580.0 * noise(i, 1)
    y = (noise(i, 2) + time * (0.03 + 0.04 * noise(i, 3))).floor_mod(1.0) * 1100.0 - 300.0
    color = if i % 2 == 0 { flame.faded(0.2) } else { rgb(0x6e1a0d).faded(0.25) }
    line(pen, [at(x, y), at(x, y + 240.0)], color, 5.0 + 22.0 * noise(i, 4))
  }

  for i in 0..6 {
    terrain.draw_currents(pen, at(200.0 + 112.0 * F64(i), 715.0), i, time)
  }

  for (wall, inward) in [(0.0, 1.0), (width, -1.0)] {
    draw_cliff(pen, wall, 250.0 * inward, rgb(0x451419))
    draw_cliff(pen, wall, 205.0 * inward, rgb(0x1f0f17))
  }

  sparks(pen, at(480.0, height), at(800.0, 600.0), 36, time)
}

fn draw_cliff(pen: Pen, wall: F64, depth: F64, color: shapes.Color) {
  seed = depth.to_int_clamped()
  edge = List.filled_by(13, i => {
    overhang = 1.35 - 0.55 * ramp(F64(i), 0.0, 7.0)
    at(wall + depth * (overhang + 0.16 * noise(seed, i)), 60.0 * F64(i))
  })

  polygon(pen, edge + [at(wall, height), at(wall, 0.0)], color)
}

fn embryo_scale(egg: Egg) -> F64 { 1.1 + 0.028 * F64(egg.nights.size) }

const embryo_offset = at(0.0, 16.0)

fn draw_egg(pen: Pen, egg: Egg, time: F64) {
  pen.fill_style =
    radial(pen, at(0.0, 30.0), 330.0, [rgb(0xfff0b8), flame, rgb(0xf98b2d), rgb(0x8f1d0a)])
  pen.fill(Path2D(egg_outline))
  pen.save()
  pen.clip(Path2D(egg_outline), :nonzero)
  for i in 0..11 { draw_vein(pen, at(0.0, 40.0), F64(i) * 0.571, 5, i) }
  stance = Stance {
    wing_droop: 0.25 + 0.05 * (time * 1.3).sin(),
    wing_spread: 0.5,
    head_tilt: 0.14 + 0.05 * (time * 0.7).sin(),
    tail_angle: 1.0,
    tail_curl: 3.0,
    eyes_are_shut: true,
  }

  heartbeat = max((time * 5.0).sin(), 0.0).powi(4)
  placed(pen, embryo_offset, scale: embryo_scale(egg) + 0.012 * heartbeat, () => {
    dragon.draw(pen, Body.inside(egg), backlit, stance)
  })

  glow(pen, at(0.0, 20.0), 260.0, ember.faded(0.16 + 0.08 * heartbeat))
  for i in 0..120 {
    speckle = at(noise(i, 5) - 0.5, noise(i, 6) - 0.5) * 580.0
    dot(pen, speckle, 1.0 + 3.5 * noise(i, 7), backlit.hide.faded(0.14))
  }

  pen.restore()
  curve(pen, egg_outline, backlit.ink, 7.0)
}

fn draw_vein(pen: Pen, from: Point, angle: F64, joints: Int, seed: Int) {
  if joints <= 0 { return }
  heading = angle + noise(seed, joints) - 0.5
  to = from + polar(heading, 30.0 + 9.0 * F64(joints))
  bend = from + polar(angle, 30.0)
  curve(
    pen,
    "M{from.x} {from.y}Q{bend.x} {bend.y} {to.x} {to.y}",
    rgb(0xc9380f).faded(0.25),
    0.8 * F64(joints),
  )
  draw_vein(pen, to, heading, joints - 1, seed)
  draw_vein(pen, to, heading + 0.7, joints - 2, seed + 20)
}

// Where an organ's label goes in the picture, and where the organ is on the dragon.
table spots_of(organ: Organ) -> (Point, Point) {
  :horns      => (at(116.0, 130.0), at(-27.0, -116.0))
  :right_wing => (at(116.0, 340.0), at(-46.0, -16.0))
  :fire       => (at(116.0, 550.0), at(0.0, 4.0))
  :scales     => (at(844.0, 130.0), at(8.0, -98.0))
  :left_wing  => (at(844.0, 340.0), at(46.0, -16.0))
  :tail       => (at(844.0, 550.0), at(20.0, 94.0))
}

fn draw_label(pen: Pen, egg: Egg, organ: Organ, time: F64) {
  (label, on_dragon) = spots_of(organ)
  color = emblems.color_of(organ)
  if egg.is_forming(organ) {
    target = center + embryo_offset + on_dragon * embryo_scale(egg)
    radius = 27.0 + 3.0 * (time * 3.0).sin()
    line(pen, [label, target + polar((label - target).angle(), radius)], color, 3.0)
    trace_oval(pen, target, radius, radius)
    stroke(pen, darkness.faded(0.5), 8.0)
    stroke(pen, color, 4.0)
    glow(pen, label, 80.0, color.faded(0.5))
  }

  emblems.draw_badge(pen, organ, label, 26.0)
  write(pen, organ.title, label + at(0.0, 50.0), 26.0, cream)
  ink = if egg.is_forming(organ) { color } else { cream.faded(0.65) }
  write(pen, progress(egg, organ), label + at(0.0, 80.0), 21.0, ink)
}
