// Draws a dragon from its body. It faces the viewer, so its left wing is on the picture's right.
import browser
import math { pi }
import ../rules/body { Body }
import ../rules/organs { Grade, Organ }
import ./paint { Pen, curve, dot, glow, mirrored, oval, placed, polygon, shape, stroke }
import ./shapes { Color, Point, at, cream, ember, flame, polar, rgb }

pub data Skin { hide: Color, shade: Color, belly: Color, membrane: Color, horn: Color, ink: Color }

fn skin(hide: Int, shade: Int, belly: Int, membrane: Int) -> Skin {
  Skin {
    hide: rgb(hide),
    shade: rgb(shade),
    belly: rgb(belly),
    membrane: rgb(membrane),
    horn: rgb(0xf6e3b8),
    ink: rgb(0x2a1426),
  }
}

pub table skin_for(scales: Grade) -> Skin {
  :tiny     => skin(0xe6edf7, 0xb0bddb, 0xfffaf0, 0x9fcdf0)
  :small    => skin(0x58bd8b, 0x348c70, 0xf0f2bd, 0xb5e39a)
  :full     => skin(0xe2504a, 0xa82e43, 0xffdca8, 0xff9d6b)
  :enormous => skin(0xf7bf3e, 0xd0862b, 0xfff4cf, 0xff8552)
}

// How the dragon holds itself. The angles are in radians.
pub data Stance {
  wing_droop: F64 = 0.0,
  wing_spread: F64 = 1.0,
  head_tilt: F64 = 0.0,
  tail_angle: F64 = 0.25,
  tail_curl: F64 = -1.3,
  stride: F64 = 0.0,
  eyes_are_shut: Bool = false,
  mouth_is_open: Bool = false,
}

// The distance from the dragon's middle to the soles of its feet.
pub const leg_reach = 80.0

table scale_for(grade: Grade) -> F64 {
  :tiny     => 0.22
  :small    => 0.48
  :full     => 0.92
  :enormous => 1.55
}

// An organ's grade sets its size, and heat within the grade adds a little.
pub fn size_of(body: Body, organ: Organ) -> F64 {
  grade = body.grade(organ)
  scale_for(grade) + 0.05 * F64(min(body.heat.of(organ) - grade.least_heat, 4))
}

pub fn draw(pen: Pen, body: Body, look: Skin, stance: Stance) {
  mirrored(pen, 1.0, () => draw_wing(pen, size_of(body, :left_wing), look, stance))
  mirrored(pen, -1.0, () => draw_wing(pen, size_of(body, :right_wing), look, stance))
  draw_tail(pen, size_of(body, :tail), look, stance)
  draw_torso(pen, look)
  draw_fire_gland(pen, size_of(body, :fire))
  for side in [-1.0, 1.0] {
    mirrored(pen, side, () => draw_limbs(pen, look, stance.stride * side))
  }

  placed(pen, at(0.0, -68.0), angle: stance.head_tilt, () => {
    for side in [-1.0, 1.0] {
      mirrored(pen, side, () => draw_horn(pen, size_of(body, :horns), look))
    }

    draw_head(pen, look, stance)
  })
}

// The middle line of a horn or a tail, which bends by `curl` along its length, and most at its end.
fn spine(root: Point, angle: F64, curl: F64, length: F64) -> List<Point> {
  var points: List<Point> = [root]
  for i in 0..24 {
    points.push(points[i] + polar(angle + curl * (F64(i) / 23.0).pow(1.6), length / 24.0))
  }

  points
}

// The outline of something that narrows along a spine.
fn tapered(points: [Point], root_radius: F64, tip_radius: F64) -> List<Point> {
  var one_side = List<Point>(), other_side = List<Point>()
  for i in 1..points.size {
    radius = shapes.mix(root_radius, tip_radius, F64(i) / F64(points.size - 1))
    across = polar((points[i] - points[i - 1]).angle() + pi / 2.0, radius)
    one_side.push(points[i] + across)
    other_side.push(points[i] - across)
  }

  one_side + other_side.reversed()
}

fn draw_tail(pen: Pen, size: F64, look: Skin, stance: Stance) {
  points =
    spine(at(4.0, 48.0), stance.tail_angle, stance.tail_curl * (0.3 + size), 36.0 + 150.0 * size)
  for i in 9..22 by 3 {
    heading = (points[i] - points[i - 1]).angle()
    placed(pen, points[i], angle: heading, scale: min(size, 1.2) * (1.4 - F64(i) / 30.0), () => {
      shape(pen, "M-11 0L3-24L11 0Z", look.membrane, look.ink)
    })
  }

  polygon(pen, tapered(points, 15.0 + 4.0 * size, 3.5), look.hide)
  stroke(pen, look.ink, 2.5)
  placed(
    pen,
    points[24],
    angle: (points[24] - points[23]).angle(),
    scale: 0.35 + 0.55 * size,
    () => {
      shape(pen, "M-3 0L-8-17Q16-14 30 0Q16 14-8 17Z", look.membrane, look.ink)
    },
  )
}

fn draw_wing(pen: Pen, size: F64, look: Skin, stance: Stance) {
  placed(pen, at(29.0, -14.0), angle: stance.wing_droop, scale: size, () => {
    pen.scale(stance.wing_spread, 1)
    membrane = "M0 0L50-62Q108-88 156-58Q122-42 136 2Q100-10 86 34Q46 4-2 32Z"
    shape(pen, membrane, look.membrane, look.ink)
    shape(
      pen,
      "M50-62Q110-48 136 2Q100-10 86 34Q80-26 50-62Z",
      look.shade.faded(0.25),
      look.ink.faded(0.0),
    )
    fingers = "M50-62Q108-88 156-58M50-62Q110-48 136 2M50-62Q80-26 86 34"
    curve(pen, fingers, look.ink, 7.0)
    curve(pen, fingers, look.hide, 3.5)
    shape(pen, "M44-64Q42-78 52-84Q52-74 58-66Z", look.horn, look.ink)
    shape(pen, "M-8-4Q26-20 44-64Q52-72 59-62Q40-8-2 10Z", look.hide, look.ink)
  })
}

fn draw_torso(pen: Pen, look: Skin) {
  shape(
    pen,
    "M-24-40C-42-12-54 34-40 58C-26 78 26 78 40 58C54 34 42-12 24-40Z",
    look.hide,
    look.ink,
  )
  shape(
    pen,
    "M-15-34C-28-6-35 32-26 54C-16 72 16 72 26 54C35 32 28-6 15-34Z",
    look.belly,
    look.shade,
  )
  curve(pen, "M-28 22Q0 32 28 22M-29 37Q0 47 29 37M-25 52Q0 61 25 52", look.shade.faded(0.45), 2.0)
}

fn draw_fire_gland(pen: Pen, size: F64) {
  glow(pen, at(0.0, 4.0), 52.0 * size, ember.faded(0.45))
  placed(pen, at(0.0, 4.0), scale: size, () => {
    shape(
      pen,
      "M2-15C3-7 10-4 10 4A10 10 0 0 1-10 4C-10 0-9-4-6-7C-5-3-4-1-2-1C-4-7-2-11 2-15Z",
      flame,
      ember,
    )
  })
}

// One arm and one leg. The leg is lifted while `stride` is positive.
fn draw_limbs(pen: Pen, look: Skin, stride: F64) {
  placed(pen, at(0.0, -13.0 * max(stride, 0.0)), () => {
    shape(
      pen,
      "M38 28C62 30 66 56 54 68C68 70 68 80 58 80H28C16 78 22 68 26 64C20 50 24 32 38 28Z",
      look.hide,
      look.ink,
    )
    curve(pen, "M37 42q4 6 8 0M46 48q4 6 8 0M35 52q4 6 8 0", look.shade, 2.0)
    for x in [33.0, 44.0, 55.0] { oval(pen, at(x, 77.0), 3.2, 4.2, look.horn) }
  })

  placed(pen, at(33.0, -10.0), angle: 0.3 * stride, () => {
    shape(pen, "M3-4C12 8 8 26-4 30C-16 30-14 20-9 15Q-6 8-8 2", look.hide, look.ink)
  })
}

fn draw_horn(pen: Pen, size: F64, look: Skin) {
  points = spine(at(24.0, -34.0), -1.3, 1.05 * size * size, 8.0 + 66.0 * size)
  outline = tapered(points, 7.0 + 6.0 * size, 0.8)
  polygon(pen, outline, look.horn)
  stroke(pen, look.ink, 2.5)
  for i in 5..19 by 3 {
    paint.line(pen, [outline[i], outline[outline.size - 1 - i]], look.ink.faded(0.25), 1.5)
  }
}

fn draw_head(pen: Pen, look: Skin, stance: Stance) {
  frill = "M46-20L78-26Q68-14 80-4Q68 0 72 16L48 16Z"
  for side in [-1.0, 1.0] {
    mirrored(pen, side, () => shape(pen, frill, look.membrane, look.ink))
  }

  shape(
    pen,
    "M0-46C34-46 54-26 56 0C58 26 36 44 0 44C-36 44-58 26-56 0C-54-26-34-46 0-46Z",
    look.hide,
    look.ink,
  )
  shape(pen, "M0-41l6 7l-6 7l-6-7zM0-22l4 4l-4 5l-4-5z", look.shade, look.shade)
  oval(pen, at(0.0, 24.0), 31.0, 17.5, look.hide.toward(look.belly, 0.55))
  for side in [-1.0, 1.0] {
    oval(pen, at(9.0 * side, 16.0), 2.6, 3.4, look.ink)
    oval(pen, at(41.0 * side, 16.0), 7.0, 4.5, rgb(0xff6f7d).faded(0.4))
    placed(pen, at(27.0 * side, -7.0), () => draw_eye(pen, look, stance.eyes_are_shut))
  }

  if stance.mouth_is_open {
    oval(pen, at(0.0, 31.0), 10.0, 8.5, look.ink)
  } else {
    polygon(pen, [at(7.0, 31.0), at(11.0, 38.0), at(14.0, 29.0)], cream)
    curve(pen, "M-18 26Q0 38 18 26", look.ink, 2.5)
  }
}

fn draw_eye(pen: Pen, look: Skin, is_shut: Bool) {
  if is_shut { return curve(pen, "M-11 1Q0 11 11 1", look.ink, 3.0) }
  oval(pen, at(0.0, 0.0), 12.5, 14.5, rgb(0xffb52e))
  stroke(pen, look.ink, 2.5)
  oval(pen, at(0.0, -0.5), 8.0, 12.0, look.ink)
  dot(pen, at(-3.5, -6.0), 4.0, cream)
  dot(pen, at(4.0, 5.0), 1.8, cream)
}
