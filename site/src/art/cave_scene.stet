// The cave with the egg in it, and the marks that help in planning a route.
import browser
import math { pi }
import ../rules/cave { Place }
import ../rules/egg { Egg }
import ../rules/organs { Organ }
import ../rules/pose { Direction, after }
import ../rules/routing { Route }
import ./emblems
import ./mother
import ./nightfall
import ./paint { Pen, curve, dot, line, oval, placed, shape, stroke }
import ./shapes { Point, at, cream, darkness, rgb }
import ./shell { Tumble }
import ./terrain { center_of }

// The rolls that the egg has made but the picture hasn't yet, and how far through the first it is.
pub data Lag { rolls: List<Direction> = [], share: F64 = 0.0 }

// `night` is how far the latest night has got, and is 1 once it's over.
pub fn draw(
  pen: Pen,
  egg: Egg,
  lag: Lag,
  preview: [Direction],
  advice: Route?,
  night: F64,
  time: F64,
) {
  (center, tumble) = where_shown(egg, lag)
  is_settled = lag.rolls.is_empty()

  // The egg is already in its next day, but the geysers don't change over until dawn.
  night_shown = if night < 1.0 { egg.nights.size } else { egg.day() }
  terrain.draw(pen, egg.cave, night_shown, time)
  mother.draw(pen, center, nightfall.depth(night), time)
  draw_trail(pen, egg)
  if not preview.is_empty() {
    line(pen, points_along(egg.place, preview), cream.faded(0.22), 12.0)
  }

  if is_settled { draw_heat_from_lava(pen, egg, time) }

  heat_below = if is_settled { egg.cave.at(egg.place).heat(night_shown) } else { 0 }
  warmth = F64(heat_below) / 3.0
  oval(pen, center + at(2.0, 20.0), 38.0, 22.0, darkness.faded(0.5 - 0.5 * warmth))
  lift = 16.0 + 10.0 * (tumble.share * pi).sin()
  wobble = if egg.is_ready() {
    0.14 * (time * 16.0).sin() * max((time * 2.5).sin(), 0.0)
  } else {
    0.0
  }

  placed(pen, center - at(0.0, lift), angle: wobble, () => shell.draw(pen, tumble, warmth))

  if advice is some(route) { draw_advice(pen, egg.place, route) }
  if heat_below > 0 { terrain.draw_heat_tag(pen, egg.place, heat_below) }
  if is_settled { draw_next_rolls(pen, egg) }
  if not preview.is_empty() { draw_landing(pen, egg, preview, 23.0) }
  if night < 1.0 { nightfall.draw(pen, egg, night) }
}

fn draw_heat_from_lava(pen: Pen, egg: Egg, time: F64) {
  for direction in egg.tonight().lava {
    (from, to) = (center_of(egg.place.next(direction)), center_of(egg.place))
    for i in 0..3 {
      age = (time * 0.6 + F64(i) / 3.0).floor_mod(1.0)
      color = cream.faded((age * pi).sin())
      placed(pen, from.toward(to, 0.25 + 0.45 * age), angle: (to - from).angle(), () => {
        curve(pen, "M0-18Q10 0 0 18", color, 3.5)
      })
    }
  }
}

// Rolling back restores the pose, so the picture needs no copy of where the egg was.
fn where_shown(egg: Egg, lag: Lag) -> (Point, Tumble) {
  // The rolls that are still to be shown turn the picture's egg into the real one, in their order.
  claim after(result.1.pose, lag.rolls) == egg.pose
  claim if lag.rolls.first() is some(first) { result.1.direction == first }

  var place = egg.place, pose = egg.pose
  for i, direction in reverse lag.rolls {
    invariant after(pose, lag.rolls[i..]) == egg.pose

    place = place.next(direction.opposite())
    pose = pose.rolled(direction.opposite())
  }

  direction = lag.rolls.first() else return (center_of(place), Tumble { pose })
  center = center_of(place).toward(center_of(place.next(direction)), lag.share)
  (center, Tumble { pose, direction, share: lag.share })
}

fn points_along(start: Place, path: [Direction]) -> List<Point> {
  var place = start, points: List<Point> = [center_of(start)]
  for direction in path {
    place = place.next(direction)
    points.push(center_of(place))
  }

  points
}

fn draw_trail(pen: Pen, egg: Egg) {
  if egg.trail.is_empty() { return }
  points = points_along(egg.place, egg.trail.reversed().map(direction => direction.opposite()))
  pen.set_line_dash([0.1, 14.0])
  line(pen, points, cream.faded(0.55), 6.0)
  pen.set_line_dash(List<F64>())
  dot(pen, points[egg.trail.size], 7.0, cream.faded(0.55))
}

fn draw_next_rolls(pen: Pen, egg: Egg) {
  for direction in Direction.all { draw_landing(pen, egg, [direction], 18.0) }
}

// Marks the end of a route with the organ that would be underneath there.
fn draw_landing(pen: Pen, egg: Egg, route: [Direction], radius: F64) {
  var landed = egg
  for direction in route { landed = landed.rolled(direction) else return }
  corner = center_of(landed.place) + at(-38.0, -32.0)
  emblems.draw_badge(pen, Organ.on(landed.pose.down()), corner, radius)
}

const mothers_ink = rgb(0x8ff7ec)

// The arrows lie between the tiles, clear of the vents' numbers. Each keeps to its right, since a
// route may cross a gap both ways. Her badge has its own corner, so that it hides no other.
fn draw_advice(pen: Pen, start: Place, route: Route) {
  end = center_of(route.end.place)
  pen.begin_path()
  pen.round_rect(end.x - 58.0, end.y - 52.0, 116.0, 100.0, [16.0])
  stroke(pen, mothers_ink, 5.0)

  points = points_along(start, route.rolls)
  for i in 1..points.size {
    (from, to) = (points[i - 1], points[i])
    placed(pen, from.toward(to, 0.5), angle: (to - from).angle(), () => {
      shape(pen, "M-26 5H4V-5L26 11L4 27V17H-26Z", mothers_ink, darkness)
    })
  }

  corner = end + at(40.0, -36.0)
  dot(pen, corner, 26.0, mothers_ink)
  emblems.draw_badge(pen, Organ.on(route.end.pose.down()), corner, 21.0)
}
