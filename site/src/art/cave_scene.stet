// The cave with the egg in it, and the marks that help in planning a route.
import browser
import math { pi }
import ../rules/cave { Place }
import ../rules/egg { Egg }
import ../rules/organs { Organ }
import ../rules/pose { Direction }
import ./emblems
import ./paint { Pen, dot, line, oval, placed }
import ./shapes { Point, at, cream, darkness }
import ./shell { Tumble }
import ./terrain { center_of }

// The rolls that the egg has made but the picture hasn't yet, and how far through the first it is.
pub data Lag { rolls: List<Direction> = [], share: F64 = 0.0 }

pub fn draw(pen: Pen, egg: Egg, lag: Lag, preview: [Direction], time: F64) {
  terrain.draw(pen, egg.cave, egg.day(), time)
  draw_trail(pen, egg)
  if not preview.is_empty() {
    line(pen, points_along(egg.place, preview), cream.faded(0.22), 12.0)
  }

  (center, tumble) = where_shown(egg, lag)
  warmth = if lag.rolls.is_empty() { F64(egg.tonight().from_below) / 3.0 } else { 0.0 }
  oval(pen, center + at(2.0, 20.0), 38.0, 22.0, darkness.faded(0.5 - 0.5 * warmth))
  lift = 16.0 + 10.0 * (tumble.share * pi).sin()
  placed(pen, center - at(0.0, lift), () => shell.draw(pen, tumble, warmth))
  if lag.rolls.is_empty() { draw_next_rolls(pen, egg) }
  if not preview.is_empty() { draw_landing(pen, egg, preview, 23.0) }
}

// Rolling back restores the pose, so the picture needs no copy of where the egg was.
fn where_shown(egg: Egg, lag: Lag) -> (Point, Tumble) {
  var place = egg.place, pose = egg.pose
  for direction in reverse lag.rolls {
    place = place.next(direction.opposite())
    pose = pose.rolled(direction.opposite())
  }

  direction = lag.rolls.first() else return (center_of(place), Tumble { pose })
  center = center_of(place).toward(center_of(place.next(direction)), lag.share)
  (center, Tumble { pose, direction, share: lag.share })
}

fn points_along(start: Place, path: [Direction]) -> List<Point> {
  var place = start, points: List<Point> = [center_of(start)]
  for direction in path {
    place = place.next(direction)
    points.push(center_of(place))
  }

  points
}

fn draw_trail(pen: Pen, egg: Egg) {
  if egg.trail.is_empty() { return }
  points = points_along(egg.place, egg.trail.reversed().map(direction => direction.opposite()))
  pen.set_line_dash([0.1, 14.0])
  line(pen, points, cream.faded(0.55), 6.0)
  pen.set_line_dash(List<F64>())
  dot(pen, points[egg.trail.size], 7.0, cream.faded(0.55))
}

fn draw_next_rolls(pen: Pen, egg: Egg) {
  for direction in Direction.all { draw_landing(pen, egg, [direction], 16.0) }
}

// Marks the end of a route with the organ that would be underneath there.
fn draw_landing(pen: Pen, egg: Egg, route: [Direction], radius: F64) {
  var landed = egg
  for direction in route { landed = landed.rolled(direction) else return }
  corner = center_of(landed.place) + at(-38.0, -32.0)
  emblems.draw_badge(pen, Organ.on(landed.pose.down()), corner, radius)
}
