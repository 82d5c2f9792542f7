// Draws the egg as a solid, in any pose and at any point of a roll.
import browser
import math { pi, tau }
import ../rules/organs { Organ }
import ../rules/pose { Direction, Pose, Side }
import ./emblems
import ./paint { Pen, dot, fill, polygon, radial, stroke, trace_polygon, vertical }
import ./shapes { Point, at, cream, darkness, ember, noise, rgb }

// The egg has tipped `share` of the way through a roll from `pose`.
pub data Tumble { pose: Pose, direction: Direction = :north, share: F64 = 0.0 }

data Vector { x: F64, y: F64, z: F64 }
Vector is vector

fn Vector.dot(self, other: Vector) -> F64 { @x * other.x + @y * other.y + @z * other.z }

fn Vector.cross(self, other: Vector) -> Vector {
  Vector {
    x: @y * other.z - @z * other.y,
    y: @z * other.x - @x * other.z,
    z: @x * other.y - @y * other.x,
  }
}

fn axis(side: Side) -> Vector { Vector { x: F64(side.x), y: F64(side.y), z: F64(side.z) } }

const radius = 44.0
const camera_tilt = 0.55

// From the egg's own axes to the screen's, where y points down and z points at the viewer.
fn Tumble.to_view(self, point: Vector) -> Vector {
  east = point.dot(axis(@pose.facing(:east)))
  south = point.dot(axis(@pose.facing(:south)))
  up = point.dot(axis(@pose.up))

  heading = at(F64(@direction.columns), F64(@direction.rows))
  ahead = east * heading.x + south * heading.y
  (sine, cosine) = ((@share * pi / 2.0).sin(), (@share * pi / 2.0).cos())
  ground = at(east, south) + heading * (ahead * cosine + up * sine - ahead)
  height = up * cosine - ahead * sine

  Vector {
    x: ground.x,
    y: ground.y * camera_tilt.cos() - height * camera_tilt.sin(),
    z: ground.y * camera_tilt.sin() + height * camera_tilt.cos(),
  }
}

// Where a point on a unit sphere is drawn, once the sphere is stretched into an egg.
fn Tumble.project(self, point: Vector) -> Point {
  girth = 0.96 - 0.16 * point.y
  seen = @to_view(Vector { x: point.x * girth, y: point.y * 1.24, z: point.z * girth })
  at(seen.x, seen.y) * radius
}

// How squarely the shell faces the viewer at a point. It's negative on the far side.
fn Tumble.facing(self, point: Vector) -> F64 {
  @to_view(Vector { ..point, y: 0.78 * point.y + 0.13 * (1.0 - 2.0 * point.y * point.y) }).z
}

// Points that are spread evenly over a sphere.
fn scattered(count: Size) -> List<Vector> {
  List.filled_by(count, i => {
    y = 1.0 - 2.0 * (F64(i) + 0.5) / F64(count)
    (ring, angle) = ((1.0 - y * y).sqrt(), F64(i) * 2.39996)
    Vector { x: ring * angle.cos(), y, z: ring * angle.sin() }
  })
}

// The convex hull of the projected shell, by Andrew's monotone chain.
fn Tumble.outline(self) -> List<Point> {
  var points = scattered(500).map(point => @project(point))
  points.sort_with((a, b) => a.x < b.x)
  half_hull(points) + half_hull(points.reversed())
}

fn half_hull(points: [Point]) -> List<Point> {
  var hull = List<Point>()
  for point in points {
    while hull is [.., a, b] and (b.x - a.x) * (point.y - a.y) <= (b.y - a.y) * (point.x - a.x) {
      _ = hull.pop()
    }

    hull.push(point)
  }

  hull
}

// Draws the egg round the origin. `warmth`, from 0 to 1, lights it from below.
pub fn draw(pen: Pen, tumble: Tumble, warmth: F64) {
  outline = tumble.outline()
  trace_polygon(pen, outline)
  stroke(pen, darkness, 3.0)
  fill(pen, cream)
  pen.save()
  pen.clip()
  for i, speckle in scattered(90) {
    if tumble.facing(speckle) < 0.1 { continue }
    dot(pen, tumble.project(speckle), 0.4 + 1.5 * noise(i, 1), rgb(0xa98768).faded(0.6))
  }

  for organ in Organ.all { draw_marking(pen, tumble, organ) }
  pen.restore()

  trace_polygon(pen, outline)
  shade = rgb(0x2a1233)
  pen.fill_style =
    radial(pen, at(-12.0, -18.0), 76.0, [cream.faded(0.25), shade.faded(0.04), shade.faded(0.6)])
  pen.fill()
  pen.fill_style = vertical(pen, 10.0, 52.0, [ember.faded(0.0), ember.faded(0.55 * warmth)])
  pen.fill()
}

fn draw_marking(pen: Pen, tumble: Tumble, organ: Organ) {
  center = axis(organ.side)
  down = axis(if organ.side is :tip | :base { :front } else { :base })
  across = center.cross(down)
  rim = List.filled_by(32, i => {
    angle = tau * F64(i) / 32.0
    center * 0.82 + (across * angle.cos() + down * angle.sin()) * 0.572
  })

  if rim.all(point => tumble.facing(point) < 0.0) { return }

  // The part of the rim that's out of sight is pushed past the outline, where it's clipped.
  edge = rim.map(point => {
    seen = tumble.project(point)
    if tumble.facing(point) < 0.0 { seen * (2.0 * radius / seen.length()) } else { seen }
  })

  polygon(pen, edge, emblems.color_of(organ))
  if tumble.facing(center) < 0.2 { return }

  origin = tumble.project(center)
  x = tumble.project(center + across * 0.036) - origin
  y = tumble.project(center + down * 0.036) - origin
  pen.save()
  pen.transform(x.x, x.y, y.x, y.y, origin.x * 0.95, origin.y * 0.95)
  emblems.draw_sign(pen, organ)
  pen.restore()
}
