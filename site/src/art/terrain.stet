// Draws a cave's floor, seen from above and a little to the south.
import browser
import math { tau }
import ../rules/cave { Cave, Place, places }
import ../rules/pose { Direction }
import ./paint {
  Pen, backdrop, dot, fill, glow, line, oval, polygon, radial, sparks, stroke, trace_oval,
  trace_polygon, write,
}
import ./shapes { Point, at, darkness, ember, flame, noise, polar, rgb }

const corner = at(46.0, 122.0)
const tile = at(124.0, 112.0)
const number_ink = rgb(0x6b1a08)

pub fn center_of(place: Place) -> Point {
  corner + at((F64(place.column) + 0.5) * tile.x, (F64(place.row) + 0.5) * tile.y)
}

pub fn place_at(point: Point) -> Place {
  Place {
    column: ((point.x - corner.x) / tile.x).floor().to_int_clamped(-1, cave.columns),
    row: ((point.y - corner.y) / tile.y).floor().to_int_clamped(-1, cave.rows),
  }
}

fn seed_of(place: Place) -> Int { place.row * 17 + place.column * 5 }

pub fn draw(pen: Pen, map: Cave, night: Int, time: F64) {
  backdrop(pen, [darkness, rgb(0x1f1219), rgb(0x1c1016)])
  draw_lava(pen, map, time)
  for place in places {
    if map.at(place).is_open() { draw_flagstone(pen, place) }
  }

  for place in places {
    match map.at(place) {
      :rock => draw_rock(pen, place)
      :vent(heat) => draw_vent(pen, place, heat, time)
      :geyser(_) => draw_geyser(pen, place, map.at(place).heat(night), time)
      :lava => {
        glow(pen, center_of(place), 150.0, ember.faded(0.3))
        sparks(pen, center_of(place), at(90.0, 90.0), 3, time)
      }
      :floor => continue
    }
  }
}

// A rough ring of points, flattened as the floor is.
fn ragged_ring(center: Point, radius: F64, corners: Int, seed: Int) -> List<Point> {
  List.filled_by(corners, i => {
    angle = tau * (F64(i) + 0.5 * noise(seed, i)) / F64(corners)
    spoke = polar(angle, radius * (0.88 + 0.2 * noise(i, seed)))
    center + at(spoke.x, spoke.y * 0.82)
  })
}

const flagstone = [
  at(-44.0, -49.0), at(44.0, -49.0), at(55.0, -38.0), at(55.0, 32.0),
  at(44.0, 43.0), at(-44.0, 43.0), at(-55.0, 32.0), at(-55.0, -38.0),
]

fn draw_flagstone(pen: Pen, place: Place) {
  (center, seed) = (center_of(place), seed_of(place))
  edge = List.filled_by(
    8,
    i => center + flagstone[i] + at(noise(seed, i) - 0.5, noise(i, seed) - 0.5) * 6.0,
  )
  top = rgb(0x372c3b).toward(rgb(0x473742), noise(seed, 9))
  for (drop, color) in [(7.0, rgb(0x251b27)), (0.0, top)] {
    polygon(pen, edge.map(point => point + at(0.0, drop)), color)
    stroke(pen, color, 6.0)
  }

  line(pen, [edge[7], edge[0], edge[1]], flame.faded(0.07), 3.0)
  for i in 10..15 {
    pit = center + at(noise(seed, i) - 0.5, noise(i, seed) - 0.5) * 78.0
    oval(pen, pit, 2.0 + 5.0 * noise(seed + i, 0), 2.0, darkness.faded(0.2))
  }
}

fn draw_rock(pen: Pen, place: Place) {
  for i, foot in [at(-20.0, -4.0), at(26.0, 8.0), at(-26.0, 28.0), at(10.0, 34.0)] {
    seed = seed_of(place) + i
    ring = ragged_ring(center_of(place) + foot, 34.0 - 4.0 * F64(i), 6, seed)
    rise = at(0.0, -(38.0 - 8.0 * F64(i) + 14.0 * noise(seed, 7)))
    for face in 0..4 {
      (a, b) = (ring[face], ring[(face + 5) % 6])
      polygon(pen, [a, b, b + rise, a + rise], rgb(0x0f0a13).toward(rgb(0x2a2033), F64(face) / 3.0))
    }

    polygon(pen, ring.map(point => point + rise), rgb(0x2f2740))
    stroke(pen, rgb(0x4b3f5e), 1.5)
  }
}

fn draw_vent(pen: Pen, place: Place, heat: Int, time: F64) {
  (center, seed, power) = (center_of(place), seed_of(place), F64(heat))
  radius = 14.0 + 7.0 * power
  for i, tip in ragged_ring(center, radius + 19.0, 7, seed) {
    bend = center.toward(tip, 0.75) + polar(tau * noise(seed, i), 5.0)
    line(pen, [center, bend, tip], ember.faded(0.65), 2.0)
  }

  trace_polygon(pen, ragged_ring(center, radius, 11, seed))
  stroke(pen, rgb(0x1f1116), 11.0)
  pen.fill_style = radial(pen, center, radius * 1.1, [rgb(0xfff2c0), flame, ember, rgb(0x9c1f0e)])
  pen.fill()
  flicker = 0.36 + 0.05 * (time * 3.0 + F64(seed)).sin()
  glow(pen, center, 50.0 + 30.0 * power, ember.faded(flicker))
  sparks(pen, center, at(radius * 1.5, 40.0 + 20.0 * power), 2 * heat, time)
  write(pen, "{heat}", center + at(0.0, 2.0), 20.0 + 3.0 * power, number_ink)
}

// A vent's number again, in the corner of its tile, for when the egg covers the middle.
pub fn draw_heat_tag(pen: Pen, place: Place, heat: Int) {
  center = center_of(place) + at(44.0, 33.0)
  dot(pen, center, 19.0, rgb(0xfff2c0))
  stroke(pen, ember, 3.0)
  write(pen, "{heat}", center + at(0.0, 2.0), 29.0, number_ink)
}

fn draw_geyser(pen: Pen, place: Place, heat: Int, time: F64) {
  center = center_of(place)
  polygon(pen, ragged_ring(center, 50.0, 13, seed_of(place)), rgb(0x77707a))
  if heat == 0 {
    polygon(pen, ragged_ring(center, 35.0, 11, seed_of(place)), rgb(0x1d3944))
    stroke(pen, rgb(0x3d6d75), 5.0)
    write(pen, "z z", center, 22.0, rgb(0x8fc4c9))
    return
  }

  draw_vent(pen, place, heat, time)
  for i in 0..7 {
    age = (time * 0.6 + F64(i) / 7.0).floor_mod(1.0)
    puff = center + at((noise(i, 3) - 0.5) * 50.0 * age, -16.0 - 70.0 * age)
    dot(pen, puff, 8.0 + 16.0 * age, rgb(0xffe9d6).faded(0.22 * (1.0 - age)))
  }
}

// Neighboring tiles of lava are joined into one pool.
fn trace_pools(pen: Pen, map: Cave, pools: [Place]) {
  pen.begin_path()
  for place in pools {
    origin = center_of(place) - at(56.0, 50.0)
    for direction in [Direction.east, Direction.south] {
      next = place.next(direction)
      extra = if map.at(next) == :lava { center_of(next) - center_of(place) } else { at(0.0, 0.0) }
      pen.round_rect(origin.x, origin.y, 112.0 + extra.x, 100.0 + extra.y, [30.0])
    }
  }
}

fn draw_lava(pen: Pen, map: Cave, time: F64) {
  pools = places.filter(place => map.at(place) == :lava)
  trace_pools(pen, map, pools)
  stroke(pen, rgb(0x6e1a0d), 10.0)
  fill(pen, rgb(0xdf430d))
  pen.save()
  pen.clip()
  for place in pools { draw_currents(pen, center_of(place), seed_of(place), time) }
  pen.restore()
}

// The bright eddy, the drifting crust and the bubble on one patch of lava.
pub fn draw_currents(pen: Pen, center: Point, seed: Int, time: F64) {
  glow(pen, center + polar(time * 0.5 + F64(seed), 20.0), 66.0, flame.faded(0.55))
  for i in 0..5 {
    angle = F64(i) * 1.26 + noise(seed, i) + time * 0.06
    crust = center + polar(angle, 32.0 + 30.0 * noise(i, seed))
    polygon(
      pen,
      ragged_ring(crust, 7.0 + 13.0 * noise(seed + i, 2), 6, seed + i),
      rgb(0x6e1a0d).faded(0.6),
    )
  }

  age = (time * 0.4 + noise(seed, 8)).floor_mod(1.0)
  trace_oval(pen, center + polar(F64(seed), 16.0), 16.0 * age, 12.0 * age)
  stroke(pen, flame.faded(1.0 - age), 2.5)
}
