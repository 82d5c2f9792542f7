// The mountainside at sunrise, where an egg hatches.
import ./antics { high_rock, low_rock }
import ./paint { Pen, backdrop, curve, dot, glow, line, oval, placed, polygon, shape, sparks }
import ./shapes { Color, Point, at, cream, ember, flame, height, noise, rgb, width }

pub fn draw(pen: Pen, time: F64) {
  draw_sky(pen, time)
  draw_ridge(pen, 510.0, 60.0, rgb(0xb45a6c))
  draw_volcano(pen, time)
  draw_ridge(pen, 565.0, 45.0, rgb(0x592c55))
  draw_column(pen, high_rock)
  draw_column(pen, low_rock)
  draw_ridge(pen, 604.0, 10.0, rgb(0x2c1a31))
  for i in 0..30 {
    pebble = at(width * noise(i, 1), 620.0 + 95.0 * noise(i, 2))
    oval(pen, pebble, 5.0 + 16.0 * noise(i, 3), 3.0 + 3.0 * noise(i, 3), rgb(0x3d2642))
  }

  sparks(pen, at(480.0, 620.0), at(width, 400.0), 18, time)
}

fn draw_sky(pen: Pen, time: F64) {
  backdrop(pen, [rgb(0x1b1745), rgb(0x4b2a6b), rgb(0xb5507a), rgb(0xffb06b), flame])
  for i in 0..50 {
    star = at(width * noise(i, 4), 260.0 * noise(i, 5))
    dot(pen, star, 1.3, cream.faded((1.0 - star.y / 260.0) * (0.6 + 0.4 * (time + F64(i)).sin())))
  }

  glow(pen, at(440.0, 480.0), 330.0, ember.faded(0.4))
  dot(pen, at(440.0, 480.0), 66.0, rgb(0xffe6a8))
  for i in 0..7 {
    x = (noise(i, 6) * 1400.0 + time * 6.0).floor_mod(1400.0) - 260.0
    y = 230.0 + 32.0 * F64(i)
    line(pen, [at(x, y), at(x + 130.0 + 100.0 * noise(i, 7), y)], rgb(0xffc7b0).faded(0.16), 17.0)
  }
}

fn draw_ridge(pen: Pen, level: F64, roughness: F64, color: Color) {
  crest =
    List.filled_by(17, i => at(60.0 * F64(i), level - roughness * noise(i, level.to_int_clamped())))
  polygon(pen, crest + [at(width, height), at(0.0, height)], color)
}

fn draw_volcano(pen: Pen, time: F64) {
  placed(pen, at(790.0, 330.0), () => {
    for i in 0..12 {
      age = (time * 0.04 + F64(i) / 12.0).floor_mod(1.0)
      puff = at(110.0 * age * age + 30.0 * (noise(i, 8) - 0.5), 20.0 - 270.0 * age)
      dot(pen, puff, 18.0 + 50.0 * age, rgb(0xd79aa5).faded(0.2 * (1.0 - age)))
    }

    slope = rgb(0x773a62)
    shape(pen, "M-260 250Q-90 140-38 0L-14 8L12 2L36 6Q90 140 240 250Z", slope, slope)
    curve(pen, "M-14 9Q-10 50-30 80T-48 150M12 4Q26 40 20 64T42 112", ember, 4.0)
    glow(pen, at(0.0, 4.0), 90.0, ember.faded(0.6))
  })
}

fn draw_column(pen: Pen, top: Point) {
  placed(pen, top, () => {
    edge = rgb(0x2c1a31)
    shape(pen, "M-72 0L-90 270H84L70 0Z", rgb(0x382140), edge)
    shape(pen, "M30 12L36 270H84L70 0Z", rgb(0x63344f), edge)
    shape(pen, "M-72 0L-34-12H36L70 0L30 12H-38Z", rgb(0x8a4c5f), edge)
    curve(pen, "M-38 12L-46 270M-78 90l37 10M-43 160l75 6M32 70l42-10", edge, 2.5)
  })
}
