// Points, colors and curves. Nothing here touches the browser.

// Every scene is drawn at this size, and scaled to fit the canvas.
pub const width = 960.0
pub const height = 720.0

pub data Point { x: F64, y: F64 }
pub Point is vector

pub fn at(x: F64, y: F64) -> Point { Point { x, y } }

pub fn polar(angle: F64, length: F64) -> Point { at(angle.cos() * length, angle.sin() * length) }

pub fn Point.length(self) -> F64 { @x.hypot(@y) }

pub fn Point.angle(self) -> F64 { @y.atan2(@x) }

pub fn Point.toward(self, other: Point, share: F64) -> Point { self + (other - self) * share }

pub fn mix(from: F64, to: F64, share: F64) -> F64 { from + (to - from) * share }

// Rises smoothly from 0 to 1 as `value` goes from `start` to `end`.
pub fn ramp(value: F64, start: F64, end: F64) -> F64 {
  share = ((value - start) / (end - start)).clamp(0.0, 1.0)
  share * share * (3.0 - 2.0 * share)
}

// A number from 0 to 1 that looks random, but is the same in every frame.
pub fn noise(seed: Int, index: Int) -> F64 {
  ((F64(seed) * 12.9898 + F64(index) * 78.233 + 1.0).sin() * 43758.5453).floor_mod(1.0)
}

pub data Color { red: F64, green: F64, blue: F64, opacity: F64 = 1.0 }

pub fn rgb(hex: Int) -> Color {
  Color { red: F64(hex >> 16), green: F64((hex >> 8) & 255), blue: F64(hex & 255) }
}

pub fn Color.faded(self, share: F64) -> Color { Color { ..self, opacity: @opacity * share } }

pub fn Color.toward(self, other: Color, share: F64) -> Color {
  Color {
    red: mix(@red, other.red, share).round(),
    green: mix(@green, other.green, share).round(),
    blue: mix(@blue, other.blue, share).round(),
    opacity: @opacity,
  }
}

pub fn Color.css(self) -> Text { "rgb({@red} {@green} {@blue} / {@opacity})" }

pub const darkness = rgb(0x120b14)
pub const ember = rgb(0xff6a1f)
pub const flame = rgb(0xffd166)
pub const cream = rgb(0xfff3df)
