// Each organ has a color and a sign, which are the same on the shell and everywhere else.
import browser
import ../rules/organs { Organ }
import ./paint { Pen, dot, placed, stroke }
import ./shapes { Color, Point, darkness, rgb }

pub table color_of(organ: Organ) -> Color {
  :horns      => rgb(0xf4cd55)
  :left_wing  => rgb(0x62c0f7)
  :right_wing => rgb(0xb795ff)
  :fire       => rgb(0xff7a66)
  :scales     => rgb(0x63d69e)
  :tail       => rgb(0xf9a3d3)
}

// An SVG path that fits between -12 and 12 each way.
pub table sign_of(organ: Organ) -> Literal {
  :horns      => "M-2 9C-11 7-13-2-7-10C-7-3-4 0-1 2ZM2 9C11 7 13-2 7-10C7-3 4 0 1 2Z"
  :left_wing  => "M-9 8C-9 0-7-6-3-10C4-9 9-4 11 1Q6-1 5 5Q1 1-1 8Q-5 4-9 8Z"
  :right_wing => "M9 8C9 0 7-6 3-10C-4-9-9-4-11 1Q-6-1-5 5Q-1 1 1 8Q5 4 9 8Z"
  :fire       => "M1-12C2-5 8-3 8 3A8 8 0 0 1-8 3C-8 0-7-3-5-5C-4-2-3-1-2-1C-3-5-2-9 1-12Z"
  :scales     => "M0-12l5 5.5-5 5.5-5-5.5zM0 1l5 5.5-5 5.5-5-5.5zM-6-5.5l5 5.5-5 5.5-5-5.5zM6-5.5l5 5.5-5 5.5-5-5.5z"
  :tail       => "M-10 9C-2 11 5 7 6-1L10 0L6-11L-2-3L3-2C1 2-4 4-10 2Z"
}

pub fn draw_sign(pen: Pen, organ: Organ) {
  pen.fill_style = darkness.faded(0.85).css()
  pen.fill(Path2D(sign_of(organ)))
}

pub fn draw_badge(pen: Pen, organ: Organ, center: Point, radius: F64) {
  dot(pen, center, radius, color_of(organ))
  stroke(pen, darkness, 2.5)
  placed(pen, center, scale: radius / 16.0, () => draw_sign(pen, organ))
}
