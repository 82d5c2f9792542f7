// The few strokes that all the pictures are made of.
import browser
import math { tau }
import ./shapes { Color, Point, at, ember, flame, height, noise, width }

pub type Pen = CanvasRenderingContext2D

pub fn fill(pen: Pen, color: Color) {
  pen.fill_style = color.css()
  pen.fill()
}

pub fn stroke(pen: Pen, color: Color, thickness: F64) {
  pen.stroke_style = color.css()
  pen.line_width = thickness
  pen.stroke()
}

pub fn trace_line(pen: Pen, points: [Point]) {
  pen.begin_path()
  for point in points { pen.line_to(point.x, point.y) }
}

pub fn trace_polygon(pen: Pen, points: [Point]) {
  trace_line(pen, points)
  pen.close_path()
}

pub fn trace_oval(pen: Pen, center: Point, across: F64, down: F64) {
  pen.begin_path()
  pen.ellipse(center.x, center.y, across, down, 0, 0, tau)
}

pub fn line(pen: Pen, points: [Point], color: Color, thickness: F64) {
  trace_line(pen, points)
  stroke(pen, color, thickness)
}

pub fn polygon(pen: Pen, points: [Point], color: Color) {
  trace_polygon(pen, points)
  fill(pen, color)
}

pub fn oval(pen: Pen, center: Point, across: F64, down: F64, color: Color) {
  trace_oval(pen, center, across, down)
  fill(pen, color)
}

pub fn dot(pen: Pen, center: Point, radius: F64, color: Color) {
  oval(pen, center, radius, radius, color)
}

// Fills and outlines an SVG path.
pub fn shape(pen: Pen, svg_path: Str, color: Color, outline: Color) {
  pen.fill_style = color.css()
  pen.fill(Path2D(svg_path))
  curve(pen, svg_path, outline, 2.5)
}

pub fn curve(pen: Pen, svg_path: Str, color: Color, thickness: F64) {
  pen.stroke_style = color.css()
  pen.line_width = thickness
  pen.stroke(Path2D(svg_path))
}

fn spread(gradient: CanvasGradient, colors: [Color]) -> CanvasGradient {
  for i, color in colors {
    gradient.add_color_stop(F64(i) / F64(colors.size - 1), color.css())
  }

  gradient
}

pub fn radial(pen: Pen, center: Point, radius: F64, colors: [Color]) -> CanvasGradient {
  spread(pen.create_radial_gradient(center.x, center.y, 0, center.x, center.y, radius), colors)
}

pub fn vertical(pen: Pen, top: F64, bottom: F64, colors: [Color]) -> CanvasGradient {
  spread(pen.create_linear_gradient(0, top, 0, bottom), colors)
}

pub fn backdrop(pen: Pen, colors: [Color]) {
  pen.fill_style = vertical(pen, 0.0, height, colors)
  pen.fill_rect(0, 0, width, height)
}

pub fn glow(pen: Pen, center: Point, radius: F64, color: Color) {
  pen.global_composite_operation = :lighter
  pen.fill_style = radial(pen, center, radius, [color, color.faded(0.3), color.faded(0.0)])
  pen.fill_rect(center.x - radius, center.y - radius, 2.0 * radius, 2.0 * radius)
  pen.global_composite_operation = :source_over
}

// Sparks that rise from a point, and fade as they reach the top of `reach`.
pub fn sparks(pen: Pen, from: Point, reach: Point, count: Int, time: F64) {
  seed = (from.x + from.y).to_int_clamped()
  for i in 0..count {
    age = (time * (30.0 + 30.0 * noise(seed, i)) / reach.y + noise(i, seed)).floor_mod(1.0)
    drift = (noise(seed + 1, i) - 0.5) * reach.x + (time + F64(i)).sin() * 12.0 * age
    color = flame.toward(ember, age).faded(1.0 - age)
    dot(pen, from + at(drift, -reach.y * age), 1.2 + 1.8 * noise(seed + 2, i), color)
  }
}

pub fn write(pen: Pen, text: Str, center: Point, size: F64, color: Color) {
  pen.font = "600 {size}px system-ui, sans-serif"
  pen.text_align = :center
  pen.text_baseline = :middle
  pen.fill_style = color.css()
  pen.fill_text(text, center.x, center.y)
}

// Draws something with its origin moved, turned and scaled.
pub fn placed(pen: Pen, origin: Point, angle: F64 = 0.0, scale: F64 = 1.0, draw: fn()) {
  pen.save()
  pen.translate(origin.x, origin.y)
  pen.rotate(angle)
  pen.scale(scale, scale)
  draw()
  pen.restore()
}

// Draws something as it is if `side` is 1, or flipped from left to right if it's -1.
pub fn mirrored(pen: Pen, side: F64, draw: fn()) {
  pen.save()
  pen.scale(side, 1)
  draw()
  pen.restore()
}

// Gives the canvas a pixel for each of the screen's, up to a limit that keeps drawing quick.
pub fn fit_to_canvas(pen: Pen) {
  pixels = (F64(pen.canvas.client_width) * window.device_pixel_ratio).to_int_clamped(4, 1600)
  if pen.canvas.width != pixels {
    pen.canvas.width = pixels
    pen.canvas.height = pixels * 3 / 4
  }

  prepare(pen)
}

pub fn prepare(pen: Pen) {
  scale = F64(pen.canvas.width) / width
  pen.set_transform(scale, 0, 0, scale, 0, 0)
  pen.line_cap = :round
  pen.line_join = :round
}
