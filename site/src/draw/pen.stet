// The few strokes that every picture here is made of.
import browser
import math { tau }

import ./point { Point }

// A canvas has this many pixels to each unit of its picture, which keeps it sharp on any screen.
pub const sharpness = 2.0

pub data Pen { context: CanvasRenderingContext2D }

pub fn pen_for(canvas: HTMLCanvasElement) -> Pen? {
  context = try canvas.get_context("2d")
  context.reset_transform()
  context.scale(sharpness, sharpness)
  context.line_cap = :round
  context.line_join = :round
  Pen { context }
}

// Draws something turned and scaled about a new origin. A `stretch` of -1 mirrors it.
pub fn Pen.placed(
  self,
  origin: Point,
  draw: fn(),
  turn: F64 = 0.0,
  scale: F64 = 1.0,
  stretch: F64 = 1.0,
) {
  @context.save()
  @context.translate(origin.x, origin.y)
  @context.scale(scale * stretch, scale)
  @context.rotate(turn)
  draw()
  @context.restore()
}

pub fn Pen.faded(self, opacity: F64, draw: fn()) {
  @context.save()
  @context.global_alpha = @context.global_alpha * opacity.clamp(0.0, 1.0)
  draw()
  @context.restore()
}

pub fn Pen.line(self, points: [Point], width: F64, color: Str) {
  @trace(points)
  @context.line_width = width
  @context.stroke_style = color
  @context.stroke()
}

pub fn Pen.polygon(self, points: [Point], color: Str) {
  @trace(points)
  @fill(color)
}

fn Pen.trace(self, points: [Point]) {
  @context.begin_path()
  for point in points { @context.line_to(point.x, point.y) }
}

fn Pen.fill(self, color: Str) {
  @context.fill_style = color
  @context.fill()
}

pub fn Pen.oval(
  self,
  center: Point,
  half_width: F64,
  half_height: F64,
  color: Str,
  turn: F64 = 0.0,
) {
  @context.begin_path()
  @context.ellipse(center.x, center.y, half_width, half_height, turn, 0, tau)
  @fill(color)
}

pub fn Pen.disc(self, center: Point, radius: F64, color: Str) {
  @oval(center, radius, radius, color)
}

// Fills a shape that's written as an SVG path.
pub fn Pen.shape(self, path: Str, color: Str) {
  @context.fill_style = color
  @context.fill(Path2D(path))
}

// Strokes a curve that's written as an SVG path.
pub fn Pen.curve(self, path: Str, width: F64, color: Str) {
  @context.line_width = width
  @context.stroke_style = color
  @context.stroke(Path2D(path))
}

// Fills a rectangle with a color that shades from its top to its bottom.
pub fn Pen.wash(self, corner: Point, size: Point, top: Str, bottom: Str) {
  shading = @context.create_linear_gradient(0, corner.y, 0, corner.y + size.y)
  shading.add_color_stop(0, top)
  shading.add_color_stop(1, bottom)
  @context.fill_style = shading
  @context.fill_rect(corner.x, corner.y, size.x, size.y)
}

pub fn Pen.write(self, text: Str, center: Point, size: Int, color: Str) {
  @context.font = "600 {size}px system-ui, sans-serif"
  @context.text_align = :center
  @context.text_baseline = :middle
  @context.fill_style = color
  @context.fill_text(text, center.x, center.y)
}
