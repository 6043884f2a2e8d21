// The few shapes that every picture here is made of.
import browser
import math { tau }
import vectors { Vec2, vec2 }

pub type Point = Vec2<F64>

// A canvas throws if a radius is negative, which would stop it being painted for good.
pub type Radius = F64 where it >= 0.0

pub data Brush { pen: CanvasRenderingContext2D, width: F64, height: F64 }

// Clears a canvas, and gives a brush for it that measures in CSS pixels. There's none while the
// canvas has no size.
pub fn Brush.for_canvas(canvas: HTMLCanvasElement) -> Brush? {
  (width, height) = (F64(canvas.client_width), F64(canvas.client_height))
  if width == 0.0 or height == 0.0 { return none }

  // Finer pixels than this cost a phone more time than they're worth.
  density = min(window.device_pixel_ratio, 2.0)
  (columns, rows) = ((width * density).to_int_clamped(), (height * density).to_int_clamped())
  if canvas.width != columns { canvas.width = columns }
  if canvas.height != rows { canvas.height = rows }

  pen = try canvas.get_context("2d")
  pen.set_transform(density, 0, 0, density, 0, 0)
  pen.clear_rect(0, 0, width, height)
  pen.line_cap = :round
  pen.line_join = :round
  Brush { pen, width, height }
}

// Draws with the origin moved to `at`, and with `scale` pixels to a unit.
pub fn Brush.placed(self, at: Point, scale: F64, draw: fn(), turn: F64 = 0.0) {
  @pen.save()
  @pen.translate(at.x, at.y)
  @pen.rotate(turn)
  @pen.scale(scale, scale)
  draw()
  @pen.restore()
}

pub fn Brush.faded(self, opacity: F64, draw: fn()) {
  if opacity <= 0.0 { return }

  before = @pen.global_alpha
  @pen.global_alpha = before * min(opacity, 1.0)
  draw()
  @pen.global_alpha = before
}

pub fn Brush.inside(self, outline: [Point], draw: fn()) {
  @pen.save()
  @trace_path(outline)
  @pen.clip()
  draw()
  @pen.restore()
}

fn Brush.trace_path(self, points: [Point]) {
  @pen.begin_path()
  for point in points { @pen.line_to(point.x, point.y) }
}

pub fn Brush.shape(self, color: Str, outline: [Point]) {
  @trace_path(outline)
  @pen.fill_style = color
  @pen.fill()
}

pub fn Brush.line(self, color: Str, width: F64, points: [Point]) {
  @trace_path(points)
  @pen.stroke_style = color
  @pen.line_width = width
  @pen.stroke()
}

pub fn Brush.dotted_line(self, color: Str, width: F64, points: [Point]) {
  @pen.set_line_dash([0.0, width * 4.0])
  @line(color, width, points)
  @pen.set_line_dash(List<F64>())
}

pub fn Brush.oval(self, color: Str, x: F64, y: F64, half_width: Radius, half_height: Radius) {
  @pen.begin_path()
  @pen.ellipse(x, y, half_width, half_height, 0, 0, tau)
  @pen.fill_style = color
  @pen.fill()
}

pub fn Brush.disc(self, color: Str, x: F64, y: F64, radius: Radius) {
  @oval(color, x, y, radius, radius)
}

pub fn Brush.box(self, color: Str, x: F64, y: F64, width: F64, height: F64) {
  @pen.fill_style = color
  @pen.fill_rect(x, y, width, height)
}

pub fn Brush.label(self, color: Str, at: Point, size: F64, text: Str) {
  @pen.font = "800 {size.to_fixed(0)}px system-ui, sans-serif"
  @pen.text_align = :center
  @pen.stroke_style = "#ffffff"
  @pen.line_width = size * 0.25
  @pen.stroke_text(text, at.x, at.y)
  @pen.fill_style = color
  @pen.fill_text(text, at.x, at.y)
}

// A light that fades out to its edge. The color has to be six hex digits.
pub fn Brush.glow(self, color: Str, x: F64, y: F64, radius: Radius) {
  light = @pen.create_radial_gradient(x, y, 0, x, y, radius)
  light.add_color_stop(0, "{color}aa")
  light.add_color_stop(0.35, "{color}38")
  light.add_color_stop(1, "{color}00")
  @pen.fill_style = light
  @pen.fill_rect(x - radius, y - radius, 2.0 * radius, 2.0 * radius)
}

// A band across the whole canvas that blends from one color down to another.
pub fn Brush.wash(self, upper: Str, lower: Str, top: F64, bottom: F64) {
  blend = @pen.create_linear_gradient(0, top, 0, bottom)
  blend.add_color_stop(0, upper)
  blend.add_color_stop(1, lower)
  @pen.fill_style = blend
  @pen.fill_rect(0, top, @width, bottom - top)
}

// Points along an arc from one end to the other, which bends toward `bend`.
pub fn curve(from: Point, bend: Point, to: Point, steps: Int = 12) -> List<Point> {
  List.filled_by(steps + 1, i => {
    share = F64(i) / F64(steps)
    from.mix(bend, share).mix(bend.mix(to, share), share)
  })
}

// The point at this angle on a circle of radius 1.
pub fn around(angle: F64) -> Point { vec2(angle.cos(), angle.sin()) }

// A number from 0 to 1 that looks random, but is the same in every frame.
pub fn scatter(seed: F64) -> F64 { ((seed * 12.9898 + 1.0).sin() * 43758.5453).floor_mod(1.0) }
