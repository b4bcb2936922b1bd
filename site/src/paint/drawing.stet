// Small helpers for drawing on a canvas, in the section's own units.
import browser
import math { tau }
import ../world/land { marks_across }
import ../world/vector { Area, Vector }

pub type Pen = CanvasRenderingContext2D

// A picture that's painted once, off the screen, and then stamped on each frame.
pub data Plate { canvas: HTMLCanvasElement, area: Area }

pub fn paint_plate(area: Area, resolution: F64, paint: fn(Pen)) -> Plate {
  canvas = document.create_element("canvas")
  canvas.width = (area.width() * resolution).ceil()
  canvas.height = (area.height() * resolution).ceil()
  if canvas.get_context("2d") is some(pen) {
    frame(pen, area)
    paint(pen)
  }

  Plate { canvas, area }
}

pub fn Plate.stamp(self, pen: Pen) {
  pen.draw_image(@canvas, @area.left, @area.top, @area.width(), @area.height())
}

// Makes the pen's whole canvas stand for an area.
pub fn frame(pen: Pen, area: Area) {
  (across, down) = (F64(pen.canvas.width) / area.width(), F64(pen.canvas.height) / area.height())
  pen.set_transform(across, 0, 0, down, -area.left * across, -area.top * down)
  pen.line_cap = :round
  pen.line_join = :round
}

// Draws with the origin moved to a point, and then puts the pen back as it was.
pub fn draw_at(pen: Pen, origin: Vector, draw: fn()) {
  pen.save()
  pen.translate(origin.x, origin.y)
  draw()
  pen.restore()
}

pub fn trace_line(pen: Pen, points: [Vector]) {
  pen.begin_path()
  for point in points { pen.line_to(point.x, point.y) }
}

// Traces a curve across an area, from its height at each x.
pub fn trace_curve(pen: Pen, area: Area, height: fn(F64) -> F64) {
  pen.begin_path()
  for mark in marks_across(area, 10.0) { pen.line_to(F64(mark) * 10.0, height(F64(mark) * 10.0)) }
}

// Traces all of the area that's below such a curve.
pub fn trace_below(pen: Pen, area: Area, height: fn(F64) -> F64) {
  trace_curve(pen, area, height)
  pen.line_to(area.right + 10.0, area.bottom + 10.0)
  pen.line_to(area.left - 10.0, area.bottom + 10.0)
}

// Adds an oval to the path, without joining it to what's there.
pub fn add_oval(pen: Pen, center: Vector, radius_x: F64, radius_y: F64, angle: F64 = 0.0) {
  pen.move_to(center.x + radius_x * angle.cos(), center.y + radius_x * angle.sin())
  pen.ellipse(center.x, center.y, radius_x, radius_y, angle, 0, tau)
}

pub fn fill_disc(pen: Pen, center: Vector, radius: F64, color: Str) {
  pen.begin_path()
  add_oval(pen, center, radius, radius)
  fill(pen, color)
}

pub fn fill(pen: Pen, color: Str) {
  pen.fill_style = color
  pen.fill()
}

pub fn stroke(pen: Pen, color: Str, width: F64) {
  pen.stroke_style = color
  pen.line_width = width
  pen.stroke()
}
