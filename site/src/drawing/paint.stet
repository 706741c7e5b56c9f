// The few strokes that every picture is made of.
import browser
import math { tau }
import ./layout { Point }

pub type Pen = CanvasRenderingContext2D

pub const ink = "#33261c"
pub const paper = "#fbf4e2"
pub const plum = "#5b3f86"
pub const red_pencil = "#b3261e"

// A canvas has this many pixels to each unit of its picture, so that it's sharp on any screen.
pub const sharpness = 2.0

// Wipes a canvas, and returns a pen that draws in the picture's units.
pub fn fresh_pen(canvas: HTMLCanvasElement) -> Pen? {
  pen = try canvas.get_context("2d")
  pen.set_transform(sharpness, 0, 0, sharpness, 0, 0)
  pen.clear_rect(0, 0, canvas.width, canvas.height)
  canvas.aria_description = none
  pen.line_cap = :round
  pen.line_join = :round
  pen
}

// Draws something whose own origin is put at a point.
pub fn placed(pen: Pen, at: Point, scale: F64, draw: fn()) {
  pen.save()
  pen.translate(at.x, at.y)
  pen.scale(scale, scale)
  draw()
  pen.restore()
}

// These three take a path in SVG's notation. A shape is filled, and then outlined in ink.
pub fn shape(pen: Pen, path: Str, color: Str) {
  fill(pen, path, color)
  stroke(pen, path, ink, 1.1)
}

pub fn fill(pen: Pen, path: Str, color: Str) {
  pen.fill_style = color
  pen.fill(Path2D(path))
}

pub fn stroke(pen: Pen, path: Str, color: Str, width: F64) {
  pen.stroke_style = color
  pen.line_width = width
  pen.stroke(Path2D(path))
}

pub fn circle(x: F64, y: F64, radius: F64) -> Text {
  arc = "a{radius} {radius} 0 1 0"
  "M{x - radius} {y} {arc} {2.0 * radius} 0 {arc} {-2.0 * radius} 0"
}

pub fn oval(pen: Pen, at: Point, width: F64, height: F64, color: Str, turn: F64 = 0.0) {
  pen.fill_style = color
  pen.begin_path()
  pen.ellipse(at.x, at.y, width / 2.0, height / 2.0, turn, 0, tau)
  pen.fill()
}

pub fn disc(pen: Pen, at: Point, radius: F64, color: Str) {
  oval(pen, at, 2.0 * radius, 2.0 * radius, color)
}

pub fn line(pen: Pen, points: [Point], color: Str, width: F64) {
  pen.stroke_style = color
  pen.line_width = width
  pen.begin_path()
  for point in points { pen.line_to(point.x, point.y) }
  pen.stroke()
}

// Writes centered words, with a halo that lets them be read on anything. They also become a line of
// the canvas's description, which is how a screen reader or a test reads them.
pub fn caption(pen: Pen, words: Str, at: Point, size: F64) {
  pen.font = "italic {size}px Georgia, 'Liberation Serif', serif"
  pen.text_align = :center
  pen.text_baseline = :middle
  pen.stroke_style = paper
  pen.line_width = size / 3.5
  pen.stroke_text(words, at.x, at.y)
  pen.fill_style = ink
  pen.fill_text(words, at.x, at.y)
  canvas = pen.canvas
  canvas.aria_description = "{canvas.aria_description else ""}{words}\n"
}
