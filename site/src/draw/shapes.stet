// Small shapes that the drawings share.
import browser
import math { tau }
import ../render/camera { Point }

pub type Pen = CanvasRenderingContext2D

pub const ink = "#14141c"

pub fn circle(pen: Pen, center: Point, radius: F64) {
  pen.begin_path()
  pen.arc(center.x, center.y, radius, 0, tau)
}

pub fn oval(pen: Pen, center: Point, half_width: F64, half_height: F64) {
  pen.begin_path()
  pen.ellipse(center.x, center.y, half_width, half_height, 0, 0, tau)
}

pub fn line(pen: Pen, points: [Point]) {
  pen.begin_path()
  for point in points { pen.line_to(point.x, point.y) }
}

pub fn polygon(pen: Pen, corners: [Point]) {
  line(pen, corners)
  pen.close_path()
}

pub fn fill(pen: Pen, color: Str) {
  pen.fill_style = color
  pen.fill()
}

pub fn stroke(pen: Pen, color: Str, width: F64) {
  pen.stroke_style = color
  pen.line_width = width
  pen.line_cap = :round
  pen.line_join = :round
  pen.stroke()
}

// A dark edge keeps a line readable over any band.
pub fn stroke_with_edge(pen: Pen, color: Str, width: F64) {
  stroke(pen, ink, width + 3.0)
  stroke(pen, color, width)
}

// Fonts differ between devices, so text that would be wider than `width` is squeezed.
pub fn label(pen: Pen, text: Str, at: Point, width: F64, color: Str) {
  pen.font = "700 13px system-ui, sans-serif"
  pen.text_align = :center
  pen.text_baseline = :middle
  pen.stroke_style = ink
  pen.line_width = 4
  pen.line_join = :round
  pen.stroke_text(text, at.x, at.y, width - pen.line_width)
  pen.fill_style = color
  pen.fill_text(text, at.x, at.y, width - pen.line_width)
}

// A number from 0 to 1 that looks random, and is the same in every frame.
pub fn scatter(index: Int) -> F64 { ((F64(index) * 12.9898).sin() * 43758.5453).floor_mod(1.0) }
