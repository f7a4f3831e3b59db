import browser
import vectors { vec2 }
import ../show/marks { FlagMark }
import ./shapes { Pen, fill, polygon, stroke }

const height = 20.0

// A flag flies on the side that its pole leans to, which keeps it clear of its eye.
pub fn draw(pen: Pen, flag: FlagMark) {
  shapes.line(pen, [flag.foot, flag.top, flag.top - vec2(0.0, height)])
  shapes.stroke_with_edge(pen, "#f3e7cd", 1.5)

  pen.font = "700 12px system-ui, sans-serif"
  side = if flag.top.x < flag.foot.x - 2.0 { -1.0 } else { 1.0 }
  width = side * (pen.measure_text(flag.finder.label).width + 12.0)
  tail = width + side * 7.0
  outline = [
    vec2(0.0, 0.0),
    vec2(tail, 0.0),
    vec2(width, -height / 2.0),
    vec2(tail, -height),
    vec2(0.0, -height),
  ]
  polygon(pen, outline.map(corner => flag.top + corner))
  stroke(pen, shapes.ink, 3.0)
  fill(pen, flag.finder.color)

  pen.fill_style = shapes.ink
  pen.text_align = :center
  pen.text_baseline = :middle
  pen.fill_text(flag.finder.label, flag.top.x + width / 2.0, flag.top.y - height / 2.0 + 1.0)
}
