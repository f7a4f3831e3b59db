import browser
import vectors { vec2 }
import ../show/marks { FlagMark, flag_height }
import ./shapes { Pen, fill, polygon, stroke }

pub fn draw(pen: Pen, flag: FlagMark) {
  shapes.line(pen, [flag.foot, flag.top, flag.top - vec2(0.0, flag_height)])
  shapes.stroke_with_edge(pen, "#f3e7cd", 1.5)

  pen.font = "700 12px system-ui, sans-serif"
  width = flag.side * (pen.measure_text(flag.finder.label).width + 12.0)
  tail = width + flag.side * 7.0
  outline = [
    vec2(0.0, 0.0),
    vec2(tail, 0.0),
    vec2(width, -flag_height / 2.0),
    vec2(tail, -flag_height),
    vec2(0.0, -flag_height),
  ]
  polygon(pen, outline.map(corner => flag.top + corner))
  stroke(pen, shapes.ink, 3.0)
  fill(pen, flag.finder.color)

  pen.fill_style = shapes.ink
  pen.text_align = :center
  pen.text_baseline = :middle
  pen.fill_text(flag.finder.label, flag.top.x + width / 2.0, flag.top.y - flag_height / 2.0 + 1.0)
}
