import vectors { vec2 }
import ../show/figures { ArrowMark }
import ./shapes { Pen, fill, polygon, stroke }

const gold = "#ffc933"

// These are in half lengths, for an arrow that points right.
const outline = [
  vec2(1.0, 0.0),
  vec2(0.0, 0.8),
  vec2(0.0, 0.32),
  vec2(-0.94, 0.32),
  vec2(-0.94, -0.32),
  vec2(0.0, -0.32),
  vec2(0.0, -0.8),
]

// The gold stands out on a dark band, and the edge on a pale one or on an eye's own gold.
pub fn draw(pen: Pen, arrow: ArrowMark) {
  along = arrow.way * arrow.half_length
  across = vec2(-along.y, along.x)
  polygon(pen, outline.map(corner => arrow.at + along * corner.x + across * corner.y))
  stroke(pen, shapes.ink, 6.0)
  fill(pen, gold)
}
