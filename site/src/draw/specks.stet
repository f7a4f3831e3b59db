import extra/space { direction }
import ../show/marks { SpeckMark }
import ./shapes { Pen }

const chip_colors = ["#f3e7cd", "#c9703f", "#6b8aa3", "#d5d6da"]

pub fn draw(pen: Pen, speck: SpeckMark) {
  match speck.stuff {
    :chip(shade) => draw_shard(pen, speck, chip_colors[shade])
    :gold => draw_shard(pen, speck, "#ffe07a")
    :wake(racer) => {
      shapes.circle(pen, speck.at, speck.radius)
      shapes.fill(pen, racer.color)
    }
  }
}

// A shard tumbles as it shrinks.
fn draw_shard(pen: Pen, speck: SpeckMark, color: Str) {
  corners = [0.0, 1.9, 4.1].map(angle => speck.at + direction(angle + speck.radius) * speck.radius)
  shapes.polygon(pen, corners)
  shapes.stroke(pen, "rgb(20 20 28 / 0.5)", 1.5)
  shapes.fill(pen, color)
}
