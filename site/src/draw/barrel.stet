// The sky is the inside of the tumbler's barrel, seen along its length toward the lid.
import browser
import math { tau }
import vectors { vec2 }
import extra/space { direction }
import ../render/camera { Point }
import ./shapes { Pen, fill, polygon, scatter, stroke }

// These go from the nearest rib of the barrel to the farthest.
const rib_colors = ["#141c28", "#182432", "#1d2d3d", "#233848", "#2b4554"]

pub fn lid_center(screen: Point) -> Point { screen.times(vec2(0.5, 0.16)) }

pub fn draw(pen: Pen, screen: Point, seconds: F64) {
  pen.fill_style = "#10151f"
  pen.fill_rect(0, 0, screen.x, screen.y)
  var radius = 0.62 * screen.length()
  for i, color in rib_colors {
    polygon(pen, hexagon(lid_center(screen), radius, 0.09 * seconds + 0.07 * F64(i)))
    fill(pen, color)
    stroke(pen, "rgb(0 0 8 / 0.25)", radius * 0.02)
    radius *= 0.68
  }

  draw_lid(pen, lid_center(screen), radius * 0.85)
  draw_slurry(pen, screen, seconds)
}

fn hexagon(center: Point, radius: F64, turn: F64) -> List<Point> {
  List.filled_by(6, i => center + direction(turn + tau * F64(i) / 6.0) * radius)
}

// The garage's light leaks in around the lid.
fn draw_lid(pen: Pen, center: Point, radius: F64) {
  shapes.circle(pen, center, radius)
  for width in [0.6, 0.34, 0.16] { stroke(pen, "rgb(255 205 130 / 0.13)", radius * width) }
  stroke(pen, "#ffdf9e", radius * 0.05)
  fill(pen, "#1d2d3d")
}

fn draw_slurry(pen: Pen, screen: Point, seconds: F64) {
  for speck in 0..110 {
    nearness = scatter(speck + 1000)
    angle = tau * scatter(speck) + seconds * (0.05 + 0.12 * nearness)
    orbit = screen.length() * (0.08 + 0.6 * scatter(speck + 500))
    shapes.circle(pen, lid_center(screen) + direction(angle) * orbit, 0.6 + 1.3 * nearness)
    fill(pen, "rgb(215 225 235 / 0.5)")
  }
}
