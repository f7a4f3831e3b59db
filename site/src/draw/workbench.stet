// The garage, drawn around the place where the whole stone sits. Lengths are in the stone's radii.
import browser
import vectors { vec2 }
import ../render/camera { Point }
import ./barrel
import ./shapes { Pen, circle, fill, oval, scatter, stroke }

// The bench meets the wall this far below the stone's center.
const back_edge = 0.12

const plank_colors = ["#b98a56", "#c69761", "#bd8b53", "#cc9f69"]

// The garage shows through the barrel's mouth, which widens as `openness` goes from 0 to 1.
pub fn draw(pen: Pen, screen: Point, openness: F64) {
  pen.save()
  if openness < 1.0 {
    circle(pen, barrel.lid_center(screen), screen.length() * openness * openness)
    stroke(pen, "#ffe9b8", 24.0)
    pen.clip()
  }

  (center, radius) = camera.whole_stone_on(screen)
  pen.translate(center.x, center.y)
  pen.scale(radius, radius)
  (top_left, bottom_right) = (center / -radius, (screen - center) / radius)
  draw_pegboard(pen, top_left, bottom_right)
  draw_planks(pen, top_left, bottom_right)
  draw_open_barrel(pen)
  draw_puddle_and_shadow(pen)
  draw_lamplight(pen, top_left, bottom_right)
  pen.restore()
}

fn box(pen: Pen, top_left: Point, bottom_right: Point) {
  pen.begin_path()
  pen.rect(top_left.x, top_left.y, bottom_right.x - top_left.x, bottom_right.y - top_left.y)
}

fn draw_pegboard(pen: Pen, top_left: Point, bottom_right: Point) {
  box(pen, top_left, bottom_right)
  fill(pen, "#5c7f80")
  spacing = 0.16
  pen.set_line_dash([0.0, spacing])
  for row in 0..(-top_left.y / spacing).to_int_clamped() + 1 {
    y = -spacing * F64(row)
    shapes.line(pen, [vec2(top_left.x, y), vec2(bottom_right.x, y)])
    stroke(pen, "#3d5a5e", 0.03)
  }

  pen.set_line_dash(List<F64>())
}

// Nearer planks are wider, as they would be in perspective.
fn draw_planks(pen: Pen, top_left: Point, bottom_right: Point) {
  var top = back_edge, width = 0.17, plank = 0
  while top < bottom_right.y {
    box(pen, vec2(top_left.x - 1.0, top), vec2(bottom_right.x + 1.0, top + width))
    fill(pen, plank_colors[plank % plank_colors.size])
    stroke(pen, "#6e4826", 0.012)
    for streak in 1..6 {
      y = top + width * F64(streak) / 6.0
      draw_wood_grain(
        pen,
        vec2(top_left.x, y),
        vec2(bottom_right.x, y),
        width * 0.06,
        plank * 6 + streak,
      )
    }

    top += width
    width *= 1.4
    plank += 1
  }
}

fn draw_wood_grain(pen: Pen, from: Point, to: Point, waviness: F64, seed: Int) {
  points = List.filled_by(61, step => {
    point = from.mix(to, F64(step) / 60.0)
    point + vec2(0.0, waviness * (point.x * (1.0 + 2.5 * scatter(seed)) + F64(seed)).sin())
  })

  shapes.line(pen, points)
  stroke(pen, "rgb(110 70 35 / 0.22)", 0.006)
}

// The barrel stands behind the stone, and its lid lies in front of it.
fn draw_open_barrel(pen: Pen) {
  (mouth, base, lid) = (vec2(1.05, -1.0), vec2(1.05, 0.2), vec2(1.42, 0.48))
  oval(pen, base + vec2(0.14, 0.04), 0.6, 0.14)
  fill(pen, "rgb(50 25 10 / 0.35)")
  oval(pen, base, 0.5, 0.12)
  fill(pen, "#1d2430")
  box(pen, mouth - vec2(0.5, 0.0), base + vec2(0.5, 0.0))
  fill(pen, "#1d2430")
  oval(pen, mouth, 0.48, 0.1)
  fill(pen, "#0c0f16")
  stroke(pen, "#3c4858", 0.04)
  for drip in [vec2(-0.28, 0.2), vec2(-0.2, 0.34), vec2(0.08, 0.26)] {
    shapes.line(pen, [mouth + vec2(drip.x, 0.1), mouth + drip])
    stroke(pen, "#8a9096", 0.035)
  }

  oval(pen, lid + vec2(0.0, 0.04), 0.5, 0.14)
  fill(pen, "#666b72")
  oval(pen, lid, 0.5, 0.14)
  fill(pen, "#c3c7cb")
  oval(pen, lid, 0.4, 0.105)
  stroke(pen, "#9aa0a6", 0.012)
  oval(pen, lid - vec2(0.0, 0.02), 0.08, 0.045)
  fill(pen, "#1d2430")
}

fn draw_puddle_and_shadow(pen: Pen) {
  for (center, size) in [
    (vec2(-0.05, 0.88), 0.95), (vec2(-0.95, 1.12), 0.13), (vec2(0.6, 1.2), 0.08),
  ] {
    oval(pen, center, size, size * 0.25)
    fill(pen, "rgb(95 70 50 / 0.3)")
    stroke(pen, "rgb(255 245 220 / 0.45)", 0.008)
  }

  for layer in 0..7 {
    size = 0.85 - 0.08 * F64(layer)
    oval(pen, vec2(0.16 * size, 0.83), size, size * 0.26)
    fill(pen, "rgb(40 18 12 / 0.17)")
  }
}

fn draw_lamplight(pen: Pen, top_left: Point, bottom_right: Point) {
  light = pen.create_radial_gradient(-0.4, -0.2, 0.6, -0.2, 0.0, 3.4)
  light.add_color_stop(0, "rgb(255 225 160 / 0.22)")
  light.add_color_stop(0.3, "rgb(90 60 30 / 0.08)")
  light.add_color_stop(1, "rgb(12 8 14 / 0.7)")
  box(pen, top_left, bottom_right)
  pen.fill_style = light
  pen.fill()
}
