import browser
import math { tau }
import vectors { vec2 }
import extra/space { direction }
import ../show/figures { GrainMark }
import ../show/names { NameMark, name_width }
import ./shapes { Pen, fill, polygon, stroke }

pub fn draw(pen: Pen, grain: GrainMark, seconds: F64) {
  size = grain.size()
  shapes.oval(pen, grain.shadow, size, size * 0.6)
  fill(pen, "rgb(10 10 30 / 0.45)")
  draw_crystal(
    pen,
    grain,
    size,
    seconds * (if grain.motion is :diving | :dazed(_) { 16.0 } else { 2.5 }),
  )
  if grain.racer == :you { draw_bite(pen, grain, grain.ring_radius()) }
}

pub fn draw_name(pen: Pen, name: NameMark) {
  shapes.label(pen, name.racer.label, name.area.center(), name_width, name.racer.color)
}

// Each facet is shaded by how far it has turned from the light.
fn draw_crystal(pen: Pen, grain: GrainMark, size: F64, spin: F64) {
  lengths = [1.15, 0.75, 1.0, 0.8, 1.1, 0.7]
  corners =
    List.filled_by(6, i => grain.at + direction(spin + tau * F64(i) / 6.0) * (size * lengths[i]))
  polygon(pen, corners)
  stroke(pen, shapes.ink, 4.0)
  fill(pen, grain.racer.color)
  for i, corner in corners {
    away = (corner - grain.at).dot(vec2(0.6, 0.8)) / size
    polygon(pen, [grain.at, corner, corners[(i + 1) % 6]])
    fill(pen, "rgb(20 20 60 / {max(0.16 + 0.2 * away, 0.0).to_fixed(2)})")
  }
}

// The ring around the player's grain empties during a dive.
fn draw_bite(pen: Pen, grain: GrainMark, radius: F64) {
  shapes.circle(pen, grain.at, radius)
  stroke(pen, "rgb(20 20 28 / 0.6)", 6.0)
  pen.begin_path()
  pen.arc(grain.at.x, grain.at.y, radius, -tau / 4.0, tau * (grain.bite - 0.25))
  stroke(pen, if grain.motion is :blunt | :dazed(_) { "#ff8a70" } else { "#ffffff" }, 3.0)
}
