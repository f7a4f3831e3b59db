// Where the stone is seen from, and where a point in space lands on the screen.
import math
import vectors { vec2 }
import extra/space { Quat }
import ../rules/sphere { Vec, bearing, ease, unit, vec }

// A position or a size on the screen, with y pointing down.
pub type Point = vectors.Vec2<F64>

// From afar, a focal length of this many times a radius draws the stone with that radius.
const whole_stone_zoom = 4.4

pub data Camera {
  // The camera hangs over this place, with the direction `ahead` at the top of the screen.
  place: Vec = sphere.north,
  ahead: Vec = vec(0.0, 1.0, 0.0),
  ground_radius: F64 = 1.0,

  // At 0 it frames the whole stone, and at 1 it flies just behind a grain.
  closeness: F64 = 0.0,
}

// The camera slides over the stone and never spins, so a key always steers the same way on screen.
pub fn Camera.move_toward(edit self, place: Vec, fraction: F64) {
  angle = space.angle_between(@place, place) * fraction
  axis = @place.cross(bearing(@place, place))
  turn = Quat.from_rotation_vector(axis * angle)
  @place = unit(turn.rotate(@place))
  @ahead = bearing(@place, turn.rotate(@ahead))
}

// A place is always seen the same way up.
pub fn Camera.over(place: Vec) -> Camera {
  Camera { place, ahead: bearing(place, vec(0.0, 1.0, 0.0)) }
}

// Puts the camera this fraction of the way from one view of the stone to another. It does spin
// here, so that it ends exactly as `to` is, wherever it came from.
pub fn Camera.swing(edit self, from: Camera, to: Camera, fraction: F64) {
  var between = copy to
  if fraction < 1.0 {
    var arrived = copy from
    arrived.move_toward(to.place, 1.0)
    spin = arrived.ahead.cross(to.ahead).dot(to.place).atan2(arrived.ahead.dot(to.ahead))
    between = copy from
    between.move_toward(to.place, fraction)
    between.ahead =
      Quat.from_rotation_vector(between.place * (spin * fraction)).rotate(between.ahead)
  }

  @place = between.place
  @ahead = between.ahead
}

// Makes the whole stone seem to turn this way on the screen, by this many radians.
pub fn Camera.turn_stone(edit self, way: Point) {
  @move_toward(unit(@on_ground(way * -1.0)), way.length() / (math.pi / 2.0))
}

// Turns a direction on the screen into one along the ground.
pub fn Camera.on_ground(self, way: Point) -> Vec { @ahead.cross(@place) * way.x - @ahead * way.y }

pub data Lens {
  position: Vec,
  right: Vec,
  up: Vec,
  forward: Vec,
  center: Point,

  // Something of size 1 at distance 1 spans this many pixels.
  focal_length: F64,

  // Each stone is painted in its own radii. This is that unit, in the radii of ours.
  unit_length: F64 = 1.0,
}

// `nearness` is 1 over the distance in front of the lens.
pub data Projected { at: Point, nearness: F64 }

pub fn Camera.lens(self, screen: Point) -> Lens {
  near = ease(0.0, 1.0, @closeness)
  tilt = 0.5 * near
  back = @place * tilt.cos() - @ahead * tilt.sin()
  right = @ahead.cross(@place)
  (whole_center, whole_radius) = whole_stone_on(screen)
  flying_focal_length = 0.86 * (screen.x * screen.y).sqrt()
  Lens {
    position: @place * (@ground_radius * near) + back * (4.5 - 3.52 * near),
    right,
    up: back.cross(right),
    forward: back * -1.0,
    center: whole_center.mix(screen.times(vec2(0.5, 0.6)), near),
    focal_length: whole_stone_zoom * whole_radius * (1.0 - near) + flying_focal_length * near,
  }
}

// A lens that puts the whole stone at `center`, about `radius` pixels in size.
pub fn Camera.framing(self, center: Point, radius: F64) -> Lens {
  Lens { ..@lens(center * 2.0), center, focal_length: whole_stone_zoom * radius }
}

// Gives the whole stone's center and radius. It leaves room for the panel in style.css, which is at
// the left of a wide screen and the bottom of a tall one.
pub fn whole_stone_on(screen: Point) -> (Point, F64) {
  if screen.x > screen.y {
    radius = min(0.34 * screen.y, 0.38 * (screen.x - panel_edge(screen)))
    (vec2(max(0.66 * screen.x, panel_edge(screen) + 1.3 * radius), 0.52 * screen.y), radius)
  } else {
    (screen.times(vec2(0.5, 0.25)), min(0.18 * screen.y, 0.31 * screen.x))
  }
}

// How far across the screen that panel may reach from the left, with its colored edges.
pub fn panel_edge(screen: Point) -> F64 {
  if screen.x <= screen.y { return 0.0 }
  screen.x * (if screen.y <= 480.0 { 0.485 } else { 0.415 })
}

// Returns none for a point that's behind the lens, or almost touching it.
pub fn Lens.project(self, point: Vec) -> Projected? {
  offset = point - @position
  depth = offset.dot(@forward)
  if depth < 0.08 { return none }
  across = vec2(offset.dot(@right), -offset.dot(@up))
  Projected {
    at: @center + across * (@focal_length / depth),
    nearness: 1.0 / (depth * @unit_length),
  }
}

// Returns false only if all of a ball is past one of the screen's edges.
pub fn Lens.may_see(self, ball: Vec, radius: F64, screen: Point) -> Bool {
  edges = [
    (@right, screen.x - @center.x),
    (@right * -1.0, @center.x),
    (@up, @center.y),
    (@up * -1.0, screen.y - @center.y),
  ]

  edges.all(
    ((outward, pixels)) => unit(outward * @focal_length - @forward * pixels).dot(ball - @position)
      < radius
  )
}

// The same view, on a screen with `factor` times as many pixels across.
pub fn Lens.scaled(self, factor: F64) -> Lens {
  Lens { ..self, center: @center * factor, focal_length: @focal_length * factor }
}
