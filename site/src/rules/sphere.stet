// Geometry on the unit sphere. A "place" is a direction from the stone's center, and distances are
// measured straight from one place to another, in stone radii.
import random { Rng }
import vectors

pub type Vec = vectors.Vec3<F64>

pub const north = vec(0.0, 0.0, 1.0)
pub const zero = vec(0.0, 0.0, 0.0)

pub fn vec(x: F64, y: F64, z: F64) -> Vec { vectors.vec3(x, y, z) }

// A vector of no length points nowhere, so any place will do for it.
pub fn unit(v: Vec) -> Vec { v.normalize() else north }

pub fn distance(a: Vec, b: Vec) -> F64 { (a - b).length() }

pub fn limited(v: Vec, longest: F64) -> Vec {
  if v.length() > longest { v * (longest / v.length()) } else { v }
}

// The part of `v` that runs along the ground at `place`.
pub fn along_ground(v: Vec, place: Vec) -> Vec { v - place * v.dot(place) }

// The way to set off from one place to reach another. It has a length of 1, even if the two are the
// same or opposite.
pub fn bearing(from: Vec, to: Vec) -> Vec {
  way = along_ground(to, from)
  if way.length() > 1e-9 { unit(way) } else { from.unit_perpendicular() else north }
}

pub fn middle(places: [Vec]) -> Vec {
  var total = zero
  for place in places { total += place }
  unit(total)
}

pub fn random_place(edit rng: Rng) -> Vec { unit(vec(rng.normal(), rng.normal(), rng.normal())) }

// A place that's about `reach` from `center`, on a random side of it.
pub fn random_place_around(edit rng: Rng, center: Vec, reach: F64) -> Vec {
  unit(center + bearing(center, random_place(edit rng)) * reach)
}

// Eases from 0 to 1 as `x` goes from `from` to `to`.
pub fn ease(from: F64, to: F64, x: F64) -> F64 {
  t = (x - from) / (to - from)
  if t <= 0.0 { 0.0 } else if t >= 1.0 { 1.0 } else { t * t * (3.0 - 2.0 * t) }
}

expect bearing(north, vec(0.6, 0.0, 0.8)) == vec(1.0, 0.0, 0.0)
expect bearing(north, north).dot(north) == 0.0
expect limited(vec(0.0, 4.0, 0.0), 2.0) == vec(0.0, 2.0, 0.0)
expect [1.0, 3.0, 5.0].map(x => ease(4.0, 2.0, x)) == [1.0, 0.5, 0.0]
