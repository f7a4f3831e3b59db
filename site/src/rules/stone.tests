import math
import random

fn rough_stone() -> Stone { Stone(Agate(3, 5)) }

pub fn with_agate(stone: Stone, take agate: Agate) -> Stone {
  Stone { agate, heights: stone.heights }
}

fn all_spots(stone: Stone) -> List<Int> { List.filled_by(stone.heights.size, spot => spot) }

fn roughness(stone: Stone) -> F64 {
  math.sum_of(all_spots(stone), spot => (stone.heights[spot] - stone.height_around(spot)).abs())
}

test "a rough stone shows nothing but rind" {
  stone = rough_stone()
  expect all_spots(stone).all(spot => stone.exposed_band(spot) is none)
  for eye in 0..agate.eye_count { expect not stone.is_eye_open(eye) }
}

test "each scouring goes through more layers, and leaves the rest of the stone alone" {
  var stone = rough_stone()
  center = stone.agate.globe.places[500]
  stone.scour(center, 3.0)
  first = stone.exposed_band(500) else panic("one pass cuts through the rind")
  stone.scour(center, 6.0)
  expect stone.exposed_band(500) is some(second) and second > first
  for spot, place in stone.agate.globe.places {
    if distance(place, center) > 0.1 { expect stone.heights[spot] == stone.agate.skin(spot) }
  }
}

test "shearing off a mountain exposes several bands" {
  var stone = rough_stone()
  peak = all_spots(stone).max_by(spot => stone.heights[spot]) else panic("there are spots")
  summit = stone.agate.globe.places[peak]
  expect stone.heights[peak] > 0.2
  stone.shear(summit, 0.25, 0.09)
  expect stone.heights[peak] == 0.09
  expect Set.of(all_spots(stone).filter_map(spot => stone.exposed_band(spot))).size >= 5
}

test "two cuts that overlap show the same bands, whichever came first" {
  var one = rough_stone(), other = rough_stone()
  (here, there) = (sphere.north, sphere.unit(sphere.vec(0.15, 0.0, 1.0)))
  one.shear(here, 0.25, 0.08)
  one.shear(there, 0.25, 0.05)
  other.shear(there, 0.25, 0.05)
  other.shear(here, 0.25, 0.08)
  expect all_spots(one).all(spot => one.exposed_band(spot) == other.exposed_band(spot))
}

test "nothing cuts into the heart, so an eye can't be worn away" {
  var stone = rough_stone()
  stone.shear(stone.agate.eye_place(0), 0.2, -5.0)
  expect stone.is_eye_open(0)
  expect stone.exposed_band(stone.agate.eyes[0]) == bands.pupil
}

test "polishing smooths the stone and strips its rind, but opens no eye" {
  var stone = rough_stone()
  for _ in 0..30 { stone.polish(0.1, 0.3) }
  expect roughness(stone) < roughness(rough_stone()) / 20.0
  expect all_spots(stone).all(spot => stone.exposed_band(spot) is not none)
  for eye in 0..agate.eye_count { expect not stone.is_eye_open(eye) }
}

// At the page's detail, a pupil spans several spots.
test "wherever the cuts fall, an eye is open exactly when some of its pupil shows" {
  seed = each(1..=3)
  var stone = Stone(Agate(seed, 6)), rng = random.new(seed)
  for eye in 0..agate.eye_count {
    place = stone.agate.eye_place(eye)
    around = stone.agate.globe.spots_within(0.2, place)
    site = sphere.random_place_around(edit rng, place, 0.07 * rng.float())
    for _ in 0..400 {
      stone.scour(sphere.random_place_around(edit rng, site, 0.01), rng.float())
      expect stone.is_eye_open(eye) == around.any(spot => stone.exposed_band(spot) == bands.pupil)
    }

    expect stone.is_eye_open(eye)
  }
}
