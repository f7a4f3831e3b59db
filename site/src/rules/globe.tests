import random

test "the net is closed, so each edge is crossed once in each direction" {
  globe = Globe(3)
  expect globe.places.size == 642
  expect globe.regions.sum(region => region.triangles.size) == 1280
  for spot, neighbors in globe.neighbors {
    expect neighbors.size == (if spot < 12 { 5 } else { 6 })
    expect neighbors.all(other => globe.neighbors[other].count(back => back == spot) == 1)
  }
}

test "the searches agree with looking at every spot" (seed: u32, hundredths: u8) {
  globe = Globe(3)
  var rng = random.new(seed)
  center = sphere.random_place(edit rng)
  reach = F64(hundredths) / 100.0
  spots = List.filled_by(globe.places.size, spot => spot)
  near = spots.filter(spot => distance(globe.places[spot], center) <= reach)
  expect globe.spots_within(reach, center).sorted() == near
  expect globe.nearest_spot(center) == spots.min_by(spot => distance(globe.places[spot], center))
}

test "a globe at full detail has the 40,962 spots that a saved pebble does" {
  expect Globe(full_detail).places.size == full_spot_count == 40_962
}
