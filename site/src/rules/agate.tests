test "a seed always grows the same agate, and another seed grows another" {
  expect Agate(7, 2) == Agate(7, 2)
  expect Agate(7, 2).eyes != Agate(8, 2).eyes
}

test "nine eyes lie apart, each with its pupil buried under the skin" (seed: u32) {
  agate = Agate(seed, 3)
  expect agate.eyes.size == 9
  for eye, spot in agate.eyes {
    expect bands.at_level(agate.level(spot, pupil_height)) == bands.pupil
    expect bands.at_level(agate.level(spot, pupil_height + 0.0001)) < bands.pupil
    expect agate.skin(spot) > 5.0 * pupil_height
    for other in 0..eye {
      expect distance(agate.eye_place(eye), agate.eye_place(other)) > 0.4
    }
  }
}

test "going down never returns to an outer band, and rings only lie around eyes" (seed: u32) {
  agate = Agate(seed, 3)
  eyes = agate.eyes.map(spot => agate.globe.places[spot])
  for spot, place in agate.globe.places {
    levels = List.filled_by(6, step => agate.level(spot, agate.skin(spot) * F64(5 - step) / 5.0))
    for step in 1..6 { expect levels[step - 1] < levels[step] }
    if bands.at_level(levels[5]) >= bands.first_ring {
      expect eyes.any(eye => distance(eye, place) <= 0.16)
    }
  }
}

test "the bands run on from each column into its neighbors, without a break" {
  agate = Agate(each(1, 2), 6)
  for spot, neighbors in agate.globe.neighbors {
    for height in [0.0, 0.05, 0.1] {
      level = agate.level(spot, height)
      expect neighbors.all(other => (agate.level(other, height) - level).abs() < 3.0)
    }
  }
}
