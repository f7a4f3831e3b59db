// Makes an agate with the same shape, but with other bands under the `hidden` spots. The eyes that
// were under those spots move to others of them.
pub fn regrown_under(take agate: Agate, hidden: [Int]) -> Agate {
  for eye, edit spot in agate.eyes {
    if hidden.has(spot) { spot = hidden[eye * hidden.size / eye_count] }
  }

  eyes = agate.eyes.map(spot => agate.globe.places[spot])
  agate.pupils = eyes.map(place => pupil_at(place, agate.globe))
  for spot in hidden {
    agate.columns[spot].distance_to_eye = distance_to_nearest(agate.globe.places[spot], eyes)
    agate.columns[spot].wall_level -= 7.0
  }

  agate
}

test "a seed always grows the same agate, and another seed grows another" {
  expect Agate(7, 2) == Agate(7, 2)
  expect Agate(7, 2).eyes != Agate(8, 2).eyes
}

test "nine eyes lie apart, each with its pupil buried under the skin" (seed: u32) {
  agate = Agate(seed, 3)
  expect agate.eyes.size == 9
  for eye, spot in agate.eyes {
    expect agate.pupils[eye].any(top => top.spot == spot)
    for top in agate.pupils[eye] {
      expect bands.at_level(agate.level(top.spot, top.height)) == bands.pupil
      expect bands.at_level(agate.level(top.spot, top.height + 0.0001)) < bands.pupil
      expect agate.skin(top.spot) > 5.0 * top.height
    }

    for other in 0..eye {
      expect distance(agate.eye_place(eye), agate.eye_place(other)) > 0.4
    }
  }
}

test "going down never returns to an outer band, and rings only lie around eyes" (seed: u32) {
  agate = Agate(seed, 3)
  eyes = agate.eyes.map(spot => agate.globe.places[spot])
  for spot, place in agate.globe.places {
    levels = List.filled_by(6, step => agate.level(spot, agate.skin(spot) * F64(5 - step) / 5.0))
    for step in 1..6 { expect levels[step - 1] < levels[step] }
    if bands.at_level(levels[5]) >= bands.first_ring {
      expect eyes.any(eye => distance(eye, place) <= 0.16)
    }
  }
}

test "the bands run on from each column into its neighbors, without a break" {
  agate = Agate(each(1, 2), 6)
  for spot, neighbors in agate.globe.neighbors {
    for height in [0.0, 0.05, 0.1] {
      level = agate.level(spot, height)
      expect neighbors.all(other => (agate.level(other, height) - level).abs() < 3.0)
    }
  }
}
