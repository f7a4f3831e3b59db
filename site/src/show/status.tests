import ../rules/grain { Controls }

// Flies to a place and drills there.
fn drill_at(race: Race, site: Vec) -> Controls {
  here = race.grain(:you).place
  gap = distance(here, site)
  Controls { steer: sphere.bearing(here, site) * (gap / 0.1), dive: gap < 0.05 }
}

test "the advice leads a player through a dig, and stops once the eye is claimed" {
  var race = Race(5, 5), given = List<Advice>()
  eyes = List.filled_by(9, eye => eye)
  behind = eyes.min_by(eye => race.stone.agate.eye_place(eye).y) else panic("there are eyes")
  while race.finders[behind] is none and not race.is_over() {
    if advice_for(race) is some(advice) and not given.has(advice) { given.push(advice) }
    race.step(drill_at(race, race.stone.agate.eye_place(behind)), 0.05)
  }

  expect given == [Advice.first_dive, :gold, :blunt, :shadow, :dazed]
  expect race.finders[behind] == Racer.you and advice_for(race) is none
}

test "a player who's over an open pupil is told to dive on it" {
  var opened = Race(5, 4)
  race.open_eye(edit opened)
  race.put_near_eye(edit opened, :you, 0.0)
  expect advice_for(opened) == Advice.pupil
}
