import ./bands

test "drilling over an eye takes more than one dive, and then claims it" {
  var race = calm_race()
  put_near_eye(edit race, :you, 0.0)
  run(edit race, Controls { ..hover, dive: true }, 5)
  expect race.finders[0] is none
  run(edit race, Controls { ..hover, dive: true }, 10)
  expect race.finders[0] == Racer.you
}

test "an open eye is only claimed by diving on it" {
  var race = calm_race()
  open_eye(edit race)
  put_near_eye(edit race, :you, 0.09)
  race.step(dive, 0.01)
  put_near_eye(edit race, :you, 0.05)
  race.step(hover, 0.01)
  expect race.finders[0] is none
  race.step(dive, 0.01)
  expect race.finders[0] == Racer.you and race.events == [:claimed(0, :you)]
  race.step(dive, 0.01)
  expect race.events.is_empty()
}

test "of two divers the nearer one claims the eye, and a nearer skimmer doesn't count" {
  var race = calm_race()
  put_near_eye(edit race, :you, 0.05)
  put_near_eye(edit race, :emery, 0.0)
  put_near_eye(edit race, :flint, 0.02)
  for racer in [Racer.you, Racer.flint] { race.grains[Int(racer)].fly(dive, 0.01) }
  expect nearest_diver(race.grains, race.stone.agate.eye_place(0)) == Racer.flint
}

test "a drill that's off center claims the eye as soon as it uncovers the pupil's edge" {
  var race = Race { ..calm_race(), stone: Stone(Agate(7, 6)) }
  put_near_eye(edit race, :you, 0.065)
  around = race.stone.agate.globe.spots_within(0.1, race.stone.agate.eye_place(0))
  while not around.any(spot => race.stone.exposed_band(spot) == bands.pupil) {
    expect race.finders[0] is none and not race.is_over()
    race.step(dive, 0.1)
  }

  expect race.finders[0] == Racer.you
}
