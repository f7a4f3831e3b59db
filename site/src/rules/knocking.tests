test "a knock gives three seconds' warning, cuts its peak, and flings only a grain that's under it" {
  is_under = each(true, false)
  var race = Race(5, 4)
  race.step(hover, 0.1)
  place = race.knocks[0].place
  before = race.stone.radius_under(place)
  offset = sphere.bearing(place, sphere.north) * (if is_under { 0.22 } else { 0.25 })
  race.grains[0] = Grain(unit(place + offset), place)
  for _ in 0..29 { race.step(hover, 0.1) }
  expect not race.knocks[0].has_landed and race.stone.radius_under(place) > before - 0.001
  race.step(hover, 0.11)
  expect race.events.has(:knocked(place)) and race.stone.radius_under(place) < before - 0.04
  expect race.events.has(:flung(:you)) == is_under
  expect (race.grain(:you).motion is :dazed(_)) == is_under
}

test "a knock flings a rival just as it does the player" {
  var race = calm_race()
  for racer in Racer.all { put_near_eye(edit race, racer, 0.22) }
  race.knocks.push(Knock { number: 0, place: race.stone.agate.eye_place(0), lands_at: 0.0 })
  race.land_knocks()
  expect race.grain(:you).motion is :dazed(_)
  expect race.grains.all(grain => grain == race.grain(:you))
}
