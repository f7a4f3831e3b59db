import vectors { vec2 }

test "a shadow spreads until it covers just what the knock will hit, and then lifts" {
  due = Knock { number: 0, place: sphere.north, lands_at: 10.0 }
  expect shadow_of(due, 7.0).darkness == 0.0
  expect 0.0 < shadow_of(due, 7.5).reach < shadow_of(due, 8.5).reach < knock.reach
  expect shadow_of(due, 9.0) == Shadow { place: sphere.north, reach: knock.reach, darkness: 0.66 }
  expect shadow_of(due, 10.5).darkness == 0.0
}

test "a knocking stone comes down on its shadow at the moment that it lands" {
  race = Race(5, 3)
  viewpoint = Camera { closeness: 1.0 }
  place = unit(vec(0.0, 0.3, 1.0))
  moon = knocking(
    Knock { number: 0, place, lands_at: 0.0 },
    race,
    viewpoint,
    viewpoint.lens(vec2(800.0, 600.0)),
  )
  expect distance(unit(moon.center), place) < 1e-9
  expect moon.center.length() - moon.radius < race.stone.radius_under(place)
}

test "a moon's own lens puts it at the same point and distance as the camera's does" {
  lens = Camera {}.lens(vec2(800.0, 600.0))
  moon = wheeling(lens, 3.0, 0.0)[each(0, 4)]
  direct = lens.project(moon.center) else panic("it's in front")
  own = moon.own_lens(lens, 3.0).project(sphere.zero) else panic("it's in front")
  expect (own.at - direct.at).length() < 1e-6 and own.nearness.is_near(direct.nearness, 1e-9)
}
