import ./sphere { distance, north, vec }

const east = vec(1.0, 0.0, 0.0)

fn fly_for(edit grain: Grain, controls: Controls, tenths: Int) {
  for _ in 0..tenths * 5 { grain.fly(controls, 0.02) }
}

test "left alone, a grain holds its course right around the stone" {
  var grain = Grain(north, east)
  fly_for(edit grain, Controls {}, 60)
  expect distance(grain.place, east) < 0.02
  fly_for(edit grain, Controls {}, 175)
  expect distance(grain.place, north) < 0.03
}

test "steering harder than full throttle is no faster" {
  var grain = Grain(north, east)
  fly_for(edit grain, Controls { steer: vec(0.0, 50.0, 0.0) }, 10)
  expect grain.place.x == 0.0 and 0.2 < grain.place.y < 0.27
}

test "a dive with no steering drills in one place" {
  var grain = Grain(north, east)
  fly_for(edit grain, Controls {}, 10)
  start = grain.place
  fly_for(edit grain, Controls { dive: true }, 30)
  expect grain.is_diving() and distance(grain.place, start) < 0.06
}

test "a dive lasts four seconds, and the next has to wait for two" {
  var grain = Grain(north, east)
  fly_for(edit grain, Controls { dive: true }, 39)
  expect grain.is_diving()
  fly_for(edit grain, Controls { dive: true }, 20)
  expect grain.motion == :blunt
  fly_for(edit grain, Controls { dive: true }, 3)
  expect grain.is_diving()
}

test "a grain that's flung can't steer or dive until it comes round" {
  var grain = Grain(north, east)
  grain.fling_away_from(east)
  fly_for(edit grain, Controls { steer: east, dive: true }, 21)
  expect not grain.is_diving() and grain.place.x < -0.35
  fly_for(edit grain, Controls { steer: east, dive: true }, 2)
  expect grain.is_diving()
}

test "a drill that runs out of bite waits over its hole, and carries on there" {
  var grain = Grain(north, east)
  fly_for(edit grain, Controls { dive: true }, 70)
  expect grain.is_diving() and distance(grain.place, north) < 0.001
}

data Handling { steer: (i8, i8)?, dive: Bool, tenths: u8 }

test "however it was flown before, a drill only coasts to a stop, for as long as it's held" (
  earlier: List<Handling>,
) {
  var grain = Grain(north, east)
  for handling in earlier {
    steer = handling.steer.map(((x, y)) => vec(F64(x), F64(y), 0.0))
    fly_for(edit grain, Controls { steer, dive: handling.dive }, handling.tenths)
  }

  start = copy grain.place
  for _ in 0..20 {
    fly_for(edit grain, Controls { dive: true }, 10)
    expect distance(grain.place, start) < 0.06
  }

  fly_for(edit grain, Controls {}, 10)
  expect grain.velocity.length().is_near(0.27, 0.01)
}
