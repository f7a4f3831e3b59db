import vectors { vec2 }
import ./rules/agate
import ./show/show { Aim }

type StoneNumber = Int where 1 <= it <= 99_999

// The stage never gives a longer frame than this, or a smaller screen.
type Milliseconds = Int where 0 <= it <= 250
type Pixels = Int where 1 <= it <= 4000

type Pointing = nowhere | along(x: i8, y: i8) | toward(x: i16, y: i16)
data Move { pointing: Pointing, dive: Bool, drag: (i16, i16), time: Milliseconds }

fn input_for(move: Move) -> Input {
  aim: Aim = match move.pointing {
    :nowhere => :nowhere
    :along(x, y) => :along(vec2(F64(x), F64(y)))
    :toward(x, y) => :toward(vec2(F64(x), F64(y)))
  }

  Input { aim, dive: move.dive, drag: vec2(F64(move.drag.0), F64(move.drag.1)) }
}

test "no handling, on any screen, panics or takes a grain or the camera off the stone" (
  number: StoneNumber,
  width: Pixels,
  height: Pixels,
  moves: List<Move>,
) {
  screen = vec2(F64(width), F64(height))
  var machine = Tumbler { show: Show(Race(number, 2)), scenery: Scenery() }
  machine.start()
  while machine.status().phase != :finished {
    machine.show.advance(Input {}, 30.0, screen)
    for move in moves {
      _ = machine.advance(input_for(move), F64(move.time) / 1000.0, screen)
    }

    for grain in machine.show.race.grains {
      expect grain.place.length().is_near(1.0, 1e-9) and grain.velocity.length() < 0.91
      expect 0.0 <= grain.bite <= 1.0
    }

    viewpoint = machine.show.camera
    expect viewpoint.ahead.cross(viewpoint.place).length().is_near(1.0, 1e-6)
    frame = machine.frame(screen, 0.02)
    expect frame.pixels.size == 4 * frame.width * frame.height > 0
  }
}

test "a pebble that's put back on the workbench looks just as it did, at each of its eyes" {
  set_time_limit(5m)
  screen = vec2(400.0, 300.0)
  var raced = Tumbler(42)
  raced.start()
  while raced.status().phase != :finished {
    _ = raced.advance(Input { dive: raced.status().seconds_left % 20 < 5 }, 0.25, screen)
  }

  var shelved = Tumbler(42, shelved: raced.pebble())
  expect shelved.status().phase == :finished and shelved.show.race.stone == raced.show.race.stone
  expect shelved.status().finders == raced.status().finders
  expect shelved.portrait() == raced.portrait()
  for _ in 0..9 {
    (first, again) = (raced.frame(screen, 1.0), shelved.frame(screen, 1.0))
    expect again.pixels == first.pixels and again.marks.flags == first.marks.flags
    expect shelved.status().eye_shown == raced.status().eye_shown
    _ = raced.advance(Input { next_eyes: 1 }, 2.0, screen)
    _ = shelved.advance(Input { next_eyes: 1, dive: true }, 2.0, screen)
  }
}

// A shelved pebble has only its heights, and takes the rest from its number. So if this fails,
// every pebble on anyone's shelf would change, and the old way of growing an agate has to be kept
// for them.
test "a stone's number gives the agate that it always has" {
  solid = agate.Agate(42, detail)
  var size = 0.0, levels = 0.0
  for spot, place in solid.globe.places {
    weight = F64(spot % 7) + place.x
    size += weight * solid.heart_radius(spot)
    levels += weight * (solid.level(spot, 0.02) + solid.skin(spot))
  }

  expect solid.eyes == [5453, 37282, 13505, 23575, 12338, 31338, 19920, 2214, 25205]
  expect "{size.to_fixed(3)} {levels.to_fixed(3)}" == "111010.856 6115948.426"
}
