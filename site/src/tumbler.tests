import vectors { vec2 }
import ./show/show { Aim }

type StoneNumber = Int where 1 <= it <= 99_999

// The stage never gives a longer frame than this, or a smaller screen.
type Milliseconds = Int where 0 <= it <= 250
type Pixels = Int where 1 <= it <= 4000

type Pointing = nowhere | along(x: i8, y: i8) | toward(x: i16, y: i16)
data Move { pointing: Pointing, dive: Bool, drag: (i16, i16), time: Milliseconds }

fn input_for(move: Move) -> Input {
  aim: Aim = match move.pointing {
    :nowhere => :nowhere
    :along(x, y) => :along(vec2(F64(x), F64(y)))
    :toward(x, y) => :toward(vec2(F64(x), F64(y)))
  }

  Input { aim, dive: move.dive, drag: vec2(F64(move.drag.0), F64(move.drag.1)) }
}

test "no handling, on any screen, panics or takes a grain or the camera off the stone" (
  number: StoneNumber,
  width: Pixels,
  height: Pixels,
  moves: List<Move>,
) {
  screen = vec2(F64(width), F64(height))
  var machine = Tumbler { show: Show(Race(number, 2)), scenery: Scenery() }
  machine.start()
  while machine.status().phase != :finished {
    machine.show.advance(Input {}, 30.0, screen)
    for move in moves {
      _ = machine.advance(input_for(move), F64(move.time) / 1000.0, screen)
    }

    for grain in machine.show.race.grains {
      expect grain.place.length().is_near(1.0, 1e-9) and grain.velocity.length() < 0.91
      expect 0.0 <= grain.bite <= 1.0
    }

    viewpoint = machine.show.camera
    expect viewpoint.ahead.cross(viewpoint.place).length().is_near(1.0, 1e-6)
    frame = machine.frame(screen, 0.02)
    expect frame.pixels.size == 4 * frame.width * frame.height > 0
  }
}
