import vectors { vec2 }
import ./rules/agate
import ./rules/sphere
import ./show/show { Aim }

type StoneNumber = Int where 1 <= it <= 99_999

// The stage never gives a longer frame than this, or a smaller screen.
type Milliseconds = Int where 0 <= it <= 250
type Pixels = Int where 1 <= it <= 4000

type Pointing = nowhere | along(x: i8, y: i8) | toward(x: i16, y: i16)
data Move { pointing: Pointing, dive: Bool, drag: (i16, i16), time: Milliseconds, wants_hint: Bool }

fn input_for(move: Move) -> Input {
  aim: Aim = match move.pointing {
    :nowhere => :nowhere
    :along(x, y) => :along(vec2(F64(x), F64(y)))
    :toward(x, y) => :toward(vec2(F64(x), F64(y)))
  }

  Input { aim, dive: move.dive, drag: vec2(F64(move.drag.0), F64(move.drag.1)) }
}

test "no handling, on any screen, panics or takes a grain or the camera off the stone" (
  number: StoneNumber,
  width: Pixels,
  height: Pixels,
  moves: List<Move>,
) {
  screen = vec2(F64(width), F64(height))
  var machine = Tumbler { show: Show(Race(number, 2)), scenery: Scenery() }
  machine.start()
  while machine.status().phase != :finished {
    machine.show.advance(Input {}, 30.0, screen)
    for move in moves {
      if move.wants_hint { _ = machine.ask_for_hint() }
      _ = machine.advance(input_for(move), F64(move.time) / 1000.0, screen)
    }

    for grain in machine.show.race.grains {
      expect grain.place.length().is_near(1.0, 1e-9) and grain.velocity.length() < 0.91
      expect 0.0 <= grain.bite <= 1.0
    }

    viewpoint = machine.show.camera
    expect viewpoint.ahead.cross(viewpoint.place).length().is_near(1.0, 1e-6)
    frame = machine.frame(screen, 0.02, [])
    expect frame.pixels.size == 4 * frame.width * frame.height > 0
  }
}

// Races this stone at four frames a second, and dives at the clock readings that are chosen.
pub fn raced_to_workbench(number: Int, dives_at: fn(Int) -> Bool) -> Tumbler {
  var machine = Tumbler(number)
  machine.start()
  while machine.status().phase != :finished {
    fly(edit machine, Input { dive: dives_at(machine.status().seconds_left) }, 0.25)
  }

  machine
}

test "a pebble that's put back on the workbench looks just as it did, at each of its eyes" {
  set_time_limit(5m)
  screen = vec2(400.0, 300.0)
  var raced = raced_to_workbench(42, seconds_left => seconds_left % 20 < 5)
  var shelved = Tumbler(42, shelved: raced.pebble())
  expect shelved.status().phase == :finished and shelved.show.race.stone == raced.show.race.stone
  expect shelved.status().finders == raced.status().finders
  expect shelved.portrait() == raced.portrait()
  for _ in 0..9 {
    (first, again) = (raced.frame(screen, 1.0, []), shelved.frame(screen, 1.0, []))
    expect again.pixels == first.pixels and again.marks.flags == first.marks.flags
    expect shelved.status().eye_shown == raced.status().eye_shown
    _ = raced.advance(Input { next_eyes: 1 }, 2.0, screen)
    _ = shelved.advance(Input { next_eyes: 1, dive: true }, 2.0, screen)
  }
}

// A shelved pebble has only its heights, and takes the rest from its number. So if this fails,
// every pebble on anyone's shelf would change, and the old way of growing an agate has to be kept
// for them.
test "a stone's number gives the agate that it always has" {
  solid = agate.Agate(42, full_detail)
  var size = 0.0, levels = 0.0
  for spot, place in solid.globe.places {
    weight = F64(spot % 7) + place.x
    size += weight * solid.heart_radius(spot)
    levels += weight * (solid.level(spot, 0.02) + solid.skin(spot))
  }

  expect solid.eyes == [5453, 37282, 13505, 23575, 12338, 31338, 19920, 2214, 25205]
  expect "{size.to_fixed(3)} {levels.to_fixed(3)}" == "111010.856 6115948.426"
}

const phone = vec2(320.0, 568.0)
const hovering = Input { aim: :along(vec2(0.0, 0.0)) }

fn late_in_race() -> Tumbler { Tumbler { show: show.late_show(), scenery: Scenery() } }

fn fly(edit machine: Tumbler, input: Input, seconds: F64) {
  _ = machine.advance(input, seconds, phone)
}

// Which way the arrow points on the screen, to within 15°.
fn arrow_shown(edit machine: Tumbler) -> Text {
  arrow = machine.frame(phone, 0.05, []).marks.arrow else return "no arrow"
  if arrow.way.x > 0.966 { "right" } else if arrow.way.x < -0.966 { "left" } else { "{arrow.way}" }
}

test "a hint points to the near eye for five seconds, and a second press meanwhile does nothing" {
  var machine = late_in_race()
  expect machine.status().seconds_left == 50 and machine.status().advice is none
  expect arrow_shown(edit machine) == "no arrow" and machine.status().hints_left == 3
  _ = machine.ask_for_hint()
  expect arrow_shown(edit machine) == "right" and machine.status().hints_left == 2
  expect machine.status().advice?.words == "Follow the arrow."

  fly(edit machine, hovering, 2.01)
  expect machine.status().seconds_left == 48 and machine.ask_for_hint() == :ignored
  fly(edit machine, hovering, 2.0)
  expect machine.status().seconds_left == 46 and arrow_shown(edit machine) == "right"
  fly(edit machine, hovering, 2.0)
  expect machine.status().seconds_left == 44 and arrow_shown(edit machine) == "no arrow"
  expect machine.status().hints_left == 2 and machine.status().advice is none
}

test "the arrow keeps to its eye when another becomes nearer, and the next hint is for that one" {
  var machine = late_in_race()
  _ = machine.ask_for_hint()
  fly(edit machine, Input { aim: :along(vec2(-1.0, 0.0)) }, 4.0)
  gaps = [race.near_eye, race.far_eye].map(eye => {
    sphere.distance(machine.show.race.stone.agate.eye_place(eye), machine.status().player_place)
  })

  expect gaps[1] < gaps[0] and arrow_shown(edit machine) == "right"
  fly(edit machine, hovering, 1.1)
  expect arrow_shown(edit machine) == "no arrow"
  _ = machine.ask_for_hint()
  expect arrow_shown(edit machine) == "left" and machine.status().hints_left == 1
}

test "the arrow goes as Garnet claims its eye, and the next hint points over the horizon" {
  var machine = late_in_race()
  _ = machine.ask_for_hint()
  fly(edit machine, hovering, 2.0)
  var jumped = copy machine.show.race
  race.claim_for(edit jumped, race.near_eye, :garnet)
  machine.show = show.with_race(machine.show, jumped)
  expect arrow_shown(edit machine) == "no arrow" and machine.status().advice is none
  expect machine.status().hints_left == 2
  _ = machine.ask_for_hint()
  expect arrow_shown(edit machine) == "left" and machine.status().hints_left == 1
}

test "the arrow turns beside the ring, and whoever follows it gets other advice on reaching the gold" {
  var machine = late_in_race()
  _ = machine.ask_for_hint()
  fly(edit machine, Input { aim: :along(vec2(0.6, each(0.8, -0.8))) }, 1.0)
  while machine.status().advice == some(:follow_arrow) {
    drawn = machine.frame(phone, 0.05, []).marks
    arrow = drawn.arrow else panic("the advice says that there's an arrow")
    player = drawn.grains.first_where(grain => grain.racer == :you) else panic("the player shows")
    tail = arrow.at - arrow.way * arrow.half_length
    expect 3.0 < (tail - player.at).length() - player.ring_radius() < 10.0
    fly(edit machine, Input { aim: :along(arrow.way) }, 0.1)
  }

  expect machine.status().advice == some(:gold) and arrow_shown(edit machine) != "no arrow"
}

test "there's no hint before the start or after the race, though there's gold to point to" {
  var waiting = Tumbler { show: Show(race.late_race()), scenery: Scenery() }
  expect waiting.ask_for_hint() == :ignored and waiting.status().hints_left == 3

  var machine = late_in_race()
  fly(edit machine, hovering, 49.0)
  expect machine.ask_for_hint() == :given
  fly(edit machine, hovering, 1.5)
  expect machine.status().phase == :opening and arrow_shown(edit machine) == "no arrow"
}

test "however often hints are asked for, a race gives three, and goes just as it does without" {
  set_time_limit(2m)
  number = each(1, 42)
  var plain = Tumbler { show: Show(Race(number, 5)), scenery: Scenery() }
  var hinted = Tumbler { show: Show(Race(number, 5)), scenery: Scenery() }, given = 0
  plain.start()
  hinted.start()
  while plain.status().phase != :finished {
    if hinted.ask_for_hint() == :given { given += 1 }
    turn = F64(plain.status().seconds_left) / 3.0
    input = Input { aim: :along(vec2(turn.cos(), turn.sin())), dive: turn.sin() > 0.0 }
    expect hinted.advance(input, 0.25, phone) == plain.advance(input, 0.25, phone)
  }

  expect given == 3 and hinted.status().hints_left == 0
  expect hinted.pebble() == plain.pebble() and hinted.show.race.grains == plain.show.race.grains
}
