import ../rules/sphere { distance }

const screen = vec2(1000.0, 600.0)

fn flying() -> Show {
  var show = Show(Race(5, 3))
  show.start()
  show.advance(Input { aim: :along(vec2(0.0, 0.0)) }, 2.0, screen)
  show
}

// The camera has come down over `late_race`, with the near eye to the right.
pub fn late_show() -> Show {
  late = race.late_race()
  place = late.grain(:you).place
  right = sphere.bearing(place, late.stone.agate.eye_place(race.near_eye))
  viewpoint = Camera {
    place,
    ahead: place.cross(right),
    ground_radius: late.stone.radius_under(place),
    closeness: 1.0,
  }

  Show { ..Show(late), camera: viewpoint, has_started: true }
}

pub fn with_race(take show: Show, take changed: Race) -> Show { Show { ..show, race: changed } }

// Starts the race if need be, and runs it at four frames a second until the lid is open.
fn watch_to_workbench(edit show: Show, input: Input, after_frame: fn(Show)) {
  show.start()
  while show.phase() != :finished {
    show.advance(input, 0.25, screen)
    after_frame(show)
  }
}

pub fn run_to_workbench(edit show: Show, input: Input = Input {}) {
  watch_to_workbench(edit show, input, _ => {})
}

test "the race's clock stands still until it's started and the camera has come down" {
  var show = Show(Race(5, 3))
  show.advance(Input { dive: true }, 5.0, screen)
  show.start()
  show.advance(Input {}, 1.5, screen)
  expect show.race.seconds == 0.0 and show.race.stone == Race(5, 3).stone
  show.advance(Input {}, 1.1, screen)
  expect show.race.seconds.is_near(1.0, 0.05)
}

test "the grain flies toward the pointer, and rests when the pointer is on it" {
  show = flying()
  grain = show.camera.lens(screen).project(show.grain_point(:you))?.at else panic("it's in view")
  expect show.throttle_toward(grain + vec2(300.0, 0.0), screen) == vec2(1.0, 0.0)
  expect show.throttle_toward(grain + vec2(10.0, 10.0), screen) == vec2(0.0, 0.0)
}

test "a fast screen and a slow one fly the same course, and the camera keeps up" {
  var fast = flying(), slow = flying()
  input = Input { aim: :along(vec2(0.0, 1.0)) }
  for _ in 0..240 { fast.advance(input, 1.0 / 120.0, screen) }
  for _ in 0..8 { slow.advance(input, 0.25, screen) }
  expect fast.race.grain(:you).place.y < -0.4
  expect distance(fast.race.grain(:you).place, slow.race.grain(:you).place) < 0.01
  expect distance(slow.camera.place, slow.race.grain(:you).place) < 0.1
}

test "the stone on the workbench is the one that the race left, and turns as it's dragged" {
  var show = flying()
  while not show.race.is_over() { show.advance(Input { dive: true }, 0.25, screen) }
  pebble = copy show.race.stone
  expect show.phase() == :opening
  show.advance(Input { dive: true }, 2.1, screen)
  expect show.phase() == :finished

  front = copy show.camera.place
  show.advance(Input { drag: vec2(30.0, 0.0), dive: true }, 0.1, screen)
  show.advance(Input {}, 5.0, screen)
  lens = show.camera.lens(screen)
  moved = (lens.project(front)?.at else panic("it's in view")) - lens.center
  expect 30.0 < moved.x < 40.0 and moved.y.abs() < 0.01
  expect show.race.stone == pebble
}

test "once every eye is claimed the lid is open within 15 seconds, on a fully polished stone" {
  var show = Show(race.with_eyes_claimed(Race(5, 3), 9))
  show.start()
  expect show.phase() == :hurrying
  frame_rate = each(4, 60, 144)
  for _ in 0..15 * frame_rate { show.advance(Input {}, 1.0 / F64(frame_rate), screen) }
  expect show.phase() == :finished
  for spot in 0..show.race.stone.heights.size {
    expect show.race.stone.exposed_band(spot) is not none
  }
}

test "the clock keeps its pace until the ninth claim, and then the lid opens early" {
  var show = Show(Race(8, 5))
  show.start()
  while show.race.finders.has(none) and not show.race.is_over() {
    expect show.phase() == :racing
    expect show.race.seconds.is_near(max(show.seconds - 1.6, 0.0), 0.05)
    show.advance(Input {}, 0.25, screen)
  }

  (claimed_at, time_left) = (show.seconds, 180.0 - show.race.seconds)
  var phases: List<Phase> = [show.phase()]
  watch_to_workbench(edit show, Input {}, now => {
    if phases.last() != now.phase() { phases.push(now.phase()) }
  })

  expect phases == [Phase.hurrying, :opening, :finished] and time_left > 10.0
  expect (show.seconds - claimed_at).is_near(time_left / 14.0 + 2.0, 0.3)
}

test "each claim is reported once, with its finder, even in a frame of several steps" {
  var show = Show(Race(8, 5)), reported = List.filled(9, List<Racer>())
  watch_to_workbench(edit show, Input {}, now => {
    for event in now.events {
      if event is :claimed(eye, finder) { reported[eye].push(finder) }
    }
  })

  for eye, found_by in show.race.finders {
    expect found_by is some(finder) and reported[eye] == [finder]
  }
}
