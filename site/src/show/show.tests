import ../rules/sphere { distance }

const screen = vec2(1000.0, 600.0)

fn flying() -> Show {
  var show = Show(Race(5, 3))
  show.start()
  show.advance(Input { aim: :along(vec2(0.0, 0.0)) }, 2.0, screen)
  show
}

test "the race's clock stands still until it's started and the camera has come down" {
  var show = Show(Race(5, 3))
  show.advance(Input { dive: true }, 5.0, screen)
  show.start()
  show.advance(Input {}, 1.5, screen)
  expect show.race.seconds == 0.0 and show.race.stone == Race(5, 3).stone
  show.advance(Input {}, 1.1, screen)
  expect show.race.seconds.is_near(1.0, 0.05)
}

test "the grain flies toward the pointer, and rests when the pointer is on it" {
  show = flying()
  grain = show.camera.lens(screen).project(show.grain_point(:you))?.at else panic("it's in view")
  expect show.throttle_toward(grain + vec2(300.0, 0.0), screen) == vec2(1.0, 0.0)
  expect show.throttle_toward(grain + vec2(10.0, 10.0), screen) == vec2(0.0, 0.0)
}

test "a fast screen and a slow one fly the same course, and the camera keeps up" {
  var fast = flying(), slow = flying()
  input = Input { aim: :along(vec2(0.0, 1.0)) }
  for _ in 0..240 { fast.advance(input, 1.0 / 120.0, screen) }
  for _ in 0..8 { slow.advance(input, 0.25, screen) }
  expect fast.race.grain(:you).place.y < -0.4
  expect distance(fast.race.grain(:you).place, slow.race.grain(:you).place) < 0.01
  expect distance(slow.camera.place, slow.race.grain(:you).place) < 0.1
}

test "the stone on the workbench is the one that the race left, and turns as it's dragged" {
  var show = flying()
  while not show.race.is_over() { show.advance(Input { dive: true }, 0.25, screen) }
  pebble = copy show.race.stone
  expect show.phase() == :opening
  show.advance(Input { dive: true }, 2.1, screen)
  expect show.phase() == :finished

  front = copy show.camera.place
  show.advance(Input { drag: vec2(30.0, 0.0), dive: true }, 0.1, screen)
  show.advance(Input {}, 5.0, screen)
  lens = show.camera.lens(screen)
  moved = (lens.project(front)?.at else panic("it's in view")) - lens.center
  expect 30.0 < moved.x < 40.0 and moved.y.abs() < 0.01
  expect show.race.stone == pebble
}
