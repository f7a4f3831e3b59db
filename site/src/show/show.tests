import ../rules/sphere { distance }

const screen = vec2(1000.0, 600.0)

fn flying() -> Show {
  var show = Show(Race(5, 3))
  show.start()
  show.advance(Input { aim: :along(vec2(0.0, 0.0)) }, 2.0, screen)
  show
}

test "the race's clock stands still until it's started and the camera has come down" {
  var show = Show(Race(5, 3))
  show.advance(Input { dive: true }, 5.0, screen)
  show.start()
  show.advance(Input {}, 1.5, screen)
  expect show.race.seconds == 0.0 and show.race.stone == Race(5, 3).stone
  show.advance(Input {}, 1.1, screen)
  expect show.race.seconds.is_near(1.0, 0.05)
}

test "the grain flies toward the pointer, and rests when the pointer is on it" {
  show = flying()
  grain = show.camera.lens(screen).project(show.grain_point(:you))?.at else panic("it's in view")
  expect show.throttle_toward(grain + vec2(300.0, 0.0), screen) == vec2(1.0, 0.0)
  expect show.throttle_toward(grain + vec2(10.0, 10.0), screen) == vec2(0.0, 0.0)
}

test "a fast screen and a slow one fly the same course, and the camera keeps up" {
  var fast = flying(), slow = flying()
  input = Input { aim: :along(vec2(0.0, 1.0)) }
  for _ in 0..240 { fast.advance(input, 1.0 / 120.0, screen) }
  for _ in 0..8 { slow.advance(input, 0.25, screen) }
  expect fast.race.grain(:you).place.y < -0.4
  expect distance(fast.race.grain(:you).place, slow.race.grain(:you).place) < 0.01
  expect distance(slow.camera.place, slow.race.grain(:you).place) < 0.1
}
