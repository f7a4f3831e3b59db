import vectors { vec2 }
import ../rules/race { Race }
import ../rules/sphere { distance }
import ../render/raster { Raster }
import ./show { Input, Show, run_to_workbench }
import ./hints { Hints }
import ./marks

const screen = vec2(1000.0, 600.0)

// Every racer has an eye, the player's earliest is the third claim, and nobody finds eye 4.
pub fn eight_claims() -> List<Claim> {
  [
    Claim { eye: 6, finder: :flint, seconds_left: 167 },
    Claim { eye: 2, finder: :emery, seconds_left: 151 },
    Claim { eye: 8, finder: :you, seconds_left: 130 },
    Claim { eye: 0, finder: :garnet, seconds_left: 119 },
    Claim { eye: 7, finder: :you, seconds_left: 90 },
    Claim { eye: 1, finder: :flint, seconds_left: 61 },
    Claim { eye: 5, finder: :emery, seconds_left: 60 },
    Claim { eye: 3, finder: :you, seconds_left: 5 },
  ]
}

fn on_workbench(made: [Claim]) -> Show {
  var show = Show(race.with_clock_at(race.with_claims(Race(5, 3), made), 179.0))
  run_to_workbench(edit show)
  show
}

fn next_eye(edit show: Show) { show.advance(Input { next_eyes: 1 }, 1.5, screen) }

// The eye whose pupil is right in the middle of the pebble, on the side that's in view.
fn eye_in_front(show: Show) -> Int? {
  (pebble, lens) = (show.race.stone, show.camera.lens(screen))
  pebble.agate.eyes.find_where(spot => {
    point = pebble.point(spot)
    point.dot(lens.forward) < 0.0
      and lens.project(point) is some(seen)
      and (seen.at - lens.center).length() < 0.01
  })
}

test "the tour goes from my earliest eye, by the unclaimed one and the first, back to mine" {
  var show = on_workbench(eight_claims())
  pebble = copy show.race.stone
  for eye in [8, 0, 7, 1, 5, 3, 4, 6, 2, 8, 0] {
    expect eye_in_front(show) == eye
    expect show.eye_shown()
      == (claim_on(eye, eight_claims()).map(made => Stop.claimed(made)) else Stop.unclaimed(4))

    middle = show.camera.lens(screen).center
    flags = marks.marks_of(show, Hints(), screen, Raster(), []).flags
    expect flags.count(flag => (flag.foot - middle).length() < 0.01) == if eye == 4 { 0 } else { 1 }
    next_eye(edit show)
  }

  expect show.race.stone == pebble
}

test "with no eye of mine, the pebble first shows the first of the tour, and rests there" {
  (made, first) = each((eight_claims().filter(one => one.finder != :you), 6), (List<Claim>(), 0))
  var show = on_workbench(made)
  expect eye_in_front(show) == first
  show.advance(Input {}, 30.0, screen)
  expect eye_in_front(show) == first and show.eye_shown()?.eye() == first
}

test "a turn is smooth, even if the next is asked for halfway through it" {
  var show = on_workbench(eight_claims())
  frames_between = each(30, 100)
  for frame in 0..10 * frames_between {
    before = copy show.camera
    presses = if frame % frames_between == 0 { 1 } else { 0 }
    show.advance(Input { next_eyes: presses }, 1.0 / 60.0, screen)
    expect distance(show.camera.place, before.place) < 0.07
    expect distance(show.camera.ahead, before.ahead) < 0.1
  }
}

test "a hand takes over at once, and the tour goes on from the eye that was last shown" {
  var show = on_workbench(eight_claims()), untouched = on_workbench(eight_claims())
  show.advance(Input { next_eyes: 1 }, each(0.3, 2.0), screen)
  show.advance(
    each(Input { drag: vec2(40.0, 90.0) }, Input { aim: :along(vec2(1.0, 0.0)) }),
    0.1,
    screen,
  )
  left = copy show.camera
  show.advance(Input {}, 5.0, screen)
  expect show.eye_shown() is none and show.camera == left

  // An eye is always shown the same way up, however the pebble came to it.
  next_eye(edit show)
  untouched.advance(Input { next_eyes: 2 }, 1.5, screen)
  expect eye_in_front(show) == 7 and show.camera == untouched.camera
}
