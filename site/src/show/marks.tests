import vectors { vec2 }
import ../rules/race { Race }
import ./scenery { Scenery }
import ./show { Input, run_to_workbench }

const screen = vec2(800.0, 600.0)

test "at the start the player is in the middle, with Emery to the left and Garnet to the right" {
  var show = Show(Race(5, 4)), painted = Scenery()
  show.start()
  show.advance(Input { aim: :along(vec2(0.0, 0.0)) }, 2.0, screen)
  painted.paint(show, screen, 0.5)
  grains =
    marks_of(show, Hints(), screen, painted.picture, []).grains.sorted_by(grain => grain.at.x)
  expect grains.map(grain => grain.racer)[..3] == [Racer.emery, Racer.you, Racer.garnet]
  expect grains[1].at.x.is_near(400.0, 1.0) and grains[1].at.y < grains[1].shadow.y
}

// Returns how many flags face the camera.
fn check_flags(show: Show) -> Int {
  var painted = Scenery()
  painted.paint(show, screen, 2.0)
  shown = marks_of(show, Hints(), screen, painted.picture, []).flags
  var in_front = 0
  for eye, finder in show.race.finders {
    point = show.race.stone.point(show.race.stone.agate.eyes[eye])
    at = show.camera.lens(screen).project(point)?.at else panic("the whole stone is in view")
    flag = shown.first_where(mark => mark.foot == at)
    if point.dot(show.camera.place) < -0.1 { expect flag is none }
    if point.dot(show.camera.place) < 0.45 or finder is none { continue }

    in_front += 1
    expect flag?.finder == finder
    pixel = painted.picture.pixel((at.x * 2.0).to_int_clamped(), (at.y * 2.0).to_int_clamped())
    expect (pixel & 0xff) < 110
  }

  in_front
}

test "on the workbench each flag stands on a pupil, names its finder, and hides behind the stone" {
  set_time_limit(3m)
  var show = Show(Race(5, 5))
  run_to_workbench(edit show)
  var checked = 0
  for _ in 0..4 {
    checked += check_flags(show)
    show.advance(Input { drag: vec2(290.0, 0.0) }, 0.1, screen)
  }

  expect checked >= 5
}

test "every racer's flags have their name, the player's included" {
  show = Show(race.with_eyes_claimed(Race(5, 3), 5))

  // Nothing is painted, so no rock is in the way.
  expect marks_of(show, Hints(), screen, Raster(), []).flags.map(flag => flag.finder)
    == [Racer.you, :emery, :garnet, :flint, :you]
}
