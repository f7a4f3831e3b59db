import vectors { vec2 }
import ../rules/race { Race }
import ./show { Input, run_to_workbench }

const screen = vec2(400.0, 300.0)
const hover = Input { aim: :along(vec2(0.0, 0.0)) }

fn red_under_player(show: Show) -> u32 {
  var painted = Scenery()
  painted.paint(show, screen, 1.0)
  painted.picture.pixel(200, 180) & 0xff
}

test "the ground darkens before a knock lands on the player" {
  var show = Show(Race(5, 4))
  show.start()
  show.advance(hover, 10.0, screen)
  in_the_open = red_under_player(show)
  show.advance(hover, 2.7, screen)
  expect show.race.knocks.any(due => not due.has_landed and due.covers(show.race.grain(:you).place))
  expect red_under_player(show) < in_the_open * 6 / 10
}

test "the stone starts out matte, and ends with its full gloss" {
  var show = Show(Race(5, 3))
  show.start()
  expect gloss_of(show) == 0.0
  run_to_workbench(edit show, input: hover)
  expect gloss_of(show) == 1.0
}

// The Scenery has painted the earlier phases, as the page's has, so anything stale would show too.
// A whole race leaves so coarse a stone almost flat, so one is also cut short, and keeps its hills.
test "the workbench shows the pebble that the race left, pixel for pixel, from every side" {
  var show = Show(race.with_clock_at(Race(5, 4), each(0.0, 179.0))), painted = Scenery()
  show.start()
  while not show.race.is_over() {
    painted.paint(show, screen, 1.0)
    show.advance(Input { dive: true }, 30.0, screen)
  }

  pebble = copy show.race.stone
  for _ in 0..4 {
    show.advance(Input { drag: vec2(145.0, 0.0) }, 2.1, screen)
    expect show.phase() == :finished
    painted.paint(show, screen, 1.0)

    var alone = Raster(), painter = Painter()
    alone.wipe(400, 300)
    lens = show.camera.lens(screen)
    painter.paint(edit alone, pebble, lens, Palette.of_agate(), Lighting { gloss: 1.0 })
    alone.soften_outlines()
    expect alone.pixel(264, 156) != 0 and painted.picture.bytes == alone.bytes
  }
}
