import ./scenery { Scenery }
import ./show { Show, run_to_workbench }

// On this screen the workbench draws the pebble as large as its picture does, around (139, 165).
const screen = vec2(86.0 / 0.31, 660.0)

test "the picture has the whole pebble, from the side that the workbench first shows" {
  var show = Show(Race(each(5, 8), 4)), painted = Scenery()
  run_to_workbench(edit show)
  painted.paint(show, screen, 1.0)

  picture = paint(show.race)
  var rock = 0, alike = 0
  for y in 0..size {
    for x in 0..size {
      pixel = picture.load_le32((y * size + x) * 4)
      if pixel == 0 { continue }
      expect 0 < x < size - 1 and 0 < y < size - 1
      on_bench = painted.picture.pixel(x + 39, y + 65)
      rock += 1
      if (Int(pixel & 0xff) - Int(on_bench & 0xff)).abs() < 30 { alike += 1 }
    }
  }

  expect rock > 15_000 and alike > rock * 9 / 10
}
