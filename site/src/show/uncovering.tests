const screen = vec2(320.0, 568.0)
const ring = area.square(vec2(160.0, 340.0), 12.0)
const pointing_down = ArrowMark { at: vec2(160.0, 367.0), way: vec2(0.0, 1.0), half_length: 12.0 }

fn place_under(covers: [Area]) -> Point { uncovered(pointing_down, ring, covers, screen).at }

test "a covered arrow moves no farther than it has to, and not onto the ring or off the screen" {
  expect place_under([]) == pointing_down.at
  expect place_under([Area { left: 170.0, top: 300.0, right: 300.0, bottom: 400.0 }])
    == vec2(154.0, 367.0)
  expect place_under([Area { left: 0.0, top: 360.0, right: 320.0, bottom: 450.0 }])
    == vec2(132.0, 344.0)
  expect place_under([Area { left: 0.0, top: 100.0, right: 320.0, bottom: 560.0 }])
    == vec2(160.0, 84.0)
}

test "there's a clear place whatever covers the screen" (boxes: List<(u8, u8, u8, u8)>) {
  covers = boxes[..min(boxes.size, 10)].map(((x, y, width, height)) => {
    (left, top) = (F64(x), 2.0 * F64(y))
    Area { left, top, right: left + F64(width), bottom: top + F64(height) }
  })

  at = place_under(covers)
  for cover in covers {
    gaps = [cover.left - at.x, at.x - cover.right, cover.top - at.y, at.y - cover.bottom]
    expect gaps.any(gap => gap >= 15.0)
  }
}
