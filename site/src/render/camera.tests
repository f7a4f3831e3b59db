const screen = vec2(1000.0, 600.0)

fn on_screen(camera: Camera, point: Vec) -> Point {
  camera.lens(screen).project(point)?.at else panic("it's in front of the lens")
}

test "a direction on the screen stays that direction, wherever the camera has been" {
  var camera = Camera { closeness: each(0.0, 1.0) }
  camera.move_toward(each(sphere.north, vec(0.6, 0.8, 0.0), vec(0.0, 0.0, -1.0)), 1.0)
  way = each(vec2(1.0, 0.0), vec2(0.0, -1.0))
  moved =
    on_screen(camera, camera.place + camera.on_ground(way) * 0.01) - on_screen(camera, camera.place)
  expect moved.normalize_or_zero().dot(way) > 0.999
}

test "in flight, the ground under the grain is a little below the middle of the screen" {
  camera = Camera { closeness: 1.0, ground_radius: 1.1 }
  expect (on_screen(camera, vec(0.0, 0.0, 1.1)) - vec2(500.0, 360.0)).length() < 0.001
  expect camera.lens(screen).project(vec(0.0, 0.0, 9.0)) is none
}
