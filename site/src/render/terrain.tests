import vectors { vec2 }
import ../rules/agate { Agate }
import ./camera { Camera }

const screen = vec2(800.0, 600.0)

// Looks at a spot from close by, and returns the red, green and blue that it's painted.
fn color_of(stone: Stone, spot: Int, lighting: Lighting) -> (Int, Int, Int) {
  var viewpoint = Camera { closeness: 1.0, ground_radius: stone.radius(spot) }
  viewpoint.move_toward(stone.agate.globe.places[spot], 1.0)
  var picture = Raster(), painter = Painter()
  picture.wipe(800, 600)
  painter.paint(edit picture, stone, viewpoint.lens(screen), Palette.of_agate(), lighting)
  pixel = Int(picture.pixel(400, 360))
  (pixel & 0xff, (pixel >> 8) & 0xff, (pixel >> 16) & 0xff)
}

test "the ground over an eye is gray, then gold as it's dug, and black once the eye is open" {
  var stone = Stone(Agate(3, 5))
  (spot, place, matte) = (stone.agate.eyes[0], stone.agate.eye_place(0), Lighting { gloss: 0.0 })
  expect color_of(stone, spot, matte) is (red, _, blue) and red > 60 and (red - blue).abs() < 25
  stone.shear(place, 0.3, 0.075)
  expect color_of(stone, spot, matte) is (red, green, blue) and red > green > blue + 50
  stone.shear(place, 0.3, 0.0)
  expect color_of(stone, spot, matte) is (red, green, blue) and red + green + blue < 100
}

test "a shadow darkens the ground under it and nowhere else" {
  stone = Stone(Agate(3, 4))
  place = stone.agate.globe.places[0]
  (over, beside) = (place, unit(place + sphere.bearing(place, sphere.north) * 0.4))
  reds = [over, beside].map(center => {
    color_of(stone, 0, Lighting {
      gloss: 0.0,
      shadows: [Shadow { place: center, reach: 0.2, darkness: 0.5 }],
    }).0
  })

  expect reds[1] == color_of(stone, 0, Lighting { gloss: 0.0 }).0
  expect reds[0] < reds[1] * 6 / 10
}
