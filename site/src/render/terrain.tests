import random
import vectors { vec2 }
import ../rules/agate { Agate }
import ../rules/sight
import ./camera { Camera }
import ./palette { Pixel }

const screen = vec2(800.0, 600.0)

// Looks at a spot from close by, and returns the red, green and blue that it's painted.
fn color_of(stone: Stone, spot: Int, lighting: Lighting) -> (Int, Int, Int) {
  var viewpoint = Camera { closeness: 1.0, ground_radius: stone.radius(spot) }
  viewpoint.move_toward(stone.agate.globe.places[spot], 1.0)
  var picture = Raster(), painter = Painter()
  picture.wipe(800, 600)
  painter.paint(edit picture, stone, viewpoint.lens(screen), Palette.of_agate(), lighting)
  pixel = Int(picture.pixel(400, 360))
  (pixel & 0xff, (pixel >> 8) & 0xff, (pixel >> 16) & 0xff)
}

test "the ground over an eye is gray, then gold as it's dug, and black once the eye is open" {
  var stone = Stone(Agate(3, 5))
  (spot, place, matte) = (stone.agate.eyes[0], stone.agate.eye_place(0), Lighting { gloss: 0.0 })
  expect color_of(stone, spot, matte) is (red, _, blue) and red > 60 and (red - blue).abs() < 25
  stone.shear(place, 0.3, 0.075)
  expect color_of(stone, spot, matte) is (red, green, blue) and red > green > blue + 50
  stone.shear(place, 0.3, 0.0)
  expect color_of(stone, spot, matte) is (red, green, blue) and red + green + blue < 100
}

test "a shadow darkens the ground under it and nowhere else" {
  stone = Stone(Agate(3, 4))
  place = stone.agate.globe.places[0]
  (over, beside) = (place, unit(place + sphere.bearing(place, sphere.north) * 0.4))
  reds = [over, beside].map(center => {
    color_of(stone, 0, Lighting {
      gloss: 0.0,
      shadows: [Shadow { place: center, reach: 0.2, darkness: 0.5 }],
    }).0
  })

  expect reds[1] == color_of(stone, 0, Lighting { gloss: 0.0 }).0
  expect reds[0] < reds[1] * 6 / 10
}

// Looks straight down on a spot, so closely that no edge of a sheet is mixed into its pixel. It
// also checks that the spot is painted just as high as the rock that's left there.
fn pixel_under_microscope(stone: Stone, place: Vec, colors: Palette) -> Pixel {
  up = sphere.bearing(place, sphere.north)
  lens = Lens {
    position: place * 2.0,
    right: up.cross(place),
    up,
    forward: place * -1.0,
    center: vec2(0.3, 0.4),
    focal_length: 1e7,
  }

  var picture = Raster(), painter = Painter()
  picture.wipe(1, 1)
  painter.paint(edit picture, stone, lens, colors, Lighting { gloss: 0.0 })
  spot = stone.agate.globe.nearest_spot(place)
  surface = stone.agate.heart_radius(spot) + stone.heights[spot]
  expect picture.distance_at(vec2(0.0, 0.0)).is_near(2.0 - surface, 1e-5)
  picture.pixel(0, 0)
}

fn is_shade_of(pixel: Pixel, sheet: Int, colors: Palette) -> Bool {
  any step in 0..300 { colors.pixel(sheet, F64(step) / 200.0) == pixel }
}

test "at every spot in its range, a rival sees the band that's painted, or nothing on the rind" {
  var stone = Stone(Agate(3, 5))
  (eye, colors) = (stone.agate.eye_place(0), Palette.of_agate())
  stone.shear(eye, 0.3, each(0.0, 0.075))  // Neither floor is exactly on a ring's edge.
  stone.scour(unit(eye + sphere.bearing(eye, sphere.north) * 0.35), 5.0)
  patches = sight.exposed_patches(stone, eye)
  in_range = stone.agate.globe.places.filter(place => distance(place, eye) <= 0.45)
  expect 50 < patches.size < in_range.size - 50
  for place in in_range {
    seen = patches.first_where(patch => patch.place == place)
    sheet = if seen is some(patch) { patch.band + 1 } else { palette.rind_sheet }
    expect is_shade_of(pixel_under_microscope(stone, place, colors), sheet, colors)
  }
}

// Paints every triangle, with nothing skipped or remembered.
fn plainly_painted(stone: Stone, lens: Lens, lighting: Lighting) -> Raster {
  var picture = Raster()
  picture.wipe(400, 300)
  (lamps, colors) = (lamps_for(lens), Palette.of_agate())
  for triangle in stone.agate.globe.regions.flat_map(region => region.triangles) {
    a = corner_at(stone, triangle.a, lens, lamps, lighting) else continue
    b = corner_at(stone, triangle.b, lens, lamps, lighting) else continue
    c = corner_at(stone, triangle.c, lens, lamps, lighting) else continue
    picture.paint(a, b, c, colors, lamps.sun, sheet_shadow * lens.focal_length)
  }

  picture
}

// Each of these stones has a peak that shows from far past the horizon, in one of these views.
test "skipping what's out of view loses no pixel of the stone" {
  seed = each(6, 7)
  var stone = Stone(Agate(seed, 5)), rng = random.new(seed), painter = Painter(), picture = Raster()
  for _ in 0..each(0, 30) { stone.polish(0.1, 0.3) }
  (closeness, matte) = (each(0.0, 0.5, 1.0), Lighting { gloss: 0.0 })
  for _ in 0..10 {
    place = sphere.random_place(edit rng)
    var viewpoint = Camera { closeness, ground_radius: stone.radius_under(place) }
    viewpoint.move_toward(place, 1.0)
    lens = viewpoint.lens(screen).scaled(0.5)
    picture.wipe(400, 300)
    painter.paint(edit picture, stone, lens, Palette.of_agate(), matte)
    expect picture.bytes == plainly_painted(stone, lens, matte).bytes
  }
}
