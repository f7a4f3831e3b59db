// The page's one handle on the race and its picture. All that's behind it runs as Wasm.
import vectors { vec2 }
import ./render/camera { Camera }
import ./render/palette { Palette }
import ./render/raster { Raster }
import ./render/terrain { Lighting, Painter }
import ./rules/race { Race }

// The stone has 40,962 spots at this detail.
const detail = 6

pub unique type Tumbler {
  race: Race,
  camera: Camera,
  painter: Painter,
  picture: Raster,
  colors: Palette,
}

export fn Tumbler.new(seed: Int) -> Tumbler {
  Tumbler {
    race: Race(seed, detail),
    camera: Camera {},
    painter: Painter(),
    picture: Raster(),
    colors: Palette.of_agate(),
  }
}

export fn Tumbler.advance(edit self, seconds: F64) {
  @camera.move_toward(@camera.on_ground(vec2(1.0, 0.0)), 0.1 * seconds)
}

export fn Tumbler.paint(edit self, width: Int, height: Int) -> List<u8> {
  lens = @camera.lens(vec2(F64(width), F64(height)))
  @picture.wipe(width, height)
  @painter.paint(edit @picture, @race.stone, lens, @colors, Lighting { gloss: @race.progress() })
  @picture.soften_outlines()
  @picture.bytes
}
