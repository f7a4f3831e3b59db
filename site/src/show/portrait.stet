// A pebble's picture for the shelf, which shows the side that it first rests on.
import vectors { vec2 }
import ../render/camera { Camera }
import ../render/palette { Palette }
import ../render/raster { Raster }
import ../render/terrain { Lighting, Painter }
import ../rules/race { Race }
import ./tour { Tour }

// The picture is a square of this many pixels each way.
pub const size = 200

pub fn paint(race: Race) -> List<u8> {
  viewpoint = Tour(race.claims, Camera {}).goal(race.stone.agate)
  lens = viewpoint.framing(vec2(0.5, 0.5) * F64(size), 0.43 * F64(size))
  var picture = Raster(), painter = Painter()
  picture.wipe(size, size)
  painter.paint(edit picture, race.stone, lens, Palette.of_agate(), Lighting { gloss: 1.0 })
  picture.soften_outlines()
  picture.bytes
}
