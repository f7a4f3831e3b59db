// Paints all of a show's rock.
import ../render/camera { Point }
import ../render/palette { Palette }
import ../render/raster { Raster }
import ../render/terrain { Lighting, Painter }
import ./show { Show }

pub type Scenery { pub readonly picture: Raster, painter: Painter, agate_colors: Palette }

pub fn Scenery.new() -> Scenery {
  Scenery { picture: Raster(), painter: Painter(), agate_colors: Palette.of_agate() }
}

pub fn Scenery.paint(edit self, show: Show, screen: Point, sharpness: F64) {
  size = (screen * sharpness).map(F64.round)
  @picture.wipe(size.x.to_int_clamped(1, 8192), size.y.to_int_clamped(1, 8192))
  lens = show.camera.lens(screen).scaled(sharpness)
  lighting = Lighting { gloss: show.race.progress().powi(2) }
  @painter.paint(edit @picture, show.race.stone, lens, @agate_colors, lighting)
  @picture.soften_outlines()
}
