// Paints all of a show's rock.
import ../render/camera { Lens, Point }
import ../render/palette { Palette }
import ../render/raster { Raster }
import ../render/terrain { Lighting, Painter }
import ./moons { Mineral, Moon }
import ./show { Show }

pub type Scenery {
  pub readonly picture: Raster,
  painter: Painter,
  agate_colors: Palette,
  minerals: List<Mineral>,
}

pub fn Scenery.new() -> Scenery {
  Scenery {
    picture: Raster(),
    painter: Painter(),
    agate_colors: Palette.of_agate(),
    minerals: moons.minerals(),
  }
}

pub fn Scenery.paint(edit self, show: Show, screen: Point, sharpness: F64) {
  size = (screen * sharpness).map(F64.round)
  @picture.wipe(size.x.to_int_clamped(1, 8192), size.y.to_int_clamped(1, 8192))
  lens = show.camera.lens(screen).scaled(sharpness)
  race = show.race
  gloss = race.progress().powi(2)

  // In a hurry the knocks would only flicker, so they aren't shown.
  knocks = race.knocks.filter(_ => show.phase() == :racing)
  shadows = knocks.map(due => moons.shadow_of(due, race.seconds))
  @painter.paint(edit @picture, race.stone, lens, @agate_colors, Lighting { gloss, shadows })
  for moon in moons.wheeling(lens, show.seconds, show.lid_openness) {
    @paint_moon(moon, lens, show.seconds, Lighting { gloss, brightness: 0.7 })
  }

  for due in knocks {
    @paint_moon(moons.knocking(due, race, show.camera, lens), lens, show.seconds, Lighting {
      gloss,
    })
  }

  @picture.soften_outlines()
}

fn Scenery.paint_moon(edit self, moon: Moon, lens: Lens, seconds: F64, lighting: Lighting) {
  seen = lens.project(moon.center) else return
  margin = 2.0 * moon.radius * lens.focal_length * seen.nearness
  is_in_view = -margin < seen.at.x < F64(@picture.width) + margin
    and -margin < seen.at.y < F64(@picture.height) + margin
  if margin < 2.0 or not is_in_view { return }

  mineral = @minerals[moon.number % @minerals.size]
  @painter.paint(
    edit @picture,
    mineral.stone,
    moon.own_lens(lens, seconds),
    mineral.colors,
    lighting,
  )
}
