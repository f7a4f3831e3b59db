// Paints all of a show's rock.
import ../render/camera { Lens, Point }
import ../render/palette { Palette }
import ../render/raster { Raster }
import ../render/terrain { Lighting, Painter }
import ../rules/stone { Stone }
import ./moons { Mineral, Moon }
import ./show { Show }

pub type Scenery {
  pub readonly picture: Raster,
  painter: Painter,
  agate_colors: Palette,
  near_minerals: List<Mineral>,
  far_minerals: List<Mineral>,
}

// A far moon is dimmer, and has fewer triangles.
type Distance = near | far

pub fn Scenery.new() -> Scenery {
  Scenery {
    picture: Raster(),
    painter: Painter(),
    agate_colors: Palette.of_agate(),
    near_minerals: moons.minerals(4),
    far_minerals: moons.minerals(3),
  }
}

pub spec fn is_mineral(stone: Stone, scenery: Scenery) -> Bool {
  any mineral in scenery.near_minerals + scenery.far_minerals { identical(mineral.stone, stone) }
}

pub fn Scenery.paint(edit self, show: Show, screen: Point, sharpness: F64) {
  // In every phase it paints the race's own stone, and after that only moons.
  claim Painter.paint called
  claim before Painter.paint(_, _, stone) {
    if Painter.paint called {
      is_mineral(stone, old self)
    } else {
      identical(stone, show.race.stone)
    }
  }

  size = (screen * sharpness).map(F64.round)
  @picture.wipe(size.x.to_int_clamped(1, 8192), size.y.to_int_clamped(1, 8192))
  lens = show.camera.lens(screen).scaled(sharpness)
  race = show.race

  // In a hurry the knocks would only flicker, so they aren't shown.
  knocks = race.knocks.filter(_ => show.phase() == :racing)
  shadows = knocks.map(due => moons.shadow_of(due, race.seconds))
  lighting = Lighting { gloss: gloss_of(show), shadows }
  @painter.paint(edit @picture, race.stone, lens, @agate_colors, lighting)
  for due in knocks {
    @paint_moon(moons.knocking(due, race, show.camera, lens), :near, show, lens)
  }

  for moon in moons.wheeling(lens, show.seconds, show.lid_openness) {
    @paint_moon(moon, :far, show, lens)
  }

  @picture.soften_outlines()
}

fn Scenery.paint_moon(edit self, moon: Moon, distance: Distance, show: Show, lens: Lens) {
  if moon.radius < 0.005 or not lens.may_see(moon.center, 1.4 * moon.radius, @picture.size()) {
    return
  }

  kind = moon.number % @near_minerals.size
  mineral = if distance == :near { @near_minerals[kind] } else { @far_minerals[kind] }
  lighting = Lighting {
    gloss: gloss_of(show),
    brightness: if distance == :near { 1.0 } else { 0.7 },
  }

  own_lens = moon.own_lens(lens, show.seconds)
  @painter.paint(edit @picture, mineral.stone, own_lens, mineral.colors, lighting)
}

fn gloss_of(show: Show) -> F64 { show.race.progress().powi(2) }
