// Paints a stone as it stands now. The same code paints it in flight and on the workbench.
import ../rules/sphere { Vec, distance, ease, unit }
import ../rules/stone { Stone }
import ./camera { Lens }
import ./palette { Palette }
import ./paper { Sample }
import ./raster { Corner, Raster }

// Each sheet of paper casts a shadow this long, in stone radii.
const sheet_shadow = 0.012

// The horizon is that of a ball this big, which is about as low as the rough ground gets.
const horizon_radius = 0.9

pub data Shadow { place: Vec, reach: F64, darkness: F64 }

// `gloss` goes from 0 for rough rock to 1 for a full polish.
pub data Lighting { gloss: F64, brightness: F64 = 1.0, shadows: List<Shadow> = [] }

// Six triangles share each spot, so its corner is worked out once and kept for the others.
pub type Painter { corners: List<Corner?> = [], is_known: List<Bool> = [] }

pub fn Painter.new() -> Painter { Painter {} }

// The lamps move with the camera, so the side that's in view is never in the dark.
type Lamps { sun: Vec, glint: Vec, second_glint: Vec }

pub fn Painter.paint(
  edit self,
  edit picture: Raster,
  stone: Stone,
  lens: Lens,
  colors: Palette,
  lighting: Lighting,
) {
  claim before corner_at(painted) { identical(painted, stone) }

  @corners.grow_by(max(stone.heights.size - @corners.size, 0), none)
  @is_known.clear()
  @is_known.grow_by(stone.heights.size, false)
  lamps = lamps_for(lens)
  for region in regions_in_view(stone, lens, picture) {
    for triangle in stone.agate.globe.regions[region].triangles {
      for spot in [triangle.a, triangle.b, triangle.c] {
        if @is_known[spot] { continue }
        @is_known[spot] = true
        @corners[spot] = corner_at(stone, spot, lens, lamps, lighting)
      }

      a = @corners[triangle.a] else continue
      b = @corners[triangle.b] else continue
      c = @corners[triangle.c] else continue
      picture.paint(a, b, c, colors, lamps.sun, sheet_shadow * lens.focal_length)
    }
  }
}

// The nearest come first, so that no time goes on coloring pixels that they'll hide.
fn regions_in_view(stone: Stone, lens: Lens, picture: Raster) -> List<Int> {
  regions = stone.agate.globe.regions
  overhead = unit(lens.position)

  // Hills can show from some way past the horizon, and the tallest peaks from further still.
  farthest = (min(horizon_radius / lens.position.length(), 1.0).acos() + 0.55).cos()
  var found = List<Int>()
  for at, region in regions {
    middle = region.center * stone.radius(region.triangles[0].a)
    if not lens.may_see(middle, region.reach + 0.25, picture.size()) { continue }
    is_near = region.center.dot(overhead) >= farthest
    if is_near or region.spots.any(spot => is_over_horizon(stone.point(spot), lens.position)) {
      found.push(at)
    }
  }

  found.sorted_by(at => -regions[at].center.dot(overhead))
}

// For a point inside the ball the root is NaN, so this is false.
fn is_over_horizon(point: Vec, viewer: Vec) -> Bool {
  square = horizon_radius * horizon_radius
  point.dot(viewer)
    > square - ((point.length_squared() - square) * (viewer.length_squared() - square)).sqrt()
}

fn lamps_for(lens: Lens) -> Lamps {
  Lamps {
    sun: unit(lens.up * 0.55 - lens.right * 0.6 - lens.forward * 0.58),
    glint: unit(lens.up * 0.75 - lens.right * 0.55 - lens.forward * 0.45),
    second_glint: unit(lens.right * 0.9 - lens.up * 0.35 + lens.forward * 0.1),
  }
}

fn corner_at(stone: Stone, spot: Int, lens: Lens, lamps: Lamps, lighting: Lighting) -> Corner? {
  // A spot is painted where the stone's surface is, with the band that a rival would see there.
  claim if result is some(corner) {
    identical(corner.point, stone.point(spot))
      and lens.project(corner.point) is some(seen)
      and identical(corner.at, seen.at)
      and paper.band_shown(corner.sample) == stone.exposed_band(spot)
  }

  point = stone.point(spot)
  seen = try lens.project(point)
  normal = normal_at(stone, spot)
  sample = Sample {
    nearness: seen.nearness,
    level: stone.level(spot),
    depth_under_rind: stone.depth_under_rind(spot),
    light: paper.sunlight(normal, lamps.sun),
    shade: lighting.brightness * shade_at(stone.agate.globe.places[spot], lighting.shadows),
    shine: lighting.gloss * reflection(normal, unit(lens.position - point), lamps),
  }

  Corner { point, height: stone.heights[spot], at: seen.at, sample }
}

// The ground leans away from whichever neighbors are higher.
fn normal_at(stone: Stone, spot: Int) -> Vec {
  globe = stone.agate.globe
  radius = stone.radius(spot)
  var uphill = sphere.zero, spread = 0.0
  for other in globe.neighbors[spot] {
    offset = globe.places[other] - globe.places[spot]
    uphill += offset * (stone.radius(other) - radius)
    spread += offset.length_squared()
  }

  unit(globe.places[spot] - uphill * (2.0 / (spread * radius)))
}

fn shade_at(place: Vec, shadows: [Shadow]) -> F64 {
  var light = 1.0
  for shadow in shadows {
    light *= 1.0
      - shadow.darkness * ease(
        shadow.reach + 0.025,
        shadow.reach - 0.025,
        distance(place, shadow.place),
      )
  }

  light
}

// A polished surface mirrors two lamps, and has a sheen where it's seen edge on.
fn reflection(normal: Vec, to_viewer: Vec, lamps: Lamps) -> F64 {
  facing = normal.dot(to_viewer)
  mirrored = normal * (2.0 * facing) - to_viewer
  glint = mirrored.dot(lamps.glint)
  0.66 * ease(0.962, 0.98, glint)
    + 0.2 * ease(0.75, 1.0, glint)
    + 0.2 * ease(0.9, 0.94, mirrored.dot(lamps.second_glint))
    + 0.2 * ease(0.45, 0.0, facing)
}
