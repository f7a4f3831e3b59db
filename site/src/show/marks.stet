// The things that are drawn over the stone with a pen, and where on the screen each one goes.
import vectors { vec2 }
import ../render/camera { Lens, Point, Projected }
import ../render/raster { Raster }
import ../rules/race { Flag }
import ../rules/racer { Racer }
import ../rules/sphere { Vec }
import ./area { Area }
import ./dust { Speck, Stuff }
import ./figures { ArrowMark, GrainMark }
import ./hints { Hints }
import ./names { NameMark }
import ./show { Show }
import ./uncovering

// These are in pixels.
pub const flag_height = 20.0
pub const longest_flag = 70.0

// A flag stands on `top`, and flies to the right if `side` is 1, or to the left if it's -1.
pub data FlagMark { finder: Racer, foot: Point, top: Point, side: F64 }

pub data SpeckMark { stuff: Stuff, at: Point, radius: F64 }

pub data Marks {
  seconds: F64,
  lid_openness: F64,
  grains: List<GrainMark>,
  arrow: ArrowMark?,
  names: List<NameMark>,
  flags: List<FlagMark>,
  specks: List<SpeckMark>,
}

// The picture may have more or fewer pixels than the screen that the lens is for.
type Viewer { lens: Lens, picture: read Raster, picture_scale: F64 }

pub fn marks_of(show: Show, hints: Hints, screen: Point, picture: Raster, covers: [Area]) -> Marks {
  claim if result.arrow is some(arrow) { uncovering.is_clear(arrow, covers) }

  viewer = Viewer {
    lens: show.camera.lens(screen),
    picture,
    picture_scale: F64(picture.width) / screen.x,
  }

  racers = if show.phase() is :racing { Racer.all.reversed() } else { [] }
  grains = racers.filter_map(racer => grain_mark(show, racer, viewer))
  arrow = arrow_mark(show, hints, grains, screen, covers)
  flags = show.race.flags().filter_map(flag => flag_mark(show, flag, viewer))
  Marks {
    seconds: show.seconds,
    lid_openness: show.lid_openness,
    grains,
    arrow,
    names: names.place(grains, screen, arrow: arrow),
    flags: if show.phase() == :finished {
      flags.map(flag => kept_in_view(flag, screen))
    } else {
      flags
    },
    specks: show.dust.specks.filter_map(speck => speck_mark(speck, viewer)),
  }
}

// Returns none if rock is in the way.
fn Viewer.see(self, point: Vec) -> Projected? {
  seen = try @lens.project(point)
  if 1.0 / seen.nearness > @picture.distance_at(seen.at * @picture_scale) + 0.12 { return none }
  seen
}

fn speck_mark(speck: Speck, viewer: Viewer) -> SpeckMark? {
  seen = try viewer.see(speck.point)
  radius = speck.size * speck.life * viewer.lens.focal_length * seen.nearness
  SpeckMark { stuff: speck.stuff, at: seen.at, radius }
}

fn flag_mark(show: Show, flag: Flag, viewer: Viewer) -> FlagMark? {
  foot = show.race.stone.point(show.race.stone.agate.eyes[flag.eye])

  // A pole that pointed straight at the camera would look like a dot, so it leans up the screen.
  lean = 0.14 * flag.place.dot(viewer.lens.forward).powi(6)
  top = try viewer.lens.project(foot + flag.place * 0.15 + viewer.lens.up * lean)
  foot_at = (try viewer.see(foot)).at

  // A flag flies on the side that its pole leans to, which keeps it clear of its eye.
  side = if top.at.x < foot_at.x - 2.0 { -1.0 } else { 1.0 }
  FlagMark { finder: flag.finder, foot: foot_at, top: top.at, side }
}

// On the workbench, a flag turns round or drops a little if its name would be cut off.
fn kept_in_view(flag: FlagMark, screen: Point) -> FlagMark {
  has_room = camera.panel_edge(screen) < flag.top.x + flag.side * longest_flag < screen.x
  FlagMark {
    ..flag,
    top: vec2(flag.top.x, max(flag.top.y, flag_height)),
    side: if has_room { flag.side } else { -flag.side },
  }
}

// The player's own grain shows even from behind a crag.
fn grain_mark(show: Show, racer: Racer, viewer: Viewer) -> GrainMark? {
  (grain, point) = (show.race.grain(racer), show.grain_point(racer))
  seen = try (if racer == :you { viewer.lens.project(point) } else { viewer.see(point) })
  ground = try viewer.lens.project(grain.place * show.race.stone.radius_under(grain.place))
  scale = viewer.lens.focal_length * seen.nearness
  GrainMark { racer, at: seen.at, shadow: ground.at, scale, motion: grain.motion, bite: grain.bite }
}

// It points along the first step of the way, since the eye itself may be behind the stone.
fn arrow_mark(
  show: Show,
  hints: Hints,
  grains: [GrainMark],
  screen: Point,
  covers: [Area],
) -> ArrowMark? {
  claim if result is some(arrow) { uncovering.is_clear(arrow, covers) }

  target = try hints.target(show.race)
  player = try grains.first_where(grain => grain.racer == :you)
  lens = show.camera.lens(screen)
  step = sphere.bearing(show.race.grain(:you).place, target) * 0.01
  way = try ((try lens.project(show.grain_point(:you) + step)).at - player.at).normalize()

  // A phone's ring is tiny, so the arrow doesn't shrink as far.
  half_length = 9.0 + 0.25 * player.ring_radius()
  at = player.at + way * (player.reach() + 3.0 + half_length)
  uncovering.uncovered(ArrowMark { at, way, half_length }, player.area(), covers, screen)
}
