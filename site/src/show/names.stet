// Where each rival's name goes on the screen during a race.
import ../render/camera { Point }
import ../rules/racer { Racer }
import ./area { Area }
import ./figures { ArrowMark, GrainMark }

// Each name gets this many pixels, with its dark edge.
pub const name_width = 56.0
const name_height = 20.0

// Nearness is measured from this far above a grain, so that level grains don't keep trading sides.
const upward_bias = 3.0

pub data NameMark { racer: Racer, area: Area }

pub fn place(grains: [GrainMark], screen: Point, arrow: ArrowMark? = none) -> List<NameMark> {
  // Each rival that's drawn has one name.
  claim result.map(name => name.racer)
    == grains.filter(grain => grain.racer != :you).map(grain => grain.racer)

  // No grain covers a name, and nor does another name.
  claim every name in result {
    every grain in grains { not name.area.overlaps(grain.area()) }
  }

  claim every later in 0..result.size {
    every earlier in 0..later { not result[later].area.overlaps(result[earlier].area) }
  }

  // Nor does a hint's arrow.
  claim if arrow is some(shown) {
    every name in result { not name.area.overlaps(shown.area()) }
  }

  var placed = List<NameMark>()
  for grain in grains {
    if grain.racer == :you { continue }
    var taken = grains.map(other => other.area()) + placed.map(name => name.area)
    if arrow is some(shown) { taken.push(shown.area()) }
    placed.push(NameMark { racer: grain.racer, area: clear_area(grain, taken, screen) })
  }

  placed
}

// A name takes the nearest clear place above or below its grain, unless that would push it off the
// screen.
fn clear_area(grain: GrainMark, taken: [Area], screen: Point) -> Area {
  claim every other in taken { not result.overlaps(other) }

  usual = above(grain.area(), grain.at.x)
  choices = taken.flat_map(other => [above(other, grain.at.x), below(other, grain.at.x)])
  clear = choices.filter(area => not taken.any(other => area.overlaps(other)))
  best = clear.min_by(area => {
    is_pushed_off = area.top < min(usual.top, 0.0) or area.bottom > max(usual.bottom, screen.y)
    (is_pushed_off, (area.center().y - (grain.at.y - upward_bias)).abs())
  })

  best else panic("there's always room above the highest")
}

fn above(other: Area, x: F64) -> Area {
  half = name_width / 2.0
  Area { left: x - half, top: other.top - name_height, right: x + half, bottom: other.top }
}

fn below(other: Area, x: F64) -> Area {
  Area { ..above(other, x), top: other.bottom, bottom: other.bottom + name_height }
}
