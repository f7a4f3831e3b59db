// Where each rival's name goes on the screen during a race.
import vectors { vec2 }
import ../render/camera { Point }
import ../rules/racer { Racer }
import ./marks { GrainMark }

// Each name gets this many pixels, with its dark edge.
pub const name_width = 56.0
const name_height = 20.0

pub data Area { left: F64, top: F64, right: F64, bottom: F64 }
pub data NameMark { racer: Racer, area: Area }

pub fn Area.center(self) -> Point { vec2(@left + @right, @top + @bottom) / 2.0 }

fn Area.overlaps(self, other: Area) -> Bool {
  @left < other.right and other.left < @right and @top < other.bottom and other.top < @bottom
}

fn area_of(grain: GrainMark) -> Area {
  (at, reach) = (grain.at, grain.reach())
  Area { left: at.x - reach, top: at.y - reach, right: at.x + reach, bottom: at.y + reach }
}

pub fn place(grains: [GrainMark]) -> List<NameMark> {
  // Each rival that's drawn has one name.
  claim result.map(name => name.racer)
    == grains.filter(grain => grain.racer != :you).map(grain => grain.racer)

  // No grain covers a name, and nor does another name.
  claim every name in result {
    every grain in grains { not name.area.overlaps(area_of(grain)) }
  }

  claim every later in 0..result.size {
    every earlier in 0..later { not result[later].area.overlaps(result[earlier].area) }
  }

  rivals = grains.filter(grain => grain.racer != :you)
  rivals.map(grain => NameMark { racer: grain.racer, area: just_above(grain) })
}

fn just_above(grain: GrainMark) -> Area {
  (left, bottom) = (grain.at.x - name_width / 2.0, area_of(grain).top)
  Area { left, top: bottom - name_height, right: left + name_width, bottom }
}
