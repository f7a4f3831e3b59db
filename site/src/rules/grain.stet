// How a grain of grit flies. The player and the rivals all fly by these same rules.
import ./sphere { Vec, along_ground, bearing, limited, unit }

const skimming_speed = 0.27
const diving_speed = 0.16

const longest_dive = 4.0
const time_to_recover = 4.0
const time_dazed = 2.2

// `steer` points where to go, and its length is the throttle. With none, a grain holds its course,
// unless `dive` is held. Then it stops and drills, and waits there whenever it's out of bite.
pub data Controls { steer: Vec? = none, dive: Bool = false }

// A grain that dives until its bite is gone is blunt, and has to skim until half of it is back.
pub type Motion = skimming | diving | blunt | dazed(seconds_left: F64)

pub type Grain {
  pub readonly place: Vec,
  pub readonly heading: Vec,
  pub readonly velocity: Vec = sphere.zero,
  pub readonly motion: Motion = :skimming,

  // This runs from 1 to 0 during a dive.
  pub readonly bite: F64 = 1.0,
}

pub fn Grain.new(place: Vec, toward: Vec) -> Grain {
  Grain { place, heading: bearing(place, toward) }
}

pub fn Grain.is_diving(self) -> Bool { @motion is :diving }

pub fn Grain.fly(edit self, controls: Controls, seconds: F64) {
  @motion = @next_motion(controls.dive, seconds)
  change = if @is_diving() { -seconds / longest_dive } else { seconds / time_to_recover }
  @bite = (@bite + change).clamp(0.0, 1.0)

  grip = if @motion is :dazed(_) { 2.0 } else { 5.0 }
  @velocity = @velocity.mix(@wanted_velocity(controls), 1.0 - (-grip * seconds).exp())
  @place = unit(@place + @velocity * seconds)
  @velocity = along_ground(@velocity, @place)
  @heading = bearing(@place, if @velocity.length() > 0.02 { @velocity } else { @heading })
}

pub fn Grain.fling_away_from(edit self, center: Vec) {
  @velocity = bearing(@place, center) * -0.9
  @motion = :dazed(time_dazed)
  @bite = 0.0
}

fn Grain.next_motion(self, wants_to_dive: Bool, seconds: F64) -> Motion {
  match @motion {
    :dazed(left) if left > seconds => :dazed(left - seconds)
    :blunt if @bite < 0.5 => :blunt
    :diving if @bite <= 0.0 => :blunt
    else => if wants_to_dive { :diving } else { :skimming }
  }
}

fn Grain.wanted_velocity(self, controls: Controls) -> Vec {
  unsteered = if controls.dive { sphere.zero } else { @heading }
  throttle = limited(controls.steer else unsteered, 1.0)
  match @motion {
    :dazed(_) => sphere.zero
    :diving => throttle * diving_speed
    :skimming | :blunt => throttle * skimming_speed
  }
}
