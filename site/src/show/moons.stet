// The other stones in the barrel. Some wheel through the sky, and some swing in to knock ours.
import math { tau }
import random
import extra/space { Quat }
import ../render/camera { Camera, Lens }
import ../render/palette { Palette }
import ../render/terrain { Shadow }
import ../rules/agate { Agate }
import ../rules/knock { Knock, warning_seconds }
import ../rules/race { Race }
import ../rules/sphere { Vec, bearing, distance, ease, unit, vec }
import ../rules/stone { Stone }

// These are red jasper, amethyst, moss agate and sodalite.
const mineral_colors = [
  [0xa8564a, 0xb8503c, 0xb8503c, 0xd98a6a, 0x8c3a32, 0x8c3a32],
  [0x8d7aa8, 0x7e62ad, 0x7e62ad, 0xcdbbe6, 0xa088cc, 0xa088cc],
  [0x7d9684, 0x4f8a6c, 0x4f8a6c, 0xc2d8bc, 0x76a884, 0x76a884],
  [0x7384a8, 0x46609e, 0x46609e, 0xc4cfe6, 0x6580bc, 0x6580bc],
]

const wheeling_count = 9

pub data Mineral { stone: Stone, colors: Palette }

// A moon's number chooses its mineral and the way that it spins.
pub data Moon { number: Int, center: Vec, radius: F64 }

pub fn minerals(detail: Int) -> List<Mineral> {
  List.filled_by(mineral_colors.size, seed => {
    var rng = random.new(seed), stone = Stone(Agate(-1 - seed, detail))
    for _ in 0..26 { stone.shear(sphere.random_place(edit rng), 0.6, 0.05) }
    Mineral { stone, colors: Palette.of(mineral_colors[seed]) }
  })
}

// These go round with the barrel, well behind our stone, so they never hide it. They dwindle away
// as the lid opens.
pub fn wheeling(lens: Lens, seconds: F64, lid_openness: F64) -> List<Moon> {
  List.filled_by(wheeling_count, number => {
    lane = F64(number % 3)
    angle = tau * F64(number) / F64(wheeling_count)
      - 0.1 * seconds
      + 0.16 * (0.4 * seconds + 2.0 * lane).sin()
    depth = lens.position.length() + 1.6 + 1.2 * lane
    outward = lens.right * (1.25 * angle.cos()) + lens.up * angle.sin()
    spread = (1.0 + 0.12 * lane) / lens.position.length()
    center = lens.position + (lens.forward + outward * spread) * depth
    Moon { number, center, radius: (0.42 - 0.03 * lane) * ease(0.7, 0.0, lid_openness) }
  })
}

// A stone swings in from one side and bounces off to the other, always away from the camera.
pub fn knocking(due: Knock, race: Race, viewpoint: Camera, lens: Lens) -> Moon {
  since = race.seconds - due.lands_at
  away = bearing(due.place, viewpoint.place - viewpoint.ahead * 0.8) * -1.0
  over = unit(due.place + away * (0.6 * since.abs()) + away.cross(due.place) * (0.55 * since))
  ground = race.stone.agate.heart_radius(race.stone.agate.globe.nearest_spot(due.place))
  center = over * (ground + 0.32 + 0.3 * since.abs().pow(0.7))

  // It dwindles at each end of its path, and also if it would hit the lens.
  size = ease(warning_seconds, 1.8, since.abs()) * ease(0.25, 0.6, distance(center, lens.position))
  Moon { number: due.number, center, radius: knock.reach * size }
}

// A shadow spreads to the knock's full reach with a second to spare, and lifts after it lands.
pub fn shadow_of(due: Knock, seconds: F64) -> Shadow {
  since = seconds - due.lands_at
  spread = ease(-warning_seconds - 0.6, -1.0, since)
  darkness = 0.66 * ease(-warning_seconds, -2.2, since) * ease(0.5, 0.0, since)
  Shadow { place: due.place, reach: knock.reach * spread, darkness }
}

// Gives the view as the moon would have it, if it were still and had a radius of 1.
pub fn Moon.own_lens(self, lens: Lens, seconds: F64) -> Lens {
  axis = unit(vec(F64(@number).sin(), F64(@number).cos(), 0.4))
  spin = Quat.from_rotation_vector(axis * (F64(@number) + 0.45 * seconds))
  Lens {
    ..lens,
    position: spin.rotate(lens.position - @center) / @radius,
    right: spin.rotate(lens.right),
    up: spin.rotate(lens.up),
    forward: spin.rotate(lens.forward),
    unit_length: @radius,
  }
}
