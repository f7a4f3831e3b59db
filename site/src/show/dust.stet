// The specks that fly up from the stone, and those that trail behind each grain.
import random { Rng }
import ../rules/race { Event }
import ../rules/racer { Racer }
import ../rules/sphere { Vec, unit }
import ../rules/stone { Stone }

const gravity = 0.5

pub type Stuff = chip(shade: Int) | gold | wake(Racer)

// `life` runs down from 1, and the speck shrinks with it.
pub data Speck { stuff: Stuff, point: Vec, velocity: Vec, size: F64, life: F64 = 1.0 }

pub type Dust { pub readonly specks: List<Speck> = [], rng: Rng }

pub fn Dust.new() -> Dust { Dust { rng: random.new(1) } }

pub fn Dust.drift(edit self, seconds: F64) {
  for edit speck in @specks {
    if speck.stuff is not :wake(_) { speck.velocity -= unit(speck.point) * (gravity * seconds) }
    speck.point += speck.velocity * seconds
    speck.life -= seconds
  }

  @specks.retain(speck => speck.life > 0.0)
}

pub fn Dust.follow_grain(edit self, racer: Racer, point: Vec, is_diving: Bool, seconds: F64) {
  if not @rng.chance(min(40.0 * seconds, 1.0)) { return }
  if is_diving {
    @throw_up(:chip(@rng.below(4)), point, 0.17, 0.008)
  } else {
    @specks.push(Speck { stuff: :wake(racer), point, velocity: sphere.zero, size: 0.005 })
  }
}

pub fn Dust.burst(edit self, event: Event, stone: Stone) {
  match event {
    :knocked(place) => for shade in 0..60 {
      rim = sphere.random_place_around(edit @rng, place, 0.16)
      @throw_up(:chip(shade % 4), rim * stone.radius_under(rim), 0.4, 0.02)
    }
    :claimed(eye, _) => for _ in 0..70 {
      @throw_up(:gold, stone.point(stone.agate.eyes[eye]), 0.42, 0.014)
    }
    :flung(_) => {}
  }
}

fn Dust.throw_up(edit self, stuff: Stuff, point: Vec, speed: F64, size: F64) {
  velocity = (unit(point) * 1.1 + sphere.random_place(edit @rng)) * speed
  @specks.push(Speck { stuff, point, velocity, size: size * (0.5 + @rng.float()) })
}

test "a diving grain throws up chips, which are gone a second later" {
  var dust = Dust()
  dust.follow_grain(:you, sphere.north, true, 0.03)
  dust.drift(0.9)
  expect dust.specks is [speck] and speck.stuff is :chip(_)
  dust.drift(0.2)
  expect dust.specks.is_empty()
}
