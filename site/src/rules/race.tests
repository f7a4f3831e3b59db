import ./bands

const dive = Controls { dive: true }
const hover = Controls { steer: sphere.zero }

fn run(edit race: Race, controls: Controls, seconds: Int) {
  for _ in 0..seconds * 10 { race.step(controls, 0.1) }
}

// No knocks fall in this race, and the rivals' grains stay where they are.
fn calm_race() -> Race { Race { ..Race(5, 4), knocks_sent: 1000, rivals: [] } }

pub fn with_eyes_claimed(take race: Race, count: Int) -> Race {
  made = List.filled_by(count, eye => Claim { eye, finder: Racer.all[eye % 4], seconds_left: 99 })
  with_claims(race, made)
}

pub fn with_claims(take race: Race, made: [Claim]) -> Race {
  Race { ..race, claims: made, finders: claims.finders_in(made) }
}

pub fn with_clock_at(take race: Race, seconds: F64) -> Race { Race { ..race, seconds } }

pub fn put_near_eye(edit race: Race, racer: Racer, offset: F64) {
  eye = race.stone.agate.eye_place(0)
  race.grains[Int(racer)] = Grain(unit(eye + sphere.bearing(eye, sphere.north) * offset), eye)
}

pub fn open_eye(edit race: Race) { race.stone.shear(race.stone.agate.eye_place(0), 0.1, 0.0) }

// On stone 48 these two are 165° apart.
pub const near_eye = 6
pub const far_eye = 8

// There's 0:50 on the clock, and two eyes are unclaimed, both dug down to their gold. The player is
// between them over plain bands, an eighth of the way round from one and a third from the other.
pub fn late_race() -> Race {
  var race = Race { ..Race(48, 5), knocks_sent: 1000, rivals: [], seconds: 130.0 }
  (near, far) = (race.stone.agate.eye_place(near_eye), race.stone.agate.eye_place(far_eye))
  for eye in 0..eye_count {
    if eye == near_eye or eye == far_eye {
      dig_to_gold(edit race, eye)
    } else {
      claim_for(edit race, eye, :flint)
    }
  }

  here = unit(near + sphere.bearing(near, far))
  put_at(edit race, :you, here)
  race.stone.scour(here, 3.0)
  race
}

// The chips that a race starts with can bare some gold, so this stone has none.
pub fn unchipped_race() -> Race { Race { ..Race(48, 5), stone: Stone(Agate(48, 5)) } }

pub fn put_at(edit race: Race, racer: Racer, place: Vec) {
  race.grains[Int(racer)] = Grain(place, sphere.north)
}

pub fn dig_to_gold(edit race: Race, eye: Int) {
  race.stone.scour(race.stone.agate.eye_place(eye), 10.0)
}

// The racer's grain dives on the open pupil, and is then put back where it was.
pub fn claim_for(edit race: Race, eye: Int, racer: Racer) {
  (before, pupil) = (copy race.grain(racer), race.stone.agate.eye_place(eye))
  race.stone.shear(pupil, 0.1, 0.0)
  put_at(edit race, racer, pupil)
  race.grains[Int(racer)].fly(dive, 0.01)
  race.settle_claims()
  race.grains[Int(racer)] = before
}

// The same race, but with other bands under its rind, and with the eyes there moved.
pub fn with_buried_rock_changed(take race: Race) -> Race {
  spots = List.filled_by(race.stone.heights.size, spot => spot)
  hidden = spots.filter(spot => race.stone.exposed_band(spot) is none)
  Race {
    ..race,
    stone: stone.with_agate(race.stone, agate.regrown_under(race.stone.agate, hidden)),
  }
}

test "a rival finishes a dig that the player has left, and the eye is the rival's" {
  var race = Race { ..Race(5, 5), knocks_sent: 1000 }
  race.rivals.retain(((racer, _)) => racer == :garnet)
  race.stone.scour(race.stone.agate.eye_place(0), 25.0)
  put_near_eye(edit race, :garnet, 0.3)
  run(edit race, hover, 15)
  expect race.finders[0] == Racer.garnet
}

test "a rival sees a cut that's near it, and not one that's far off" {
  var race = Race { ..calm_race(), stone: Stone(Agate(5, 4)) }
  open_eye(edit race)
  put_near_eye(edit race, :flint, 0.4)
  put_near_eye(edit race, :emery, 0.8)
  expect race.sight_of(:flint).patches.any(patch => patch.band == bands.pupil)
  expect race.sight_of(:emery) == Sight {}
}

test "the lid opens after three minutes, on a stone that's smooth and has no rind left" {
  var race = Race(each(1, 2), 4)
  run(edit race, Controls {}, 179)
  expect not race.is_over()
  run(edit race, Controls {}, 2)
  expect race.is_over() and race.knocks.is_empty()
  for spot, height in race.stone.heights {
    expect race.stone.exposed_band(spot) is not none
    expect height - race.stone.height_around(spot) < 0.002
  }
}

test "a rival sees a knock's shadow until it lands" {
  var race = calm_race()
  place = copy race.grain(:flint).place
  race.knocks.push(Knock { number: 0, place, lands_at: 0.5 })
  expect race.sight_of(:flint).shadows == [place]
  run(edit race, hover, 1)
  expect race.sight_of(:flint).shadows.is_empty()
}

test "a skimming grain wears nothing away" {
  var flown = calm_race(), still = calm_race()
  run(edit flown, Controls {}, 5)
  run(edit still, hover, 5)
  expect flown.grain(:you) != still.grain(:you) and flown.stone == still.stone
}

test "a rival's grain flies by its plan, just as the player's would with those controls" {
  var race = Race { ..Race(5, 4), knocks_sent: 1000 }
  for _ in 0..300 {
    var expected = copy race.grains
    race.step(hover, 0.1)
    for (racer, mind) in race.rivals {
      controls = mind.controls(expected[Int(racer)])
      expected[Int(racer)].fly(controls, 0.1)
      expect race.grain(racer) == expected[Int(racer)]
    }
  }
}

// The same dive is made over the first eye, and over rock of the same shape with no eye in it.
test "a dive cuts the same hole whoever makes it, and whatever is buried under it" {
  var player = calm_race(), other = calm_race()
  (racer, offset) = (each(Racer.all), each(0.0, 0.03, 0.1))
  put_near_eye(edit player, :you, offset)
  put_near_eye(edit other, racer, offset)
  everywhere = List.filled_by(other.stone.heights.size, spot => spot)
  other.stone = stone.with_agate(other.stone, agate.regrown_under(other.stone.agate, everywhere))

  player.grains[Int(Racer.you)].fly(dive, 0.1)
  other.grains[Int(racer)].fly(dive, 0.1)
  player.grind(0.1)
  other.grind(0.1)
  expect other.stone.heights == player.stone.heights
  expect player.stone.heights != calm_race().stone.heights
}
