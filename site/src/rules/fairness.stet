// What it means for eyes to be handed out fairly. Only claims use these, and the page runs none of
// them. They're kept apart from awarding.stet, so that one slip can't change both.
part of race

// An eye keeps its first finder, and is never claimed while its pupil is buried.
pub spec fn are_claims_fair(later: Race, earlier: Race) -> Bool {
  later.finders.size == earlier.finders.size and every eye in 0..later.finders.size {
    later.finders[eye] == earlier.finders[eye]
      or (earlier.finders[eye] is none and is_down_to_pupil(later.stone, eye))
  }
}

// An eye that's just been claimed went to the nearest of the grains that are diving on it.
pub spec fn are_new_finders_nearest(later: Race, earlier: Race) -> Bool {
  every eye, found_by in later.finders {
    if found_by is some(finder) and earlier.finders.get(eye) is some(none) {
      pupil_of(later, eye) is some(pupil) and is_nearest_diver(finder, later.grains, pupil)
    }
  }
}

pub spec fn pupil_of(race: Race, eye: Int) -> Vec? {
  race.stone.agate.globe.places.get(try race.stone.agate.eyes.get(eye))
}

pub spec fn is_nearest_diver(racer: Racer, grains: [Grain], pupil: Vec) -> Bool {
  dive_gap(racer, grains, pupil) is some(gap) and every other: Racer {
    if dive_gap(other, grains, pupil) is some(other_gap) { gap <= other_gap }
  }
}

// How far a racer is from a pupil, or none if it isn't diving within reach of it.
pub spec fn dive_gap(racer: Racer, grains: [Grain], pupil: Vec) -> F64? {
  grain = try grains.get(Int(racer))
  gap = distance(grain.place, pupil)
  if grain.motion is :diving and gap <= claiming_reach { gap } else { none }
}

// A grain is diving on this open eye, and nobody has been given it.
spec fn is_owed(race: Race, eye: Int) -> Bool {
  race.finders.get(eye) is some(none)
    and is_down_to_pupil(race.stone, eye)
    and pupil_of(race, eye) is some(pupil)
    and any racer: Racer { dive_gap(racer, race.grains, pupil) is not none }
}
