// The proof that rivals know only what's exposed. The page runs none of this.
part of race

// The two races differ only in what's buried, such as where the unclaimed eyes are.
pub spec fn look_alike(one: Race, other: Race) -> Bool {
  differ_only_in_stone(one, other)
    and identical(one.stone.agate.globe, other.stone.agate.globe)
    and identical(one.stone.heights, other.stone.heights)
    and identical(one.flags(), other.flags())
    and every spot in 0..one.stone.heights.size {
      one.stone.exposed_band(spot) == other.stone.exposed_band(spot)
    }
}

pub spec fn differ_only_in_stone(one: Race, other: Race) -> Bool {
  identical(one, Race { ..other, stone: one.stone })
}

// Whatever is buried, a step leaves each grain the same, and each rival with the same plan and
// memory.
pub proof fn rivals_ignore_buried_rock(one: Race, other: Race, controls: Controls, seconds: F64) {
  require look_alike(one, other)
  claim if after_step(one, controls, seconds) returns first
      and after_step(other, controls, seconds) returns second {
    identical(first.grains, second.grains) and identical(first.rivals, second.rivals)
  }

  if not one.is_over()
      and after_player(one, controls, seconds) returns one_ready
      and after_player(other, controls, seconds) returns other_ready
      and after_rivals(one_ready, seconds) returns one_flown
      and after_rivals(other_ready, seconds) returns other_flown
      and after_sending(one_flown) returns one_sent
      and after_sending(other_flown) returns other_sent {
    rivals_fly_alike(one_ready, other_ready, seconds)
    knocks_are_sent_alike(one_flown, other_flown)
    knocks_land_alike(one_sent, other_sent)
  }
}

proof fn sights_are_alike(one: Race, other: Race, racer: Racer) {
  require look_alike(one, other)
  claim if one.sight_of(racer) returns first and other.sight_of(racer) returns second {
    identical(first, second)
  }
}

proof fn rivals_fly_alike(one: Race, other: Race, seconds: F64) {
  require look_alike(one, other)
  claim if after_rivals(one, seconds) returns first
      and after_rivals(other, seconds) returns second {
    look_alike(first, second)
  }

  first_rivals_fly_alike(one, other, seconds, one.rivals.size)
}

// The races still look alike once `count` of the rivals have had their turns.
proof fn first_rivals_fly_alike(one: Race, other: Race, seconds: F64, count: Int) {
  require look_alike(one, other), count >= 0
  require Race.fly_rivals.given(one, seconds).reaches(count)
  require Race.fly_rivals.given(other, seconds).reaches(count)
  claim look_alike(
    Race.fly_rivals.given(one, seconds).after(count).self,
    Race.fly_rivals.given(other, seconds).after(count).self,
  )

  if count > 0 {
    first_rivals_fly_alike(one, other, seconds, count - 1)
    one_before = Race.fly_rivals.given(one, seconds).after(count - 1).self
    other_before = Race.fly_rivals.given(other, seconds).after(count - 1).self
    sights_are_alike(one_before, other_before, one_before.rivals[count - 1].0)

    // A turn changes only a rival and its grain, and the same Sight changes them in the same way.
    first = Race.fly_rivals.given(one, seconds).after(count).self
    second = Race.fly_rivals.given(other, seconds).after(count).self
    prove identical(first, Race { ..one_before, rivals: first.rivals, grains: first.grains })
    prove identical(second, Race { ..other_before, rivals: second.rivals, grains: second.grains })
    prove identical(first.rivals, second.rivals) and identical(first.grains, second.grains)
    prove identical(first.flags(), second.flags())
  }
}

proof fn knocks_are_sent_alike(one: Race, other: Race) {
  require look_alike(one, other)
  claim if after_sending(one) returns first and after_sending(other) returns second {
    differ_only_in_stone(first, second)
  }
}

proof fn knocks_land_alike(one: Race, other: Race) {
  require differ_only_in_stone(one, other)
  claim if after_landing(one) returns first and after_landing(other) returns second {
    differ_only_in_stone(first, second)
  }
}

// A claim can't edit a race, so these run a step, or one stage of it, on a copy.
fn after_step(take race: Race, controls: Controls, seconds: F64) -> Race {
  race.step(controls, seconds)
  race
}

fn after_player(take race: Race, controls: Controls, seconds: F64) -> Race {
  race.begin_step(controls, seconds)
  race
}

fn after_rivals(take race: Race, seconds: F64) -> Race {
  race.fly_rivals(seconds)
  race
}

fn after_sending(take race: Race) -> Race {
  race.send_knocks()
  race
}

fn after_landing(take race: Race) -> Race {
  race.land_knocks()
  race
}
