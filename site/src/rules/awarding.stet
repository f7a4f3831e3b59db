// Hands out the eyes that are open and being dived on. fairness.stet says what it has to achieve.
part of race

// A grain has to dive this near to an open pupil to claim its eye.
const claiming_reach = 0.07

fn Race.settle_claims(edit self) {
  claim is_worn_from(@stone, old @stone) and are_claims_fair(self, old self)
  claim are_new_finders_nearest(self, old self)
  claim identical(self, Race {
    ..old self,
    stone: @stone,
    finders: @finders,
    claims: @claims,
    events: @events,
  })

  // The last thin cap flakes off, and shows the whole eye.
  for pupil in @award_eyes() { @stone.shear(pupil, 0.2, 0.0) }
}

// Returns the places of the eyes that it awards. It leaves the stone alone, so an eye can't pass
// for open because of the cap that its own claim flakes off.
fn Race.award_eyes(edit self) -> List<Vec> {
  claim identical(self, Race { ..old self, finders: @finders, claims: @claims, events: @events })
  claim are_claims_fair(self, old self) and are_new_finders_nearest(self, old self)
  claim every eye in 0..@finders.size { not is_owed(self, eye) }

  var pupils = List<Vec>()
  for eye in 0..@finders.size {
    invariant are_finders_of(@finders, @claims)

    if @finders[eye] is not none or not @stone.is_eye_open(eye) { continue }
    place = @stone.agate.eye_place(eye)
    finder = nearest_diver(@grains, place) else continue
    made = Claim { eye, finder, seconds_left: @seconds_left() }
    claims.record(made, edit @claims, edit @finders)
    @events.push(:claimed(eye, finder))
    pupils.push(place)
  }

  pupils
}

// It doesn't matter who did the digging.
fn nearest_diver(grains: [Grain], pupil: Vec) -> Racer? {
  claim if result is some(finder) { can_claim(grains[Int(finder)], pupil) }
  claim if result is some(finder) { is_nearest_diver(finder, grains, pupil) }
  claim if result is none {
    every racer: Racer { dive_gap(racer, grains, pupil) is none }
  }

  Racer.all
    .filter(racer => can_claim(grains[Int(racer)], pupil))
    .min_by(racer => distance(grains[Int(racer)].place, pupil))
}

fn can_claim(grain: Grain, pupil: Vec) -> Bool {
  grain.is_diving() and distance(grain.place, pupil) <= claiming_reach
}
