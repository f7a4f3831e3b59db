// Who claimed which eye, and when.
import ./agate { eye_count }
import ./racer { Racer }

pub type Eye = Int where 0 <= it < eye_count

// `seconds_left` is what the race's clock read.
pub data Claim { eye: Eye, finder: Racer, seconds_left: Int }

pub fn claim_on(eye: Int, claims: [Claim]) -> Claim? { claims.first_where(made => made.eye == eye) }

// There's an item for each of the agate's eyes.
pub fn finders_in(claims: [Claim]) -> List<Racer?> {
  claim are_finders_of(result, claims)

  List.filled_by(eye_count, eye => claim_on(eye, claims)?.finder)
}

pub fn record(made: Claim, edit claims: List<Claim>, edit finders: List<Racer?>) {
  proved require are_finders_of(finders, claims) and finders[made.eye] is none
  claim are_finders_of(finders, claims)
  claim finders == (old finders).with_item_at(made.eye, some(made.finder))

  claims.push(made)
  finders[made.eye] = made.finder
}

// Each eye's finder is whoever made the first claim on it, and an eye with no claim has none.
pub spec fn are_finders_of(finders: [Racer?], claims: [Claim]) -> Bool {
  finders.size == eye_count and every eye in 0..eye_count {
    finders[eye] == claims.first_where(made => made.eye == eye)?.finder
  }
}
