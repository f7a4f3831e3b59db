// Who claimed which eye, and when.
import ./agate { eye_count }
import ./racer { Racer }

pub type Eye = Int where 0 <= it < eye_count

// `seconds_left` is what the race's clock read.
pub data Claim { eye: Eye, finder: Racer, seconds_left: Int }

pub fn claim_on(eye: Int, claims: [Claim]) -> Claim? { claims.first_where(made => made.eye == eye) }

// There's an item for each of the agate's eyes.
pub fn finders_in(claims: [Claim]) -> List<Racer?> {
  List.filled_by(eye_count, eye => claim_on(eye, claims)?.finder)
}
