// The tour of a finished pebble's eyes, which "Next eye" goes through. It only moves the camera.
import ../render/camera { Camera }
import ../rules/agate { Agate, eye_count }
import ../rules/claims { Claim, claim_on }
import ../rules/sphere { ease }

const turn_seconds = 1.2

pub type Stop = claimed(Claim) | unclaimed(eye: Int)

pub fn Stop.eye(self) -> Int {
  match self {
    :claimed(made) => made.eye
    :unclaimed(eye) => eye
  }
}

// The claimed eyes come in the order of claiming, and then the others.
fn stops_for(made: [Claim]) -> List<Stop> {
  claim result.size >= made.size and every at, one in made { result[at] == :claimed(one) }
  claim every eye in 0..eye_count {
    any stop in result { stop.eye() == eye }
  }

  claim every stop in result[made.size..] {
    stop is :unclaimed(eye) and every one in made { one.eye != eye }
  }

  var stops = made.map(one => Stop.claimed(one))
  for eye in 0..eye_count {
    if claim_on(eye, made) is none { stops.push(:unclaimed(eye)) }
  }

  stops
}

type Turn { from: Camera, seconds: F64 = 0.0 }

// There's no turn while the pebble is left as a hand put it.
pub type Tour { stops: List<Stop>, at: Int, turn: Turn? }

// It begins at the player's earliest eye, if there is one.
pub fn Tour.new(made: [Claim], from: Camera) -> Tour {
  Tour {
    stops: stops_for(made),
    at: made.find_where(one => one.finder == :you) else 0,
    turn: Turn { from },
  }
}

// The eye that the pebble is resting on, or turning to.
pub fn Tour.shown(self) -> Stop? {
  if @turn is none { none } else { @stops[@at] }
}

pub fn Tour.go_on(edit self, from: Camera) {
  @at = (@at + 1) % @stops.size
  @turn = Turn { from }
}

pub fn Tour.let_go(edit self) { @turn = none }

pub fn Tour.goal(self, stone: Agate) -> Camera { Camera.over(stone.eye_place(@stops[@at].eye())) }

pub fn Tour.steer(edit self, edit viewpoint: Camera, stone: Agate, seconds: F64) {
  goal = @goal(stone)
  if edit @turn is some(turn) {
    turn.seconds += seconds
    viewpoint.swing(turn.from, goal, ease(0.0, turn_seconds, turn.seconds))
  }
}
