// The hints that a race gives the player. They only read the race, and like a rival they go only by
// what's exposed, so an eye that shows no gold gets no arrow.
import ../rules/bands
import ../rules/race { Race, look_alike }
import ../rules/sight { Patch }
import ../rules/sphere { Vec, distance }

const hints_a_race = 3
const arrow_seconds = 5.0

// Gold that's this near to an eye's pupil, or to its other gold, can't be another eye's.
const same_eye_reach = 1.5 * bands.eye_radius

pub type Answer = given | ignored | no_gold_showing

// `ends_at` is on the race's clock, which a pause stops.
type Arrow { site: Vec, ends_at: F64 }

pub type Hints { pub readonly left: Int = hints_a_race, latest: Arrow? = none }
  claim 0 <= @left <= 3

// No hint is ever given back, and no arrow is set, moved or prolonged for free.
pub spec fn are_spent_from(later: Hints, earlier: Hints) -> Bool {
  identical(later, earlier) or later.left < earlier.left
}

pub fn Hints.new() -> Hints {
  claim result.left == 3 and result.latest is none

  Hints {}
}

// The place that the arrow points to, if it's showing.
pub fn Hints.target(self, race: Race) -> Vec? {
  arrow = try @latest
  if race.seconds >= arrow.ends_at or is_claimed(arrow.site, flag_places(race)) { return none }
  arrow.site
}

pub fn Hints.ask(edit self, race: Race) -> Answer {
  // An arrow costs one hint, and any other press changes nothing.
  claim if result == :given { @left == old @left - 1 } else { identical(self, old self) }
  claim (result == :ignored) == (old @left == 0 or old @target(race) is not none)

  here = race.grain(:you).place
  if @left == 0 or @target(race) is not none { return :ignored }
  site = nearest_eye(unclaimed_gold(race), here) else return :no_gold_showing
  @left -= 1
  @latest = Arrow { site, ends_at: race.seconds + arrow_seconds }
  :given
}

fn flag_places(race: Race) -> List<Vec> { race.flags().map(flag => flag.place) }

fn is_claimed(gold: Vec, flags: [Vec]) -> Bool { flags.any(flag => is_same_eye(flag, gold)) }

fn is_same_eye(one: Vec, other: Vec) -> Bool { distance(one, other) < same_eye_reach }

fn unclaimed_gold(race: Race) -> List<Patch> {
  flags = flag_places(race)
  sight.all_exposed_patches(race.stone)
    .filter(patch => patch.band >= bands.first_ring and not is_claimed(patch.place, flags))
}

// Each eye is taken to lie in the middle of the innermost of its rings that shows.
fn nearest_eye(take gold: List<Patch>, from: Vec) -> Vec? {
  var sites = List<Vec>()
  while gold.max_by(patch => patch.band) is some(innermost) {
    (place, band) = (copy innermost.place, innermost.band)
    ring = gold.filter(patch => patch.band == band and is_same_eye(patch.place, place))
    sites.push(sphere.middle(ring.map(patch => patch.place)))
    gold.retain(patch => not is_same_eye(patch.place, place))
  }

  sites.min_by(site => distance(site, from))
}

// Whatever is buried, a press gets the same answer and the same arrow, which goes at the same time.
pub proof fn hints_ignore_buried_rock(hints: Hints, one: Race, other: Race) {
  require look_alike(one, other)
  claim if hints.target(one) returns first and hints.target(other) returns second {
    identical(first, second)
  }

  claim if after_asking(hints, one) returns first and after_asking(hints, other) returns second {
    identical(first, second)
  }
}

// A claim can't edit the hints, so this asks a copy.
fn after_asking(take hints: Hints, race: Race) -> (Answer, Hints) {
  answer = hints.ask(race)
  (answer, hints)
}
