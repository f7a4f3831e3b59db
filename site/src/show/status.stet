// What the page says about the race in words and numbers.
import ../rules/bands
import ../rules/race { Race, look_alike }
import ../rules/racer { Racer }
import ../rules/sphere { Vec, distance }
import ./hints { Hints }
import ./show { Phase, Show }
import ./tour { Stop }

pub table Advice | words: Str {
  dazed          | "Knocked flying!"
  shadow         | "A stone is coming down. Get out of its shadow!"
  blunt          | "Out of bite. It comes back as you skim."
  pupil          | "The pupil is open. Dive on it!"
  gold           | "Gold! Drill the middle of the rings."
  first_dive     | "Dive to cut through the gray rind."
  follow_arrow   | "Follow the arrow."
}

pub data Status {
  phase: Phase = :waiting,
  seconds_left: Int = 0,
  finders: List<Racer?> = [],
  player_place: Vec = sphere.north,
  is_diving: Bool = false,
  advice: Advice? = none,
  hints_left: Int = 0,
  eye_shown: Stop? = none,
}

pub fn status_of(show: Show, hints: Hints) -> Status {
  claim result.finders == show.race.finders and result.phase == show.phase()
  claim result.hints_left == hints.left

  Status {
    phase: show.phase(),
    seconds_left: show.race.seconds_left(),
    finders: show.race.finders,
    player_place: show.race.grain(:you).place,
    is_diving: show.race.grain(:you).is_diving(),
    advice: advice_with(hints, show.race),
    hints_left: hints.left,
    eye_shown: show.eye_shown(),
  }
}

fn advice_with(hints: Hints, race: Race) -> Advice? {
  if advice_for(race) is some(advice) { return advice }
  if hints.target(race) is none { none } else { :follow_arrow }
}

// Like a rival, the advice goes only by what's exposed.
fn advice_for(race: Race) -> Advice? {
  player = race.grain(:you)
  if player.motion is :dazed(_) { return :dazed }
  if race.knocks.any(due => not due.has_landed and due.covers(player.place)) { return :shadow }
  if player.motion is :blunt { return :blunt }
  if race.flags().any(flag => distance(flag.place, player.place) < 1.5 * bands.eye_radius) {
    return none
  }

  match race.stone.exposed_band(race.stone.agate.globe.nearest_spot(player.place)) {
    some(band) if band == bands.pupil => :pupil
    some(band) if band >= bands.first_ring => :gold
    none if race.seconds < 15.0 and not player.is_diving() => :first_dive
    else => none
  }
}

pub proof fn advice_ignores_buried_rock(hints: Hints, one: Race, other: Race) {
  require look_alike(one, other)
  claim if advice_with(hints, one) returns first and advice_with(hints, other) returns second {
    first == second
  }
}
