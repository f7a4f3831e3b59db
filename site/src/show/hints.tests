import ../rules/grain { Controls }
import ../rules/race {
  claim_for, dig_to_gold, far_eye, late_race, near_eye, put_at, unchipped_race, with_clock_at,
}

// The eye that the arrow's target lies over.
fn eye_hinted(hints: Hints, race: Race) -> Int? {
  site = try hints.target(race)
  eye = race.stone.agate.eyes.find_where(spot => {
    distance(race.stone.agate.globe.places[spot], site) <= bands.eye_radius
  })

  eye else panic("the arrow points to no eye")
}

test "a hint lasts five seconds of the race's clock, and there's never a fourth" {
  var hints = Hints()
  for (start, left) in [(130.0, 2), (135.0, 1), (150.0, 0)] {
    expect hints.ask(with_clock_at(late_race(), start)) == :given and hints.left == left
    almost_over = with_clock_at(late_race(), start + 4.99)
    expect hints.ask(almost_over) == :ignored and hints.left == left
    expect eye_hinted(hints, almost_over) == near_eye
    expect hints.target(with_clock_at(late_race(), start + 5.0)) is none
  }

  later = with_clock_at(late_race(), 170.0)
  expect hints.ask(later) == :ignored and hints.left == 0 and hints.target(later) is none
}

test "the arrow goes when its own eye is claimed, whoever does it, and not for another eye" {
  var hints = Hints(), race = late_race()
  _ = hints.ask(race)
  claim_for(edit race, far_eye, :emery)
  expect eye_hinted(hints, race) == near_eye
  claim_for(edit race, near_eye, each(:you, :garnet))
  expect hints.target(race) is none
  expect hints.ask(race) == :no_gold_showing and hints.left == 2
}

test "an eye that's wholly buried gets no arrow, even from right on top of it, and costs no hint" {
  var hints = Hints(), race = unchipped_race()
  put_at(edit race, :you, race.stone.agate.eye_place(near_eye))
  expect hints.ask(race) == :no_gold_showing and hints == Hints()
  dig_to_gold(edit race, far_eye)
  expect hints.ask(race) == :given and eye_hinted(hints, race) == far_eye
}

test "moving the buried eyes doesn't move the arrow" {
  var one = unchipped_race(), first = Hints(), second = Hints()
  dig_to_gold(edit one, far_eye)
  other = race.with_buried_rock_changed(one)
  expect other.stone.agate.eyes.count(spot => not one.stone.agate.eyes.has(spot)) >= 6
  expect first.ask(one) == :given and second.ask(other) == :given and first == second
}

// Unlike a hint, this looks up where the eyes really are.
fn eyes_with_gold(race: Race) -> List<Int> {
  List.filled_by(9, eye => eye).filter(eye => {
    spots = race.stone.agate.globe.spots_within(0.2, race.stone.agate.eye_place(eye))
    race.finders[eye] is none
      and spots.any(spot => race.stone.exposed_band(spot) is some(band) and band >= 64)
  })
}

test "all through a real race, a hint leads to the nearest unclaimed eye with gold, until that's claimed" {
  set_time_limit(2m)
  var race = Race(each(1..=6), 5), hints = Hints(), hinted: Int? = none, given = 0
  while not race.is_over() {
    for _ in 0..20 {
      race.step(Controls { dive: race.seconds_left() % 10 < 3 }, 0.1)
    }

    if hinted is some(eye) {
      expect (hints.target(race) is none) == (race.finders[eye] is not none)
    }

    hints = Hints()
    _ = hints.ask(race)
    hinted = eye_hinted(hints, race)
    showing = eyes_with_gold(race)
    expect (hinted is none) == showing.is_empty()
    eye = hinted else continue
    given += 1
    expect showing.has(eye)

    // Where a pupil is still buried, its gold can only place it to within the eye's radius.
    gaps = List.filled_by(9, it => distance(race.stone.agate.eye_place(it), race.grain(:you).place))
    expect showing.all(other => gaps[eye] < gaps[other] + bands.eye_radius)
  }

  expect given >= 10
}
