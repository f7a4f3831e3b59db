import vectors { vec2 }
import ../rules/grain { Controls }
import ./show { Input }

// Flies to a place and drills there.
fn drill_at(race: Race, site: Vec) -> Controls {
  here = race.grain(:you).place
  gap = distance(here, site)
  Controls { steer: sphere.bearing(here, site) * (gap / 0.1), dive: gap < 0.05 }
}

test "the advice leads a player through a dig, and stops once the eye is claimed" {
  var race = Race(5, 5), given = List<Advice>()
  eyes = List.filled_by(9, eye => eye)
  behind = eyes.min_by(eye => race.stone.agate.eye_place(eye).y) else panic("there are eyes")
  while race.finders[behind] is none and not race.is_over() {
    if advice_for(race) is some(advice) and not given.has(advice) { given.push(advice) }
    race.step(drill_at(race, race.stone.agate.eye_place(behind)), 0.05)
  }

  expect given == [Advice.first_dive, :gold, :blunt, :shadow, :dazed]
  expect race.finders[behind] == Racer.you and advice_for(race) is none
}

test "a player who's over an open pupil is told to dive on it" {
  var opened = Race(5, 4)
  race.open_eye(edit opened)
  race.put_near_eye(edit opened, :you, 0.0)
  expect advice_for(opened) == Advice.pupil
}

test "the race lists its claims in order, each with what the clock on the page read" {
  var show = Show(Race(8, 5)), seen = List<(Int, Racer, Int)>()
  show.start()
  while not show.race.is_over() {
    show.advance(Input {}, 1.0 / 30.0, vec2(640.0, 480.0))
    for event in show.events {
      if event is :claimed(eye, finder) {
        seen.push((eye, finder, status_of(show, Hints()).seconds_left))
      }
    }
  }

  expect seen.size == 9 and seen != seen.sorted_by(made => made.0)
  expect show.race.claims.map(made => (Int(made.eye), made.finder, made.seconds_left)) == seen
}
