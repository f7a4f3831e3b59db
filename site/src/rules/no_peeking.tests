fn plans_in(race: Race) -> List<rival.Plan> { race.rivals.map(((_, mind)) => mind.plan) }

// Rind never grows back, so a spot that still has some at the end was hidden all along.
test "a race goes just the same way if the rock that it never exposed is changed" {
  start = Race(each(1..5), 4)
  var race = copy start
  run(edit race, dive, 25)
  spots = List.filled_by(race.stone.heights.size, spot => spot)
  hidden = spots.filter(spot => race.stone.depth_under_rind(spot) < 0.0)

  regrown = agate.regrown_under(start.stone.agate, hidden)
  expect regrown.eyes.count(spot => not start.stone.agate.eyes.has(spot)) >= 3
  var twin = Race { ..start, stone: stone.with_agate(start.stone, regrown) }
  run(edit twin, dive, 25)
  expect twin.grains == race.grains and plans_in(twin) == plans_in(race)
  expect twin.stone.heights == race.stone.heights and twin.finders == race.finders
}

test "the rivals start from the same places with the same plans, on any stone" (seed: u32) {
  (race, usual) = (Race(seed, 3), Race(1, 3))
  expect race.grains == usual.grains and plans_in(race) == plans_in(usual)
}

test "a rival sees another's dive within its range, but not its own, nor a grain that's skimming" {
  var race = calm_race()
  put_near_eye(edit race, :flint, 0.0)
  put_near_eye(edit race, :emery, 0.1)
  put_near_eye(edit race, :you, 0.47)
  put_near_eye(edit race, :garnet, 0.51)
  for racer in [Racer.you, :garnet, :flint] { race.grains[Int(racer)].fly(dive, 0.01) }
  expect race.sight_of(:flint).divers == [race.grain(:you).place]
}

test "a rival sees a shadow within its range, and a flag from twice as far" {
  (offset, shadows, flags) = each((0.47, 1, 1), (0.51, 0, 1), (1.3, 0, 1), (1.4, 0, 0))
  var race = calm_race()
  race.finders[0] = Racer.you
  race.knocks.push(Knock { number: 0, place: race.stone.agate.eye_place(0), lands_at: 3.0 })
  put_near_eye(edit race, :flint, offset)
  seen = race.sight_of(:flint)
  expect seen.shadows.size == shadows and seen.flags.size == flags
}
