import ./agate { Agate }
import ./sphere { north, vec }
import ./stone { Stone }

const east = vec(1.0, 0.0, 0.0)
const keen = Temper { greed: 1.0, alertness: 1.0 }
const ring = Patch { place: north, band: 68 }

fn after_a_look(temper: Temper, seen: Sight) -> Rival {
  var rival = Rival(temper, Grain(north, east), random.new(1))
  rival.think(Grain(north, east), seen)
  rival
}

test "a rival flies straight over an eye that's under the rind" {
  stone = Stone(Agate(3, 4))
  patches = sight.exposed_patches(stone, stone.agate.eye_place(0))
  expect patches.is_empty()
  expect after_a_look(keen, Sight { patches }).plan is :prospect(_)
}

test "the curve of the bands in a cut beside an eye leads toward that eye" {
  var stone = Stone(Agate(3, 5))
  eye = stone.agate.eye_place(each(0..9))
  cut = unit(eye + bearing(eye, north) * 0.25)
  stone.shear(cut, 0.18, 0.05)
  patches = sight.exposed_patches(stone, cut)
  innermost = patches.max_by(patch => patch.band) else panic("the cut shows bands")
  expect distance(inside_of_curve(patches, innermost.band), eye) < 0.13
}

test "only a greedy rival joins someone else's dig, but any will finish one that's left" {
  polite = Temper { ..keen, greed: 0.0 }
  expect after_a_look(keen, Sight { patches: [ring], divers: [north] }).plan is :dig(_, _)
  expect after_a_look(polite, Sight { patches: [ring], divers: [north] }).plan is :prospect(_)
  expect after_a_look(polite, Sight { patches: [ring] }).plan is :dig(_, _)
}

test "the rings around a flag are left alone" {
  expect after_a_look(keen, Sight { patches: [ring], flags: [north] }).plan is :prospect(_)
}

test "a dig that shows no rings is given up" {
  seen = Sight { patches: [Patch { place: north, band: 56 }, Patch { place: east, band: 30 }] }
  var rival = after_a_look(keen, seen)
  expect rival.plan is :dig(_, _)
  for _ in 0..10 { rival.think(Grain(north, east), seen) }
  expect rival.plan is :prospect(_)
}

test "a rival that notices a shadow leaves even a good dig, and flies away from it" {
  rival = after_a_look(keen, Sight { patches: [ring], shadows: [unit(vec(0.1, 0.0, 1.0))] })
  controls = rival.controls(Grain(north, east))
  expect not controls.dive and controls.steer is some(steer) and steer.x < -0.99
}
