import vectors { vec2 }

const screen = vec2(1280.0, 800.0)

// Grains that are this close together get in the way of each other's names.
type Offset = Int where -70 <= it <= 70

// These run from a far grain on a phone to a near one on a large screen.
type Scale = Int where 150 <= it <= 3000

data Placing { x: Offset, y: Offset, scale: Scale }

fn mark(racer: Racer, at: Point, scale: F64 = 800.0) -> GrainMark {
  GrainMark { racer, at, shadow: at, scale, motion: :diving, bite: 1.0 }
}

fn distance_to(area: Area, point: Point) -> F64 {
  (
    point - vec2(point.x.clamp(area.left, area.right), point.y.clamp(area.top, area.bottom))
  ).length()
}

test "however the grains crowd, each name is clear of the rest, and next to its own grain's huddle" (
  crowd: (Placing, Placing, Placing, Placing),
) {
  placings = [crowd.0, crowd.1, crowd.2, crowd.3]
  grains = Racer.all.map(racer => {
    placing = placings[Int(racer)]
    mark(racer, vec2(F64(640 + placing.x), F64(400 + placing.y)), scale: F64(placing.scale))
  })

  placed = place(grains, screen)
  expect placed.map(name => name.racer) == [Racer.emery, :garnet, :flint]
  for name in placed {
    (at, own) = (name.area.center(), grains[Int(name.racer)])
    expect at.x == own.at.x and (name.area.bottom - name.area.top).is_near(20.0, 1e-6)
    for grain in grains {
      expect distance_to(name.area, grain.at) > grain.reach() - 1e-6
    }

    others = placed.filter(other => other.racer != name.racer).map(other => other.area)
    for other in others {
      gap = (other.center() - at).abs()
      expect gap.x >= 56.0 or gap.y > 20.0 - 1e-6
    }

    // Between a name and its grain, there's no gap that it would fit in.
    in_the_way = others + grains.map(grain => grain.area())
    for pixels in 1..(own.at.y - at.y).abs().to_int_clamped() {
      shift = F64(if own.at.y > at.y { pixels } else { -pixels })
      nearer = Area { ..name.area, top: name.area.top + shift, bottom: name.area.bottom + shift }
      expect in_the_way.any(area => area.overlaps(nearer))
    }
  }
}

fn heights(grains: [GrainMark]) -> List<F64> {
  place(grains, screen).map(name => name.area.center().y.round())
}

test "a name that has room is just above its grain, even at the screen's edge" {
  y = each(5.0, 400.0, 820.0)
  expect heights([mark(:emery, vec2(100.0, y)), mark(:flint, vec2(160.0, y + 9.0))])
    == [y - 25.0, y - 16.0]
}

test "names that share a hole make way for each other without leaving the screen" {
  (y, expected) =
    each((40.0, [15.0, 65.0, 85.0]), (400.0, [375.0, 425.0, 355.0]), (790.0, [765.0, 745.0, 725.0]))
  rivals = [Racer.flint, :garnet, :emery]
  expect heights(rivals.map(racer => mark(racer, vec2(100.0, y)))) == expected
}

test "a name goes below its grain if the player is over it, unless the screen ends there" {
  (y, expected) = each((400.0, 425.0), (790.0, 706.0))
  player = mark(:you, vec2(100.0, y - 50.0))
  expect heights([mark(:emery, vec2(100.0, y)), player]) == [expected]
}

test "a name makes way for a hint's arrow" {
  (arrow_x, expected) = each((130.0, 425.0), (150.0, 375.0))
  arrow = ArrowMark { at: vec2(arrow_x, 365.0), way: vec2(1.0, 0.0), half_length: 14.0 }
  placed = place([mark(:emery, vec2(100.0, 400.0))], screen, arrow: arrow)
  expect placed.map(name => name.area.center().y.round()) == [expected]
}
