// Keeps a hint's arrow out from under whatever the page lays over the picture. style.css leaves
// room for it in ordinary flight, but a knock or larger text can bring the two together.
import vectors { vec2 }
import ../render/camera { Point }
import ./area { Area }
import ./figures { ArrowMark }

pub fn is_clear(arrow: ArrowMark, covers: [Area]) -> Bool {
  covers.all(cover => not arrow.area().overlaps(cover))
}

// A covered arrow takes the nearest place that's clear of the ring too, on the screen if it can.
pub fn uncovered(usual: ArrowMark, ring: Area, covers: [Area], screen: Point) -> ArrowMark {
  claim is_clear(result, covers)
  claim identical(result, ArrowMark { ..usual, at: result.at })
  claim if is_clear(usual, covers) { identical(result, usual) }

  if is_clear(usual, covers) { return usual }
  (taken, gap) = (covers + [ring], usual.reach() + 1.0)
  columns = [usual.at.x] + taken.flat_map(area => [area.left - gap, area.right + gap])
  rows = [usual.at.y] + taken.flat_map(area => [area.top - gap, area.bottom + gap])
  clear = columns.flat_map(x => rows.map(y => vec2(x, y))).filter(at => {
    is_clear(ArrowMark { ..usual, at }, covers) and is_clear(ArrowMark { ..usual, at }, [ring])
  })

  best = clear.min_by(at => {
    is_on_screen = gap <= at.x <= screen.x - gap and gap <= at.y <= screen.y - gap
    (not is_on_screen, (at - usual.at).length())
  })

  ArrowMark { ..usual, at: best else panic("there's always room above the highest") }
}
