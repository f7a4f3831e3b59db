// The page's one handle on the race and its picture. All that's behind it runs as Wasm.
import ./render/camera { Point }
import ./rules/globe { full_detail }
import ./rules/pebble { Pebble }
import ./rules/race { Event, Race, follows_from, is_pebble_of }
import ./show/area { Area }
import ./show/hints { Answer, Hints, are_spent_from }
import ./show/marks { Marks }
import ./show/portrait
import ./show/scenery { Scenery }
import ./show/show { Input, Show }
import ./show/status { Status }
import ./show/uncovering

// The hints are kept beside the show, so that nothing which moves the race can read them.
pub unique type Tumbler { show: Show, scenery: Scenery, hints: Hints = Hints() }
  // Whatever the page asks of it, the race keeps its rules.
  claim every method { follows_from(@show.race, old @show.race) }
  claim every method { are_spent_from(@hints, old @hints) }

// The rock is painted in `pixels`, which are clear everywhere else.
pub data Frame { pixels: List<u8>, width: Int, height: Int, marks: Marks }

// It holds the rough stone, or else a pebble that an earlier race on that stone left.
export fn Tumbler.new(seed: Int, shelved: Pebble? = none) -> Tumbler {
  claim result.hints.left == 3
  claim match shelved {
    none => identical(result.show.race, Race(seed, full_detail))
    some(kept) => result.show.race.is_over() and is_pebble_of(kept, result.show.race)
  }

  show = match shelved {
    none => Show(Race(seed, full_detail))
    some(kept) => Show.on_workbench(Race.finished(seed, full_detail, kept))
  }

  Tumbler { show, scenery: Scenery() }
}

export fn Tumbler.start(edit self) { @show.start() }

export fn Tumbler.advance(edit self, input: Input, seconds: F64, screen: Point) -> List<Event> {
  // What happens depends on the show and the flying, and not on the hints.
  claim if advanced(old @show, input, seconds, screen) returns alone { identical(@show, alone) }
  claim identical(@hints, old @hints)

  @show.advance(input, seconds, screen)
  @show.events
}

// A claim can't edit a show, so this advances a copy.
fn advanced(take show: Show, input: Input, seconds: F64, screen: Point) -> Show {
  show.advance(input, seconds, screen)
  show
}

export fn Tumbler.ask_for_hint(edit self) -> Answer {
  claim identical(@show, old @show)
  claim if result == :given {
    @show.phase() == :racing and @hints.left == old @hints.left - 1
  } else {
    identical(@hints, old @hints)
  }

  if @show.phase() == :racing { @hints.ask(@show.race) } else { :ignored }
}

// The picture gets `sharpness` pixels across for each of the screen's. `covers` has the parts of
// the page that will lie over it.
export fn Tumbler.frame(edit self, screen: Point, sharpness: F64, covers: [Area]) -> Frame {
  claim if result.marks.arrow is some(arrow) { uncovering.is_clear(arrow, covers) }
  claim identical(@show, old @show) and result.pixels == @scenery.picture.bytes
  claim Scenery.paint.calls.size == 1
  claim before Scenery.paint(_, shown) { identical(shown, old @show) }
  claim before marks.marks_of(shown) { identical(shown, old @show) }

  @scenery.paint(@show, screen, sharpness)
  picture = @scenery.picture
  Frame {
    pixels: picture.bytes,
    width: picture.width,
    height: picture.height,
    marks: marks.marks_of(@show, @hints, screen, picture, covers),
  }
}

export fn Tumbler.status(self) -> Status {
  claim result.finders == @show.race.finders and result.phase == @show.phase()
  claim result.hints_left == @hints.left

  status.status_of(@show, @hints)
}

export fn Tumbler.pebble(self) -> Pebble {
  claim is_pebble_of(result, @show.race)

  @show.race.pebble()
}

export fn Tumbler.portrait(self) -> List<u8> { portrait.paint(@show.race) }
