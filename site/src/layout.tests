// What the tests of layout share. It does its own sums, and takes none from the code that it
// checks.
import test_tabs { BoundingBox, BrowserTab }

// These start at the smallest phone, and fall on both sides of each break in style.css.
fn screen_sizes() -> List<(Int, Int)> {
  lengths = [320, 375, 480, 481, 568, 640, 641, 900, 901, 1400]
  sizes = lengths.flat_map(width => lengths.map(height => (width, height)))
  sizes.filter(((width, height)) => max(width, height) >= 568)
}

pub fn screen_box(width: Int, height: Int) -> BoundingBox {
  BoundingBox { x: 0.0, y: 0.0, width: F64(width), height: F64(height) }
}

// Tries each size of screen, and returns those on which the check fails.
pub fn screens_that_fail(tab: BrowserTab, check: fn(BoundingBox) -> Bool) -> List<(Int, Int)> {
  var failed = List<(Int, Int)>()
  for (width, height) in screen_sizes() {
    tab.resize(width, height)
    if not check(screen_box(width, height)) { failed.push((width, height)) }
  }

  failed
}

pub fn are_inside(boxes: [BoundingBox], outer: BoundingBox) -> Bool {
  boxes.all(box => {
    outer.x <= box.x <= outer.x + outer.width - box.width
      and outer.y <= box.y <= outer.y + outer.height - box.height
  })
}

pub fn are_clear_of(boxes: [BoundingBox], others: [BoundingBox]) -> Bool {
  not boxes.any(box => others.any(other => other.overlaps(box)))
}

pub fn are_apart(boxes: [BoundingBox]) -> Bool {
  for i, box in boxes {
    if not are_clear_of([box], boxes[..i]) { return false }
  }

  true
}

pub fn are_in_view_and_apart(boxes: [BoundingBox], screen: BoundingBox) -> Bool {
  are_inside(boxes, screen) and are_apart(boxes)
}

test "a box that's cut off at any edge, or lies on another, is noticed" {
  (screen, box) = (screen_box(100, 60), screen_box(20, 20))
  expect are_in_view_and_apart([box, BoundingBox { ..box, x: 80.0, y: 40.0 }], screen)
  for (x, y) in [(-1.0, 30.0), (81.0, 30.0), (50.0, -1.0), (50.0, 41.0), (19.0, 19.0)] {
    expect not are_in_view_and_apart([box, BoundingBox { ..box, x, y }], screen)
  }
}
