// The processor paints the rock, so a slow device gets fewer pixels and a fast one gets more.
import vectors { vec2 }
import ./render/camera { Point }

const fewest_pixels = 450_000.0
const most_pixels = 2_400_000.0

// A single slow frame means little, so the budget is only judged after this many.
const frames_to_judge = 30

pub type Budget { pixels: F64 = 1_000_000.0, frames: Int = 0, time_spent: Duration = 0s }

pub fn Budget.new() -> Budget { Budget {} }

pub fn Budget.record(edit self, frame_time: Duration) {
  @frames += 1
  @time_spent += frame_time
  if @frames < frames_to_judge { return }

  mean = @time_spent / @frames
  change = if mean > 16ms { 0.8 } else if mean < 11ms { 1.2 } else { 1.0 }
  self = Budget { pixels: (@pixels * change).clamp(fewest_pixels, most_pixels) }
}

// How many pixels to paint across each CSS pixel. There's no use in more than the screen has.
pub fn Budget.sharpness(self, screen: Point, density: F64) -> F64 {
  min((@pixels / (screen.x * screen.y)).sqrt(), density)
}

test "slow frames lower the sharpness and quick ones raise it, within limits" {
  var budget = Budget()
  screen = vec2(1500.0, 1200.0)
  for _ in 0..300 { budget.record(40ms) }
  expect budget.sharpness(screen, 1.0) == 0.5
  for _ in 0..600 { budget.record(4ms) }
  expect budget.sharpness(screen, 1.0) == 1.0
  expect 1.15 < budget.sharpness(screen, 2.0) < 1.16
}
