// The grains and a hint's arrow as they lie on the screen, and the room that each one takes up.
import ../render/camera { Point }
import ../rules/grain { Motion }
import ../rules/racer { Racer }
import ./area { Area, square }

// `scale` is how many pixels a stone's radius would span at the grain's distance.
pub data GrainMark { racer: Racer, at: Point, shadow: Point, scale: F64, motion: Motion, bite: F64 }

pub fn GrainMark.size(self) -> F64 { 0.014 * @scale }

// Only the player's grain has a ring.
pub fn GrainMark.ring_radius(self) -> F64 { 1.9 * @size() }

// How far the drawing goes from its middle, to the edge of its ring or of its longest corner.
pub fn GrainMark.reach(self) -> F64 {
  if @racer == :you { @ring_radius() + 3.0 } else { 1.15 * @size() + 2.0 }
}

pub fn GrainMark.area(self) -> Area { square(@at, @reach()) }

// A hint's arrow lies just outside the player's ring. `way` has a length of 1.
pub data ArrowMark { at: Point, way: Point, half_length: F64 }

// How far the drawing goes from its middle, with its dark edge.
pub fn ArrowMark.reach(self) -> F64 { @half_length + 3.0 }

pub fn ArrowMark.area(self) -> Area {
  // The claims that the arrow is clear of other things rely on this box holding all of it.
  claim identical((result.left, result.right), (@at.x - @reach(), @at.x + @reach()))
  claim identical((result.top, result.bottom), (@at.y - @reach(), @at.y + @reach()))

  square(@at, @reach())
}
