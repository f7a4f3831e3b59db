// A neighboring stone that's about to hit ours, or just has.
import math
import ./sphere { Vec, distance }
import ./stone { Stone, is_worn_from }

// A knock's shadow shows for this long before it lands.
pub const warning_seconds = 3.0

pub const reach = 0.23

pub data Knock { number: Int, place: Vec, lands_at: F64, has_landed: Bool = false }

// A stone that comes down near a place meets the highest peak there first.
pub fn peak_near(stone: Stone, place: Vec) -> Vec {
  spots = stone.agate.globe.spots_within(0.2, place)
  peak = spots.max_by(spot => stone.heights[spot]) else return place
  stone.agate.globe.places[peak]
}

pub fn Knock.covers(self, place: Vec) -> Bool { distance(@place, place) < reach }

// Shears off the peak and a little of the land around it.
pub fn strike(edit stone: Stone, place: Vec) {
  claim is_worn_from(stone, old stone)

  heights = stone.agate.globe.spots_within(reach, place).map(spot => F64(stone.heights[spot]))
  stone.shear(place, reach, 0.52 * math.sum(heights) / F64(heights.size))
}
