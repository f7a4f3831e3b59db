// What's left of an agate. A stone only records how high each column still stands. It has no paint
// of its own, so what shows at a spot is always what the agate holds there, however it was cut.
import ./agate { Agate, Height }
import ./bands { Band }
import ./sphere { Vec, distance, ease }

// The gray rind hides the bands until this much has been worn off.
const rind_thickness = 0.016

pub const valley_radius = 0.1

// The slurry wears the land down toward this height, which leaves the pupils covered.
const polished_height = 0.03

pub type Stone { pub readonly agate: Agate, pub readonly heights: List<Height> }

pub fn Stone.new(take agate: Agate) -> Stone {
  Stone { heights: List.filled_by(agate.globe.places.size, spot => agate.skin(spot)), agate }
}

// A stone that was worn down earlier, and whose heights were kept.
pub fn Stone.worn_to(take agate: Agate, take heights: List<Height>) -> Stone {
  require heights.size == agate.globe.places.size

  Stone { agate, heights }
}

// It's the same agate, and no part of it stands higher than before.
pub spec fn is_worn_from(later: Stone, earlier: Stone) -> Bool {
  identical(later.agate, earlier.agate)
    and later.heights.size == earlier.heights.size
    and every spot in 0..later.heights.size { later.heights[spot] <= earlier.heights[spot] }
}

pub fn Stone.radius(self, spot: Int) -> F64 { @agate.heart_radius(spot) + @heights[spot] }

pub fn Stone.point(self, spot: Int) -> Vec { @agate.globe.places[spot] * @radius(spot) }

pub fn Stone.radius_under(self, place: Vec) -> F64 { @radius(@agate.globe.nearest_spot(place)) }

pub fn Stone.level(self, spot: Int) -> F64 { @agate.level(spot, @heights[spot]) }

// This is negative where some rind is left.
pub fn Stone.depth_under_rind(self, spot: Int) -> F64 {
  @agate.skin(spot) - rind_thickness - @heights[spot]
}

// This is the band at the very top of what's left, or none where the rind still hides the bands.
pub fn Stone.exposed_band(self, spot: Int) -> Band? {
  spec top = @heights[spot]
  claim (result is not none) == (@agate.skin(spot) - rind_thickness - top > 0.0)
  claim if result is some(band) { band == bands.at_level(@agate.level(spot, top)) }

  if @depth_under_rind(spot) > 0.0 { bands.at_level(@level(spot)) } else { none }
}

pub spec fn is_down_to_pupil(stone: Stone, eye: Int) -> Bool {
  stone.agate.pupils.get(eye) is some(pupil) and any top in pupil {
    stone.heights.get(top.spot) is some(height) and height <= top.height
  }
}

pub fn Stone.is_eye_open(self, eye: Int) -> Bool {
  claim result == is_down_to_pupil(self, eye)

  @agate.pupils[eye].any(top => @heights[top.spot] <= top.height)
}

// A dive grinds hardest at its center. The deeper layers are harder, so digging slows as it goes.
pub fn Stone.scour(edit self, center: Vec, strength: F64) {
  claim is_worn_from(self, old self)

  for spot in @agate.globe.spots_within(valley_radius, center) {
    bite = strength * ease(valley_radius, 0.01, distance(@agate.globe.places[spot], center))
    @wear_down(spot, @heights[spot] / (1.0 + bite * @heights[spot]))
  }
}

// Takes off all that stands above a shallow dish, whose lowest point is `height` over `center`.
pub fn Stone.shear(edit self, center: Vec, reach: F64, height: F64) {
  claim is_worn_from(self, old self)

  for spot in @agate.globe.spots_within(reach, center) {
    out = distance(@agate.globe.places[spot], center) / reach

    // The dish turns up steeply at its rim, so that the cut doesn't end in a cliff.
    @wear_down(spot, height + 0.05 * out.powi(2) + 0.15 * out.powi(6))
  }
}

// The slurry lowers all the high ground by the fraction `lowering`, and takes the fraction
// `rounding` off whatever stands above its neighbors. It never fills a hollow.
pub fn Stone.polish(edit self, lowering: F64, rounding: F64) {
  claim is_worn_from(self, old self)

  for spot in 0..@heights.size {
    height = @heights[spot]
    excess = max(height - polished_height, 0.0)
    sharpness = max(height - @height_around(spot), 0.0)
    @wear_down(spot, height - lowering * excess - rounding * sharpness)
  }
}

pub fn Stone.height_around(self, spot: Int) -> F64 {
  neighbors = @agate.globe.neighbors[spot]
  var total = 0.0
  for other in neighbors { total += @heights[other] }
  total / F64(neighbors.size)
}

// Every change to a stone goes through here.
fn Stone.wear_down(edit self, spot: Int, height: F64) {
  claim is_worn_from(self, old self)

  if height < @heights[spot] { @heights[spot] = max(height, 0.0) }
}
