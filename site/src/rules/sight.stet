// All that a rival is ever told. A Sight holds nothing of the agate, so there's no way to peek.
import ./bands { Band }
import ./globe { Globe }
import ./sphere { Vec, distance }
import ./stone { Stone }

// This is about as far as the player's camera shows on a wide screen.
pub const range = 0.45

pub data Patch { place: Vec, band: Band }

pub data Sight {
  patches: List<Patch> = [],

  // These are the places of the knocks' shadows, the other grains that are diving, and the flags on
  // claimed eyes.
  shadows: List<Vec> = [],
  divers: List<Vec> = [],
  flags: List<Vec> = [],
}

pub fn exposed_patches(stone: Stone, from: Vec) -> List<Patch> {
  // Each patch is a spot in range, with the band that's exposed there.
  spec places = stone.agate.globe.places
  claim every patch in result { distance(patch.place, from) <= range }
  claim every patch in result {
    any spot, place in places {
      identical(patch.place, place) and stone.exposed_band(spot) == patch.band
    }
  }

  spots = stone.agate.globe.spots_within(range, from)
  patches_of(stone.agate.globe, spots.map(spot => (spot, stone.exposed_band(spot))))
}

// This is for the player's hints, which reach right round the stone.
pub fn all_exposed_patches(stone: Stone) -> List<Patch> {
  surface = List.filled_by(stone.heights.size, spot => (spot, stone.exposed_band(spot)))
  patches_of(stone.agate.globe, surface)
}

fn patches_of(globe: Globe, surface: [(Int, Band?)]) -> List<Patch> {
  surface.filter_map(((spot, exposed)) => exposed.map(band => Patch {
    place: globe.places[spot],
    band,
  }))
}

// Two stones that look alike give the same patches, whatever is buried in each.
pub proof fn buried_rock_is_unseen(one: Stone, other: Stone, from: Vec) {
  require identical(one.agate.globe, other.agate.globe)
  require every spot in one.agate.globe.spots_within(range, from) {
    one.exposed_band(spot) == other.exposed_band(spot)
  }

  claim if exposed_patches(one, from) returns first
      and exposed_patches(other, from) returns second {
    identical(first, second)
  }
}
