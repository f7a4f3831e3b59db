// The agate as it grew, which is a solid that no race can change. Under each spot is a column of
// rock that stands on a smooth heart, too hard to wear. Heights are measured up from that heart.
import random { Rng }
import extra/perlin
import ./bands
import ./globe { Globe }
import ./sphere { Vec, distance, ease }

pub const eye_count = 9

// An eye is a flattened ball that's centered on the heart's surface.
const eye_flattening = 1.6

// An eye bends the bands for this far around it.
const halo_width = 0.3

const wall_band_thickness = 0.01
const lowland_height = 0.11

pub type Height = F64 where 0.0 <= it <= 1.0

type Column {
  heart_radius: F64,
  skin: Height,

  // This would be the level at the heart, if there were no eyes.
  wall_level: F64,
  distance_to_eye: F64,
}

// A pupil shows at this spot once the rock there is this low.
pub data PupilTop { spot: Int, height: F64 }

pub type Agate {
  pub readonly globe: Globe,

  // Each eye is centered under one of these spots.
  pub readonly eyes: List<Int>,

  // For each eye, this has all the spots that its pupil lies under.
  pub readonly pupils: List<List<PupilTop>>,
  columns: List<Column>,
}

pub fn Agate.new(seed: Int, detail: Int) -> Agate {
  var rng = random.new(seed)
  globe = Globe(detail)
  eyes = scatter_eyes(edit rng).map(place => globe.nearest_spot(place))
  eye_places = eyes.map(spot => globe.places[spot])
  long_axis = sphere.random_place(edit rng)
  pattern = rng.next()
  columns = globe.places.map(place => Column {
    heart_radius: heart_radius_at(place, long_axis, pattern),
    skin: skin_at(place, pattern),
    wall_level: wall_level_at(place, pattern),
    distance_to_eye: distance_to_nearest(place, eye_places),
  })

  Agate { pupils: eye_places.map(place => pupil_at(place, globe)), globe, eyes, columns }
}

// Each height is a hair inside the pupil, so that rounding can't leave it in the ring above.
fn pupil_at(center: Vec, globe: Globe) -> List<PupilTop> {
  globe.spots_within(bands.pupil_radius, center).map(spot => {
    across = distance(globe.places[spot], center)
    up = (bands.pupil_radius.powi(2) - across.powi(2)).sqrt()
    PupilTop { spot, height: up / eye_flattening - 1e-9 }
  })
}

// Far from an eye the bands lie in gentle folds. Nearer in, they bend more and more to wrap it.
pub fn Agate.level(self, spot: Int, height: F64) -> F64 {
  column = @columns[spot]
  (across, up) = (column.distance_to_eye, height * eye_flattening)
  gap = (across * across + up * up).sqrt() - bands.eye_radius
  if gap < 0.0 { return F64(bands.first_ring) - gap / bands.ring_width }

  wall_level = column.wall_level - height / wall_band_thickness
  closeness = max(1.0 - gap / halo_width, 0.0)
  wall_level + (F64(bands.first_ring) - wall_level) * closeness * (0.6 + 0.4 * closeness)
}

pub fn Agate.skin(self, spot: Int) -> Height { @columns[spot].skin }

pub fn Agate.heart_radius(self, spot: Int) -> F64 { @columns[spot].heart_radius }

pub fn Agate.eye_place(self, eye: Int) -> Vec { @globe.places[@eyes[eye]] }

// Each eye takes the loneliest of several places, which keeps them apart without making a pattern.
fn scatter_eyes(edit rng: Rng) -> List<Vec> {
  var eyes = List<Vec>()
  while eyes.size < eye_count {
    candidates = List.filled_by(12, _ => sphere.random_place(edit rng))
    loneliest = candidates.max_by(place => distance_to_nearest(place, eyes)) else continue
    if distance_to_nearest(loneliest, eyes) > 0.6 { eyes.push(loneliest) }
  }

  eyes
}

fn distance_to_nearest(place: Vec, others: [Vec]) -> F64 {
  var nearest = 2.0
  for other in others { nearest = min(nearest, distance(place, other)) }
  nearest
}

fn heart_radius_at(place: Vec, long_axis: Vec, pattern: u64) -> F64 {
  0.84 + 0.17 * place.dot(long_axis).powi(2) + 0.045 * noise(place, 1.9, pattern)
}

fn skin_at(place: Vec, pattern: u64) -> Height {
  rubble = 0.05 * crags(place, 0.14, pattern +% 3)
  lowland_height + mountains_at(place, pattern) + rubble
}

fn mountains_at(place: Vec, pattern: u64) -> F64 {
  ranges = ease(-0.9, 0.4, noise(place, 0.9, pattern +% 1))
  0.21 * ranges * crags(place, 0.33, pattern +% 2)
}

// The bands arch up inside each mountain, so shearing one off shows rings. This stays under
// `bands.first_ring`, which only an eye reaches.
fn wall_level_at(place: Vec, pattern: u64) -> F64 {
  47.0 + 11.0 * noise(place, 1.5, pattern +% 4) + 24.0 * mountains_at(place, pattern)
}

fn noise(place: Vec, size: F64, seed: u64) -> F64 {
  perlin.Noise { grid_spacing: size, seed }.sample_3d(place.x, place.y, place.z)
}

// Each cell of the noise is a crag, whose sides slope down to the cracks between cells.
fn crags(place: Vec, size: F64, seed: u64) -> F64 {
  cell = perlin.CellularNoise { grid_spacing: size, seed }.sample_3d(place.x, place.y, place.z)
  min((cell.second_distance - cell.distance) / size, 1.0)
}
