// The agate as it grew, which is a solid that no race can change. Under each spot is a column of
// rock that stands on a smooth heart, too hard to wear. Heights are measured up from that heart.
import random { Rng }
import extra/perlin
import ./bands
import ./globe { Globe }
import ./sphere { Vec, distance, ease }

pub const eye_count = 9

// An eye is a flattened ball that's centered on the heart's surface.
const eye_flattening = 1.6

// An eye's pupil shows once the rock over its center is this low.
pub const pupil_height = 0.018

const lowland_height = 0.11

pub type Height = F64 where 0.0 <= it <= 1.0

type Column {
  heart_radius: F64,
  skin: Height,

  // This many bands lie between the skin and the heart, where no eye disturbs them.
  wall_bands: F64,
  distance_to_eye: F64,
}

pub type Agate {
  pub readonly globe: Globe,

  // Each eye is centered under one of these spots.
  pub readonly eyes: List<Int>,
  columns: List<Column>,
}

pub fn Agate.new(seed: Int, detail: Int) -> Agate {
  var rng = random.new(seed)
  globe = Globe(detail)
  eyes = scatter_eyes(edit rng).map(place => globe.nearest_spot(place))
  eye_places = eyes.map(spot => globe.places[spot])
  long_axis = sphere.random_place(edit rng)
  pattern = rng.next()
  columns = globe.places.map(place => Column {
    heart_radius: heart_radius_at(place, long_axis, pattern),
    skin: skin_at(place, pattern),
    wall_bands: wall_bands_at(place, pattern),
    distance_to_eye: distance_to_nearest(place, eye_places),
  })

  Agate { globe, eyes, columns }
}

// The bands echo the skin's shape, except where an eye's rings push through them.
pub fn Agate.level(self, spot: Int, height: F64) -> F64 {
  column = @columns[spot]
  (across, up) = (column.distance_to_eye, height * eye_flattening)
  wall_level = column.wall_bands * (1.0 - height / column.skin)
  max(wall_level, bands.level_around_eye((across * across + up * up).sqrt()))
}

pub fn Agate.skin(self, spot: Int) -> Height { @columns[spot].skin }

pub fn Agate.heart_radius(self, spot: Int) -> F64 { @columns[spot].heart_radius }

pub fn Agate.eye_place(self, eye: Int) -> Vec { @globe.places[@eyes[eye]] }

// Each eye takes the loneliest of several places, which keeps them apart without making a pattern.
fn scatter_eyes(edit rng: Rng) -> List<Vec> {
  var eyes = List<Vec>()
  while eyes.size < eye_count {
    candidates = List.filled_by(12, _ => sphere.random_place(edit rng))
    loneliest = candidates.max_by(place => distance_to_nearest(place, eyes)) else continue
    if distance_to_nearest(loneliest, eyes) > 0.6 { eyes.push(loneliest) }
  }

  eyes
}

fn distance_to_nearest(place: Vec, others: [Vec]) -> F64 {
  var nearest = 2.0
  for other in others { nearest = min(nearest, distance(place, other)) }
  nearest
}

fn heart_radius_at(place: Vec, long_axis: Vec, pattern: u64) -> F64 {
  0.84 + 0.17 * place.dot(long_axis).powi(2) + 0.045 * noise(place, 1.9, pattern)
}

// Each cell of the noise is a crag, whose sides slope down to the cracks between cells.
fn skin_at(place: Vec, pattern: u64) -> Height {
  ranges = ease(-0.6, 0.4, noise(place, 0.9, pattern +% 1))
  mountains = 0.2 * ranges * crags(place, 0.36, pattern +% 2)
  rubble = 0.035 * crags(place, 0.12, pattern +% 3)
  lowland_height + mountains + rubble
}

// This stays under `bands.first_ring`, so that a ring's color always means an eye.
fn wall_bands_at(place: Vec, pattern: u64) -> F64 { 13.5 + 4.4 * noise(place, 0.8, pattern +% 4) }

fn noise(place: Vec, size: F64, seed: u64) -> F64 {
  perlin.Noise { grid_spacing: size, seed }.sample_3d(place.x, place.y, place.z)
}

fn crags(place: Vec, size: F64, seed: u64) -> F64 {
  cell = perlin.CellularNoise { grid_spacing: size, seed }.sample_3d(place.x, place.y, place.z)
  min((cell.second_distance - cell.distance) / size, 1.0)
}
