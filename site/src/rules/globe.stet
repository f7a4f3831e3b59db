// An even net of triangles over the sphere, with no seams or poles. Its corners are called "spots",
// and everything that's known about a stone is kept in lists with an item for each spot.
import ./sphere { Vec, distance, unit, vec }

// The spots go counterclockwise, as seen from outside.
pub data Triangle { a: Int, b: Int, c: Int }

// Spots are grouped in regions, so that a search or a camera can skip most of them at once.
pub data Region { center: Vec, reach: F64, spots: List<Int>, triangles: List<Triangle> }

pub type Globe {
  pub readonly places: List<Vec>,
  pub readonly neighbors: List<List<Int>>,
  pub readonly regions: List<Region>,
}

const most_regions = 320

// The page's stones have this detail, and tests use less to be quick. A saved pebble has a height
// for each spot, so changing it would make every one of them unreadable.
pub const full_detail = 6

// An icosahedron has 12 corners, and each split adds one for every edge.
pub const full_spot_count = 10 * 4.pow(full_detail) + 2

// Starts with an icosahedron, and splits each triangle in four `detail` times.
pub fn Globe.new(detail: Int) -> Globe {
  var places = icosahedron_corners(), triangles = icosahedron_faces(places)
  for _ in 0..detail { triangles = split(triangles, edit places) }

  Globe {
    neighbors: neighbors_in(triangles, places.size),
    regions: regions_of(triangles, places),
    places,
  }
}

pub fn Globe.spots_within(self, reach: F64, center: Vec) -> List<Int> {
  claim every spot in result {
    @places.get(spot) is some(place) and distance(place, center) <= reach
  }

  var found = List<Int>()
  for region in @regions {
    if distance(region.center, center) > region.reach + reach { continue }
    for spot in region.spots {
      if distance(@places[spot], center) <= reach { found.push(spot) }
    }
  }

  found
}

// Walks from spot to spot toward the place, until no neighbor is nearer.
pub fn Globe.nearest_spot(self, place: Vec) -> Int {
  var spot = 0
  loop {
    next = @neighbors[spot].max_by(other => @places[other].dot(place)) else return spot
    if not (@places[next].dot(place) > @places[spot].dot(place)) { return spot }
    spot = next
  }
}

fn icosahedron_corners() -> List<Vec> {
  golden = (1.0 + 5.0.sqrt()) / 2.0
  var corners = List<Vec>()
  for short in [-1.0, 1.0] {
    for long in [-golden, golden] {
      corners.extend([vec(0.0, short, long), vec(short, long, 0.0), vec(long, 0.0, short)])
    }
  }

  corners.map(unit)
}

// A face is any three corners that are all next to each other.
fn icosahedron_faces(corners: [Vec]) -> List<Triangle> {
  var faces = List<Triangle>()
  for a, p in corners {
    for b, q in corners {
      for c, r in corners {
        are_adjacent = p.dot(q) > 0.0 and q.dot(r) > 0.0 and r.dot(p) > 0.0
        is_counterclockwise = p.cross(q).dot(r) > 0.1
        if a < min(b, c) and are_adjacent and is_counterclockwise {
          faces.push(Triangle { a, b, c })
        }
      }
    }
  }

  faces
}

// A triangle's four parts stay together in the list, so a run of triangles is a compact region.
fn split(triangles: [Triangle], edit places: List<Vec>) -> List<Triangle> {
  var midpoints = Map<(Int, Int), Int>(), parts = List<Triangle>()
  for triangle in triangles {
    Triangle { a, b, c } = triangle
    ab = midpoint(a, b, edit midpoints, edit places)
    bc = midpoint(b, c, edit midpoints, edit places)
    ca = midpoint(c, a, edit midpoints, edit places)
    parts.push(Triangle { a, b: ab, c: ca })
    parts.push(Triangle { a: ab, b, c: bc })
    parts.push(Triangle { a: ca, b: bc, c })
    parts.push(Triangle { a: ab, b: bc, c: ca })
  }

  parts
}

fn midpoint(a: Int, b: Int, edit known: Map<(Int, Int), Int>, edit places: List<Vec>) -> Int {
  spot = known.get_or_insert((min(a, b), max(a, b)), places.size)
  if spot == places.size { places.push(unit(places[a] + places[b])) }
  spot
}

fn neighbors_in(triangles: [Triangle], spot_count: Size) -> List<List<Int>> {
  var neighbors = List.filled(spot_count, List<Int>())
  for triangle in triangles {
    neighbors[triangle.a].push(triangle.b)
    neighbors[triangle.b].push(triangle.c)
    neighbors[triangle.c].push(triangle.a)
  }

  neighbors
}

// A spot on a border belongs to the first region that touches it.
fn regions_of(triangles: [Triangle], places: [Vec]) -> List<Region> {
  var is_taken = List.filled(places.size, false), regions = List<Region>()
  for run in triangles.chunks(triangles.size.ceil_div(most_regions)) {
    corners = run.flat_map(triangle => [triangle.a, triangle.b, triangle.c])
    center = sphere.middle(corners.map(spot => places[spot]))
    var region = Region { center, reach: 0.0, spots: [], triangles: run }
    for spot in corners {
      region.reach = max(region.reach, distance(center, places[spot]))
      if not is_taken[spot] { region.spots.push(spot) }
      is_taken[spot] = true
    }

    regions.push(region)
  }

  regions
}
