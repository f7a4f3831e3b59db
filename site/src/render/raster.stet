// A picture that triangles are painted into a pixel at a time, the nearer ones hiding the rest.
import vectors { vec2 }
import ../rules/sphere { Vec, unit }
import ./camera { Point }
import ./palette { Palette, Pixel, mix }
import ./paper { Edges, Sample }
import ./quick

pub data Corner { point: Vec, height: F64, at: Point, sample: Sample }

pub type Raster {
  pub readonly width: Int = 0,
  pub readonly height: Int = 0,

  // These are laid out as a canvas's ImageData is.
  pub readonly bytes: List<u8> = [],

  // This is 0 where nothing has been painted.
  nearness: List<F32> = [],
}

pub fn Raster.new() -> Raster { Raster {} }

pub fn Raster.wipe(edit self, width: Int, height: Int) {
  @width = width
  @height = height
  @bytes.clear()
  @bytes.grow_by(width * height * 4, 0)
  @nearness.clear()
  @nearness.grow_by(width * height, 0.0)
}

pub fn Raster.size(self) -> Point { vec2(F64(@width), F64(@height)) }

pub fn Raster.pixel(self, x: Int, y: Int) -> Pixel { @bytes.load_le32((y * @width + x) * 4) }

// How far off the nearest thing at a point is. That's infinite outside the picture, or in its sky.
pub fn Raster.distance_at(self, at: Point) -> F64 {
  if not (0.0 <= at.x < F64(@width) and 0.0 <= at.y < F64(@height)) { return F64.infinity() }
  1.0 / F64(@nearness[at.y.to_int_clamped() * @width + at.x.to_int_clamped()])
}

// A triangle that faces away is left out. `shadow_length` is in pixels, at a distance of 1.
pub fn Raster.paint(
  edit self,
  a: Corner,
  b: Corner,
  c: Corner,
  colors: Palette,
  sun: Vec,
  shadow_length: F64,
) {
  if not ((b.at - a.at).cross(c.at - a.at) < 0.0) { return }
  (top, middle, bottom) = top_to_bottom(a.at, b.at, c.at)
  (first_row, end_row) = (first_pixel_from(top.y, @height), first_pixel_from(bottom.y, @height))
  if first_row >= end_row { return }

  (across, down) = changes_per_pixel(a, b, c)
  edges = Edges(across, down, shadow_length * a.sample.nearness)
  facet_light = light_on_facet(a, b, c, sun)
  (long, upper, lower) = (side(top, bottom), side(top, middle), side(middle, bottom))
  for row in first_row..end_row {
    y = F64(row)
    one_end = first_pixel_from(long.x_at(y), @width)
    other_end = first_pixel_from(if y < middle.y { upper.x_at(y) } else { lower.x_at(y) }, @width)
    (first, end) = (min(one_end, other_end), max(one_end, other_end))
    var sample = a.sample + across * (F64(first) - a.at.x) + down * (y - a.at.y)
    for at in row * @width + first..row * @width + end {
      if F32(sample.nearness) > @nearness[at] {
        @nearness[at] = F32(sample.nearness)
        @bytes.store_le32(at * 4, paper.color(sample, edges, facet_light, colors))
      }

      sample += across
    }
  }
}

inline fn top_to_bottom(a: Point, b: Point, c: Point) -> (Point, Point, Point) {
  (high, low) = if a.y < b.y { (a, b) } else { (b, a) }
  if c.y < high.y { (c, high, low) } else if c.y < low.y { (high, c, low) } else { (high, low, c) }
}

// How a triangle's Sample changes for a step to the right, and for a step down.
inline fn changes_per_pixel(a: Corner, b: Corner, c: Corner) -> (Sample, Sample) {
  (ab, ac) = (b.at - a.at, c.at - a.at)
  per_area = 1.0 / ab.cross(ac)
  (to_b, to_c) = ((b.sample - a.sample) * per_area, (c.sample - a.sample) * per_area)
  (to_b * ac.y - to_c * ab.y, to_c * ab.x - to_b * ac.x)
}

// Peaks are paler than the cracks between them, which helps the eye to make out the land.
fn light_on_facet(a: Corner, b: Corner, c: Corner, sun: Vec) -> F64 {
  normal = unit((b.point - a.point).cross(c.point - a.point))
  paper.sunlight(normal, sun) * (0.42 + 0.85 * (a.height + b.height + c.height))
}

inline fn first_pixel_from(position: F64, limit: Int) -> Int {
  quick.round_within(position.ceil(), limit)
}

// A side is always measured from its upper end, so the two triangles that share it round it the
// same way, and leave no gap.
type Side { top: Point, lean: F64 }

inline fn side(top: Point, bottom: Point) -> Side {
  Side { top, lean: (bottom.x - top.x) / (bottom.y - top.y) }
}

inline fn Side.x_at(self, y: F64) -> F64 { @top.x + (y - @top.y) * @lean }

// Smooths the stair steps along each skyline, which is wherever the distance jumps.
pub fn Raster.soften_outlines(edit self) {
  for y in 1..@height - 1 {
    for x in 1..@width - 1 {
      at = y * @width + x
      around =
        @nearness[at - 1] + @nearness[at + 1] + @nearness[at - @width] + @nearness[at + @width]
      if around >= @nearness[at] * 3.97 { continue }
      sideways = mix(@pixel_beside(x - 1, y, at), @pixel_beside(x + 1, y, at), 0.5)
      upright = mix(@pixel_beside(x, y - 1, at), @pixel_beside(x, y + 1, at), 0.5)
      @bytes.store_le32(at * 4, mix(sideways, upright, 0.5))
    }
  }
}

// The sky counts as a clear copy of the pixel at `own`, since mixing in its black would leave a
// line.
fn Raster.pixel_beside(self, x: Int, y: Int, own: Int) -> Pixel {
  if @pixel(x, y) == 0 { @bytes.load_le32(own * 4) & 0x00ffffff } else { @pixel(x, y) }
}
