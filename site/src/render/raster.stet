// A picture that triangles are painted into a pixel at a time, the nearer ones hiding the rest.
import ../rules/sphere { Vec, unit }
import ./camera { Point }
import ./palette { Palette, Pixel, mix }
import ./paper { Edges, Sample }

pub data Corner { point: Vec, height: F64, at: Point, sample: Sample }

pub type Raster {
  pub readonly width: Int = 0,
  pub readonly height: Int = 0,

  // These are laid out as a canvas's ImageData is.
  pub readonly bytes: List<u8> = [],

  // This is 0 where nothing has been painted.
  nearness: List<F32> = [],
}

pub fn Raster.new() -> Raster { Raster {} }

pub fn Raster.wipe(edit self, width: Int, height: Int) {
  @width = width
  @height = height
  @bytes.clear()
  @bytes.grow_by(width * height * 4, 0)
  @nearness.clear()
  @nearness.grow_by(width * height, 0.0)
}

pub fn Raster.pixel(self, x: Int, y: Int) -> Pixel { @bytes.load_le32((y * @width + x) * 4) }

// How far off the nearest thing at a point is. That's infinite outside the picture, or in its sky.
pub fn Raster.distance_at(self, at: Point) -> F64 {
  if not (0.0 <= at.x < F64(@width) and 0.0 <= at.y < F64(@height)) { return F64.infinity() }
  1.0 / F64(@nearness[at.y.to_int_clamped() * @width + at.x.to_int_clamped()])
}

// A triangle that faces away is left out. `shadow_length` is in pixels, at a distance of 1.
pub fn Raster.paint(
  edit self,
  a: Corner,
  b: Corner,
  c: Corner,
  colors: Palette,
  sun: Vec,
  shadow_length: F64,
) {
  (ab, ac) = (b.at - a.at, c.at - a.at)
  area = ab.cross(ac)
  (low, high) = (a.at.min(b.at).min(c.at), a.at.max(b.at).max(c.at))
  (top, bottom) = (first_pixel_from(low.y, @height), first_pixel_from(high.y, @height))
  if not (area < 0.0) or top >= bottom or high.x < 0.0 or low.x > F64(@width) { return }

  (to_b, to_c) = ((b.sample - a.sample) * (1.0 / area), (c.sample - a.sample) * (1.0 / area))
  across = to_b * ac.y - to_c * ab.y
  down = to_c * ab.x - to_b * ac.x
  edges = Edges(across, down, shadow_length * a.sample.nearness)
  facet_light = light_on_facet(a, b, c, sun)
  sides = [side(a.at, b.at), side(b.at, c.at), side(c.at, a.at)]
  for y in top..bottom {
    (left, right) = span(sides, F64(y), low.x, high.x)
    (first, end) = (first_pixel_from(left, @width), first_pixel_from(right, @width))
    var sample = a.sample + across * (F64(first) - a.at.x) + down * (F64(y) - a.at.y)
    for at in y * @width + first..y * @width + end {
      if F32(sample.nearness) > @nearness[at] {
        @nearness[at] = F32(sample.nearness)
        @bytes.store_le32(at * 4, paper.color(sample, edges, facet_light, colors))
      }

      sample += across
    }
  }
}

// Peaks are paler than the cracks between them, which helps the eye to make out the land.
fn light_on_facet(a: Corner, b: Corner, c: Corner, sun: Vec) -> F64 {
  normal = unit((b.point - a.point).cross(c.point - a.point))
  paper.sunlight(normal, sun) * (0.42 + 0.85 * (a.height + b.height + c.height))
}

inline fn first_pixel_from(position: F64, limit: Int) -> Int {
  position.ceil().to_int_clamped(0, limit)
}

// A side is always measured from its upper end, so the two triangles that share it round it the
// same way, and leave no gap.
type Side { top: Point, lean: F64, kind: SideKind }
type SideKind = left | right | flat

inline fn side(from: Point, to: Point) -> Side {
  if from.y == to.y { return Side { top: from, lean: 0.0, kind: :flat } }
  lean = (to.x - from.x) / (to.y - from.y)
  if from.y < to.y {
    Side { top: from, lean, kind: :left }
  } else {
    Side { top: to, lean, kind: :right }
  }
}

inline fn span(sides: [Side; 3], y: F64, leftmost: F64, rightmost: F64) -> (F64, F64) {
  var left = leftmost, right = rightmost
  for each_side in sides {
    x = each_side.top.x + (y - each_side.top.y) * each_side.lean
    if each_side.kind == :left and x > left { left = x }
    if each_side.kind == :right and x < right { right = x }
  }

  (left, right)
}

// Smooths the stair steps along each skyline, which is wherever the distance jumps.
pub fn Raster.soften_outlines(edit self) {
  for y in 1..@height - 1 {
    for x in 1..@width - 1 {
      at = y * @width + x
      around =
        @nearness[at - 1] + @nearness[at + 1] + @nearness[at - @width] + @nearness[at + @width]
      if around >= @nearness[at] * 3.97 { continue }
      sideways = mix(@pixel_beside(x - 1, y, at), @pixel_beside(x + 1, y, at), 0.5)
      upright = mix(@pixel_beside(x, y - 1, at), @pixel_beside(x, y + 1, at), 0.5)
      @bytes.store_le32(at * 4, mix(sideways, upright, 0.5))
    }
  }
}

// The sky counts as a clear copy of the pixel at `own`, since mixing in its black would leave a
// line.
fn Raster.pixel_beside(self, x: Int, y: Int, own: Int) -> Pixel {
  if @pixel(x, y) == 0 { @bytes.load_le32(own * 4) & 0x00ffffff } else { @pixel(x, y) }
}
