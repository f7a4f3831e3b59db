import vectors { vec2 }
import ../rules/sphere { north, vec }

const bare = Sample {
  nearness: 1.0,
  level: 4.5,
  depth_under_rind: 1.0,
  light: 1.0,
  shade: 1.0,
  shine: 0.0,
}

fn corner(at: Point, sample: Sample) -> Corner {
  Corner { point: vec(at.x, -at.y, 0.0), height: 0.2, at, sample }
}

fn blank() -> Raster {
  var raster = Raster()
  raster.wipe(40, 10)
  raster
}

// Paints a sheet that goes evenly from one sample at x = 0 to another at x = 40.
fn cover(edit raster: Raster, left: Sample, right: Sample) {
  (a, b) = (corner(vec2(0.0, -3.0), left), corner(vec2(0.0, 17.0), left))
  (c, d) = (corner(vec2(40.0, 17.0), right), corner(vec2(40.0, -3.0), right))
  raster.paint(a, b, c, Palette.of_agate(), north, 6.0)
  raster.paint(a, c, d, Palette.of_agate(), north, 6.0)
}

fn lit(sheet: Int) -> Pixel { Palette.of_agate().pixel(sheet, 1.0) }

fn red(pixel: Pixel) -> u32 { pixel & 0xff }

test "two triangles that share a side leave no gap" {
  var raster = blank()
  cover(edit raster, bare, bare)
  for y in 0..10 {
    for x in 0..40 { expect raster.pixel(x, y) == lit(5) }
  }
}

test "the nearer rock shows, whichever is painted first" {
  var raster = blank()
  near = Sample { ..bare, nearness: 2.0, level: 9.5 }
  for sample in each([bare, near], [near, bare]) { cover(edit raster, sample, sample) }
  expect raster.pixel(20, 5) == lit(10)
  expect raster.distance_at(vec2(20.0, 5.0)) == 0.5
  expect raster.distance_at(vec2(40.0, 5.0)) == F64.infinity()
}

test "each band casts a little shadow on the next one in" {
  var raster = blank()
  cover(edit raster, Sample { ..bare, level: 2.0 }, Sample { ..bare, level: 4.0 })
  expect raster.pixel(17, 5) == lit(3) and raster.pixel(30, 5) == lit(4)
  expect red(raster.pixel(21, 5)) < red(raster.pixel(23, 5)) < red(lit(4))
}

test "the rind hides the bands under it" {
  var raster = blank()
  cover(edit raster, Sample { ..bare, depth_under_rind: -1.0 }, bare)
  expect raster.pixel(10, 5) == Palette.of_agate().pixel(palette.rind_sheet, 1.1 * 0.93)
    and raster.pixel(35, 5) == lit(5)
}

test "a triangle that faces away isn't painted, and one that faces us gets a soft outline" {
  var raster = blank()
  corners = [vec2(0.0, 0.0), vec2(0.0, 10.0), vec2(10.0, 10.0)].map(at => corner(at, bare))
  raster.paint(corners[0], corners[2], corners[1], Palette.of_agate(), north, 6.0)
  expect raster.bytes.all(byte => byte == 0)
  raster.paint(corners[0], corners[1], corners[2], Palette.of_agate(), north, 6.0)
  raster.soften_outlines()
  expect raster.pixel(2, 5) == lit(5) and raster.pixel(6, 5) == 0
  expect 64 < raster.pixel(4, 5) >> 24 < 192
}
