// Colors a pixel as if each band were a sheet of cut paper, lying on the next one in.
import vectors { vec2 }
import ../rules/bands { Band }
import ../rules/sphere { Vec }
import ./camera { Point }
import ./palette { Palette, Pixel, last_sheet, mix, rind_sheet }
import ./quick

const white: Pixel = 0xfff4fcff

// The light comes from the top left, so shadows fall this way.
const shadow_direction = vec2(0.55, 0.83)

// What the stone is like at one point of the picture. These all vary evenly across a triangle.
// `light` comes from the way the ground faces, and `shade` dims it under a shadow.
pub data Sample {
  nearness: F64,
  level: F64,
  depth_under_rind: F64,
  light: F64,
  shade: F64,
  shine: F64,
}

pub Sample is vector

// This is none for the rind.
pub spec fn band_shown(sample: Sample) -> Band? {
  if sample.depth_under_rind > 0.0 { bands.at_level(sample.level) } else { none }
}

// How the sheets' edges lie within one triangle.
pub type Edges { bands: Slope, rind: Slope }

type Slope { pixels_per_unit: F64, shadow_fade_per_pixel: F64 }

// `across` and `down` are how a Sample changes from one pixel to the next.
pub fn Edges.new(across: Sample, down: Sample, shadow_length: F64) -> Edges {
  Edges {
    bands: slope(vec2(across.level, down.level), shadow_length),
    rind: slope(vec2(across.depth_under_rind, down.depth_under_rind), shadow_length * 1.3),
  }
}

// An edge that faces away from the light casts the longest shadow, but never hides a whole band.
fn slope(inward: Point, shadow_length: F64) -> Slope {
  pixels_per_unit = 1.0 / (inward.length_squared() + 1e-18).sqrt()
  facing = 0.62 + 0.38 * inward.dot(shadow_direction) * pixels_per_unit
  width = min(shadow_length * facing, pixels_per_unit * 0.6)
  Slope { pixels_per_unit, shadow_fade_per_pixel: 1.0 / width }
}

// The rind is lit a whole triangle at a time, by `facet_light`, which makes it look chipped.
pub inline fn color(sample: Sample, edges: Edges, facet_light: F64, colors: Palette) -> Pixel {
  past_rind = sample.depth_under_rind * edges.rind.pixels_per_unit
  matte = if past_rind <= 0.0 {
    colors.pixel(rind_sheet, facet_light * sample.shade * rim_light(-past_rind))
  } else {
    band_color(sample, past_rind, edges, colors)
  }

  if sample.shine > 0.004 { mix(matte, white, sample.shine) } else { matte }
}

inline fn band_color(sample: Sample, past_rind: F64, edges: Edges, colors: Palette) -> Pixel {
  light = sample.light * sample.shade
  band = quick.round_within(sample.level.floor(), last_sheet - 1)
  past_edge = (sample.level - F64(band)) * edges.bands.pixels_per_unit
  rim = if band + 1 == last_sheet {
    1.0
  } else {
    rim_light(edges.bands.pixels_per_unit - past_edge)
  }

  shade = shadow(past_edge, edges.bands) * shadow(past_rind, edges.rind)
  own = colors.pixel(band + 1, light * rim * shade)

  // A pixel that an edge runs through takes some of the upper sheet's color.
  if past_rind < 1.0 {
    return mix(colors.pixel(rind_sheet, light * rim_light(0.0)), own, past_rind)
  }

  if past_edge < 1.0 {
    return mix(colors.pixel(band, light * rim_light(0.0)), own, past_edge)
  }

  own
}

pub fn sunlight(normal: Vec, sun: Vec) -> F64 { 0.52 + 0.58 * max(normal.dot(sun), -0.25) }

// A sheet's cut edge catches the light.
inline fn rim_light(pixels_from_edge: F64) -> F64 {
  if pixels_from_edge < 1.5 { 1.12 - 0.08 * pixels_from_edge } else { 1.0 }
}

inline fn shadow(pixels_past_edge: F64, edge: Slope) -> F64 {
  faded = pixels_past_edge * edge.shadow_fade_per_pixel
  if faded < 1.0 { 0.52 + 0.48 * faded * (2.0 - faded) } else { 1.0 }
}
