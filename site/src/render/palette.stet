// The colors of the paper that a stone seems to be cut from.
import ../rules/bands
import ./quick

// A pixel's bytes are red, green, blue and alpha, from the lowest up.
pub type Pixel = u32

// The rind is the top sheet, and band n is sheet n + 1.
pub const rind_sheet = 0
pub const last_sheet = bands.pupil + 1

const rind = 0xa7a8ad
const smoke = 0xb8b4ac

// The walls are lined with rust, cream and smoky blue, over and over.
const wall_colors = [
  0xeadfc8, 0x9fb6c4, 0x6b8aa3, 0x48627e, 0xf3e7cd, 0xe2b48a, 0xc9703f, 0xa5472a, 0xc35f35,
  0x7d3122, 0xf1e4cb, 0xc3d0d4, 0x8ca7ba, 0x587692, 0x384e6a, 0x7f9bb0, 0xf7efdc, 0xbd5c34,
]

// No wall is gold, so gold always means an eye.
const ring_colors = [
  0xd9961c, 0xfbd168, 0xe3a227, 0xffe49a, 0xf0b636, 0xcf8016, 0x8a4410, 0xfffaf0, 0x15161f,
]

const shades = 256

// A sheet has its own color at this shade, and is brighter above it.
const full_light = 200.0

// It holds every sheet's color in every light, so that painting a pixel is one lookup.
pub type Palette { pixels: List<Pixel> }

pub fn Palette.of_agate() -> Palette {
  walls = List.filled_by(bands.first_ring, wall_color)
  Palette.of([rind] + walls + ring_colors)
}

// The colors get richer toward the inside, so no two bands look just alike.
fn wall_color(band: Int) -> Int {
  haze = 0.6 * F64(bands.first_ring - band) / F64(bands.first_ring)
  Int(mix(u32(wall_colors[band % wall_colors.size]), smoke, haze))
}

// The colors are written as in CSS, and repeat if there are fewer of them than sheets.
pub fn Palette.of(colors: [Int]) -> Palette {
  Palette {
    pixels: List.filled_by((last_sheet + 1) * shades, at => {
      in_light(colors[at / shades % colors.size], F64(at % shades) / full_light)
    }),
  }
}

pub inline fn Palette.pixel(self, sheet: Int, light: F64) -> Pixel {
  @pixels[sheet * shades + quick.round_within(light * full_light, shades - 1)]
}

// Red fades first and blue last, so shadows are cool and highlights are warm.
fn in_light(color: Int, light: F64) -> Pixel {
  red = channel(color >> 16, light * 1.02, 14.0 * (1.0 - light))
  green = channel(color >> 8, light, 16.0 * (1.0 - light))
  blue = channel(color, 0.06 + light * 0.91, 34.0 * (1.0 - light))
  red | (green << 8) | (blue << 16) | 0xff000000
}

fn channel(bits: Int, gain: F64, glow: F64) -> u32 {
  u32((F64(bits & 0xff) * gain + glow).to_int_clamped(0, 255))
}

// Mixes two channels at a time, which have room between them for the products.
pub inline fn mix(from: Pixel, to: Pixel, fraction: F64) -> Pixel {
  part = u32(quick.round_within(fraction * 256.0, 256))
  rest = 256 - part
  red_blue = (from & 0x00ff00ff) *% rest +% (to & 0x00ff00ff) *% part
  green_alpha = ((from >> 8) & 0x00ff00ff) *% rest +% ((to >> 8) & 0x00ff00ff) *% part
  ((red_blue >> 8) & 0x00ff00ff) | (green_alpha & 0xff00ff00)
}

expect bands.first_ring + ring_colors.size == last_sheet
expect mix(0xff204060, 0x01a04000, 0.5) == 0x80604030
expect mix(0xffffffff, 0, 0.0) == 0xffffffff and mix(0, 0xffffffff, 1.0) == 0xffffffff

test "only an eye's outer rings are gold" {
  colors = Palette.of_agate()
  for sheet in 0..=last_sheet {
    pixel = Int(colors.pixel(sheet, 1.0))
    (red, green, blue) = (pixel & 0xff, (pixel >> 8) & 0xff, (pixel >> 16) & 0xff)
    expect (red > green > blue + 60) == (bands.first_ring < sheet <= bands.first_ring + 6)
  }
}
