import ../render/palette { Palette }

// This is WCAG's measure, by which a graphic needs 3.
fn contrast(one: [Int], other: [Int]) -> F64 {
  (first, second) = (luminance(one) + 0.05, luminance(other) + 0.05)
  max(first / second, second / first)
}

fn luminance(color: [Int]) -> F64 {
  linear = color.map(channel => {
    part = F64(channel) / 255.0
    if part <= 0.04045 { part / 12.92 } else { ((part + 0.055) / 1.055).pow(2.4) }
  })

  0.2126 * linear[0] + 0.7152 * linear[1] + 0.0722 * linear[2]
}

fn channels(css: Str) -> List<Int> {
  [1, 3, 5].map(at => css[at..at + 2].parse_digits(16) else panic("it's written in hex"))
}

test "the arrow's gold or its edge stands out on the rind and on every band, in any light" {
  colors = Palette.of_agate()
  for sheet in 0..=palette.last_sheet {
    for tenths in 0..=13 {
      pixel = Int(colors.pixel(sheet, F64(tenths) / 10.0))
      rock = [pixel & 0xff, (pixel >> 8) & 0xff, (pixel >> 16) & 0xff]
      expect max(contrast(channels(gold), rock), contrast(channels(shapes.ink), rock)) >= 3.0
    }
  }
}
