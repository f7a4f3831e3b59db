// Wasm's own conversion of a float takes care over NaN and overflow, which is slow to do for
// every pixel. These suit the modest numbers that a picture has.

// Adding this to a small number leaves no room for a fraction, so its low bits are a whole number.
const rounder = 6755399441055744.0

pub inline fn round(x: F64) -> Int { Int(i32.wrap((x + rounder).bits())) }

pub inline fn round_within(x: F64, limit: Int) -> Int { min(max(round(x), 0), limit) }

test "it rounds as the ordinary conversion does" (eighths: i32) {
  x = F64(eighths) / 8.0
  expect round(x) == x.round_half_even().to_int_clamped()
  expect round_within(x, 255) == x.round_half_even().to_int_clamped(0, 255)
}
