// What everyone knows about agates, the rivals included. Bands are numbered from the outside in.
// The first ones line the stone's walls, and the last ones are only found as the rings of an eye.
pub type Band = Int where 0 <= it <= pupil

pub const first_ring = 18
pub const pupil = 27

// This is how far apart the bands are where they curve around an eye.
pub const ring_width = 0.016

// A "level" is a band's number with a fraction, which says how far through that band a point is.
pub fn at_level(level: F64) -> Band { level.to_int_clamped(0, pupil) }

// The level at this distance from the center of an eye. The pupil is two bands in radius.
pub fn level_around_eye(distance: F64) -> F64 { F64(pupil + 2) - distance / ring_width }

expect [-0.5, 0.9, 17.99, 18.0, 40.0].map(level => Int(at_level(level))) == [0, 0, 17, 18, 27]
