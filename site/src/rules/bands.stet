// What everyone knows about agates, the rivals included. Bands are numbered from the outside in.
// The first ones line the stone's walls, and the last ones are only found as the rings of an eye.
pub type Band = Int where 0 <= it <= pupil

pub const first_ring = 64
pub const pupil = 72

pub const ring_width = 0.016
pub const pupil_radius = 2.0 * ring_width
pub const eye_radius = pupil_radius + F64(pupil - first_ring) * ring_width

// A "level" is a band's number with a fraction, which says how far through that band a point is.
pub fn at_level(level: F64) -> Band { level.to_int_clamped(0, pupil) }

expect [-0.5, 0.9, 17.99, 18.0, 90.0].map(level => Int(at_level(level))) == [0, 0, 17, 18, 72]
