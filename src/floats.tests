// The textbook's formulas in floating point, which share nothing with the code.
import ./profile { Point, Profile }

// The meters that a point has to spare.
pub fn textbook_margin(profile: Profile, point: Point, k: F64) -> F64 {
  (length, d1) = (F64(profile.length_m), F64(point.distance_m))
  top_a = F64(profile.tower_a.ground_m) + F64(profile.tower_a.antenna_m)
  top_b = F64(profile.tower_b.ground_m) + F64(profile.tower_b.antenna_m)
  beam = top_a + (top_b - top_a) * d1 / length
  bulge = d1 * (length - d1) / (2.0 * k * 6_371_000.0)
  wavelength = 299.792458 / F64(profile.frequency_mhz)
  radius = (wavelength * d1 * (length - d1) / length).sqrt()
  beam - F64(point.ground_m) - bulge - 0.6 * radius
}
