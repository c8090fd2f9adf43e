// Whether one point leaves 60% of the first Fresnel zone clear at a factor, with a margin to spare.
// critical_k.stet searches this for a link's factor, and margins.stet for its margin.
//
// For a point that is d1 from tower A and d2 from tower B, on a link of length D:
//
//     beam   = (top of A × d2 + top of B × d1) / D
//     bulge  = d1 × d2 / (2 × k × earth's radius)
//     radius = √(wavelength × d1 × d2 / D)
//
// and the point has a margin if beam − ground − bulge − margin ≥ 0.6 × radius. It's clear if it has
// a margin of 0. This is decided in whole numbers, so rounding never moves an answer.
part proofs/clearance

import big { Integer }
import ./fraction { Fraction, ratio }
import ./profile { Meters, Point, Profile, Tower }
import ./textbook { keeps_clearance, keeps_margin }

pub type K = Decimal(2)

// The register's range.
pub const lowest_factor: K = 0.01
pub const highest_factor: K = 10
pub type Factor = K where lowest_factor <= it <= highest_factor

// A factor in the range, or the 0 that's one hundredth below it.
pub type Trial = K where 0 <= it <= highest_factor

// The room that a point leaves beyond 60% of the zone. Every point has the lowest of these, since
// the earth's bulge is under 2,000 km, and none has the highest, which is the beam's greatest
// height.
pub const lowest_margin: Meters = -3_000_000
pub const highest_margin: Meters = 30_000
pub type Margin = Meters where lowest_margin <= it <= highest_margin

const earth_radius_cm = 637_100_000
const light_cm_per_second = 29_979_245_800

fn top_cm(tower: Tower) -> Int { tower.ground_m.units + tower.antenna_m.units }

pub fn is_clear(profile: Profile, point: Point, k: Trial) -> Bool {
  proved require point.distance_m < profile.length_m
  claim result == keeps_clearance(profile, point, k.units)

  has_margin(profile, point, k, 0)
}

// Whether the point would be clear if its ground were higher by `margin`.
pub fn has_margin(profile: Profile, point: Point, k: Trial, margin: Margin) -> Bool {
  proved require point.distance_m < profile.length_m
  claim result == keeps_margin(profile, point, k.units, margin.units)

  proof without_fractions(profile, point, k.units, margin.units)
  length = profile.length_m.units
  (d1, d2) = (point.distance_m.units, length - point.distance_m.units)

  // Each of these is a height in centimeters, multiplied by `length * scale`.
  scale = i128(k.units) * earth_radius_cm
  beam = (top_cm(profile.tower_a) * d2 + top_cm(profile.tower_b) * d1) * scale
  ground = (point.ground_m.units + margin.units) * length * scale
  bulge = 50 * i128(d1 * d2) * length
  gap = beam - ground - bulge
  if gap < 0 { return false }

  // This is gap ≥ 3/5 × radius, squared, with its denominators multiplied out.
  hertz = profile.frequency_mhz.units * 1_000
  zone = i128(d1 * d2) * length * (9 * light_cm_per_second)
  proof decided_by(profile, point, k.units, margin.units, gap, 25 * hertz, zone, scale * scale)
  covers_zone(gap, 25 * hertz, zone, scale * scale)
}

// These products outgrow an i128.
fn covers_zone(gap: i128, weight: Int, zone: i128, scale_squared: i128) -> Bool {
  claim result == (gap * gap * weight >= zone * scale_squared)

  available = Integer.from_i128(gap).mul(Integer.from_i128(gap)).mul_int(weight)
  needed = Integer.from_i128(zone).mul(Integer.from_i128(scale_squared))
  available.compare(needed) >= 0
}
