// Whether a point leaves 60% of the first Fresnel zone clear, and a link's critical k-factor.
//
// For a point that is d1 from tower A and d2 from tower B, on a link of length D:
//
//     beam   = (top of A × d2 + top of B × d1) / D
//     bulge  = d1 × d2 / (2 × k × earth's radius)
//     radius = √(wavelength × d1 × d2 / D)
//
// and the point is clear if beam − ground − bulge ≥ 0.6 × radius. This is decided in whole numbers,
// so rounding never moves an answer across a hundredth.
part proofs/clearance

import big { Integer }
import json { Json }
import ./fraction { Fraction, ratio }
import ./profile { Meters, Point, Profile, Tower }
import ./textbook { is_first_to_fail, keeps_clearance, keeps_margin, link_clears }

pub type K = Decimal(2)

// The register's range.
pub const lowest_factor: K = 0.01
pub const highest_factor: K = 10
pub type Factor = K where lowest_factor <= it <= highest_factor

// A factor in the range, or the 0 that's one hundredth below it.
type Trial = K where 0 <= it <= highest_factor

// The room that a point leaves beyond 60% of the zone. Every point has the lowest of these, since
// the earth's bulge is under 2,000 km, and none has the highest, which is the beam's greatest
// height.
pub const lowest_margin: Meters = -3_000_000
pub const highest_margin: Meters = 30_000
pub type Margin = Meters where lowest_margin <= it <= highest_margin

const earth_radius_cm = 637_100_000
const light_cm_per_second = 29_979_245_800

fn top_cm(tower: Tower) -> Int { tower.ground_m.units + tower.antenna_m.units }

fn is_clear(profile: Profile, point: Point, k: Trial) -> Bool {
  proved require point.distance_m < profile.length_m
  claim result == keeps_clearance(profile, point, k.units)

  has_margin(profile, point, k, 0)
}

// Whether the point would be clear if its ground were higher by `margin`.
fn has_margin(profile: Profile, point: Point, k: Trial, margin: Margin) -> Bool {
  proved require point.distance_m < profile.length_m
  claim result == keeps_margin(profile, point, k.units, margin.units)

  proof without_fractions(profile, point, k.units, margin.units)
  length = profile.length_m.units
  (d1, d2) = (point.distance_m.units, length - point.distance_m.units)

  // Each of these is a height in centimeters, multiplied by `length * scale`.
  scale = i128(k.units) * earth_radius_cm
  beam = (top_cm(profile.tower_a) * d2 + top_cm(profile.tower_b) * d1) * scale
  ground = (point.ground_m.units + margin.units) * length * scale
  bulge = 50 * i128(d1 * d2) * length
  gap = beam - ground - bulge
  if gap < 0 { return false }

  // This is gap ≥ 3/5 × radius, squared, with its denominators multiplied out.
  hertz = profile.frequency_mhz.units * 1_000
  zone = i128(d1 * d2) * length * (9 * light_cm_per_second)
  proof decided_by(profile, point, k.units, margin.units, gap, 25 * hertz, zone, scale * scale)
  covers_zone(gap, 25 * hertz, zone, scale * scale)
}

// These products outgrow an i128.
fn covers_zone(gap: i128, weight: Int, zone: i128, scale_squared: i128) -> Bool {
  claim result == (gap * gap * weight >= zone * scale_squared)

  available = Integer.from_i128(gap).mul(Integer.from_i128(gap)).mul_int(weight)
  needed = Integer.from_i128(zone).mul(Integer.from_i128(scale_squared))
  available.compare(needed) >= 0
}

// Of the points that don't have this margin, returns the nearest to tower A.
pub fn first_short_of(profile: Profile, k: Factor, margin: Margin) -> Point? {
  claim never panics except ["deep recursion"]
  claim (result is none) == textbook.link_keeps_margin(profile, k.units, margin.units)
  claim if result is some(short) {
    textbook.is_first_short(profile, short, k.units, margin.units)
  }

  for point in profile.points {
    if not has_margin(profile, point, k, margin) { return point }
  }

  none
}

// `factor` is none if the link is obstructed, which means that no factor in the range clears it.
// `obstacle` is the first point that fails one hundredth below the factor, or else at the top of
// the range.
pub data Critical is Json { factor: Factor?, obstacle: Point }

// A factor is within the range. At it every point is clear, and one hundredth lower one isn't.
// Of several that aren't, the obstacle is the nearest to tower A.
pub spec fn Critical.is_right_for(self, profile: Profile) -> Bool {
  k = @factor else return is_first_to_fail(profile, @obstacle, 1_000)
  1 <= k.units <= 1_000
    and link_clears(profile, k.units)
    and is_first_to_fail(profile, @obstacle, k.units - 1)
}

// Whether the link loses its clearance in air whose factor is `k`.
pub fn Critical.fades_at(self, k: Factor) -> Bool {
  if @factor is some(needed) { k < needed } else { true }
}

// A larger factor only flattens the earth, so a point that's clear stays clear. One pass is then
// enough, which raises the factor as far as each point needs.
pub fn critical(profile: Profile) -> Critical {
  claim never panics except ["deep recursion"]
  claim terminates
  claim result.is_right_for(profile)

  // Below the range every point fails, so the obstacle starts as the first.
  proof clear_so_far(profile, 0, -1)
  var k: Trial = 0, obstacle = profile.points[0]
  for at, point in profile.points {
    invariant is_best_for(profile, at, k, obstacle) and (at == 0 or k > 0)

    while not is_clear(profile, point, k) {
      invariant is_best_for(profile, at, k, obstacle)
      decreases highest_factor.units - k.units

      obstacle = point

      // Every nearer point is clear at this factor, so this one is the first to fail.
      proof clear_so_far(profile, at, k.units)
      if k == highest_factor { return Critical { factor: none, obstacle } }
      prove every i in 0..at { keeps_clearance(profile, profile.points[i], k.units + 1) } by {
        stays_clear(profile, profile.points[i], k.units, k.units + 1)
      }

      k += 0.01
    }
  }

  Critical { factor: k, obstacle }
}

// A link is said to fade at just those factors where some point loses its clearance. So no lower
// factor clears it, every higher one does, and none in the range clears an obstructed link.
pub proof fn fades_just_when_blocked(profile: Profile, found: Critical, k: Factor) {
  require found.is_right_for(profile)
  claim found.fades_at(k) == not link_clears(profile, k.units)

  if found.factor is some(needed) {
    if k < needed {
      stays_clear(profile, found.obstacle, k.units, needed.units - 1)
    } else {
      // Each point is clear at the critical factor, and so above it.
      prove every point in profile.points { keeps_clearance(profile, point, k.units) } by {
        stays_clear(profile, point, needed.units, k.units)  // A larger factor flattens the earth.
      }
    }
  } else {
    stays_clear(profile, found.obstacle, k.units, highest_factor.units)
  }
}

// A link never gets a factor if the ground reaches the straight line between its antennas.
pub proof fn never_through_a_hill(profile: Profile, point: Point) {
  require profile.points.has(point)

  spec (length, d1) = (profile.length_m.units, point.distance_m.units)
  spec (a, b) = (profile.tower_a, profile.tower_b)
  claim if critical(profile).factor is not none {
    point.ground_m.units * length
      < (a.ground_m.units + a.antenna_m.units) * (length - d1)
        + (b.ground_m.units + b.antenna_m.units) * d1
  }

  if critical(profile).factor is some(k) { without_fractions(profile, point, k.units, 0) }
}
