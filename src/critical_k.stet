// A link's critical k-factor: the smallest in the register's range at which every point is clear.
part proofs/critical_k

import json { Json }
import ./clearance { Factor, Trial, highest_factor, is_clear }
import ./profile { Point, Profile }
import ./textbook { is_first_to_fail, keeps_clearance, link_clears }

// `factor` is none if the link is obstructed, which means that no factor in the range clears it.
// `obstacle` is the first point that fails one hundredth below the factor, or else at the top of
// the range.
pub data Critical is Json { factor: Factor?, obstacle: Point }

// A factor is within the range. At it every point is clear, and one hundredth lower one isn't.
// Of several that aren't, the obstacle is the nearest to tower A.
pub spec fn Critical.is_right_for(self, profile: Profile) -> Bool {
  k = @factor else return is_first_to_fail(profile, @obstacle, 1_000)
  1 <= k.units <= 1_000
    and link_clears(profile, k.units)
    and is_first_to_fail(profile, @obstacle, k.units - 1)
}

// Whether the link loses its clearance in air whose factor is `k`.
pub fn Critical.fades_at(self, k: Factor) -> Bool {
  if @factor is some(needed) { k < needed } else { true }
}

// A larger factor only flattens the earth, so a point that's clear stays clear. One pass is then
// enough, which raises the factor as far as each point needs.
pub fn of(profile: Profile) -> Critical {
  claim never panics except ["deep recursion"]
  claim terminates
  claim result.is_right_for(profile)

  // Below the range every point fails, so the obstacle starts as the first.
  proof clear_so_far(profile, 0, -1)
  var k: Trial = 0, obstacle = profile.points[0]
  for at, point in profile.points {
    invariant is_best_for(profile, at, k, obstacle) and (at == 0 or k > 0)

    while not is_clear(profile, point, k) {
      invariant is_best_for(profile, at, k, obstacle)
      decreases highest_factor.units - k.units

      obstacle = point

      // Every nearer point is clear at this factor, so this one is the first to fail.
      proof clear_so_far(profile, at, k.units)
      if k == highest_factor { return Critical { factor: none, obstacle } }
      prove every i in 0..at { keeps_clearance(profile, profile.points[i], k.units + 1) } by {
        clearance.stays_clear(profile, profile.points[i], k.units, k.units + 1)
      }

      k += 0.01
    }
  }

  Critical { factor: k, obstacle }
}

// A link is said to fade at just those factors where some point loses its clearance. So no lower
// factor clears it, every higher one does, and none in the range clears an obstructed link.
pub proof fn fades_just_when_blocked(profile: Profile, found: Critical, k: Factor) {
  require found.is_right_for(profile)
  claim found.fades_at(k) == not link_clears(profile, k.units)

  if found.factor is some(needed) {
    if k < needed {
      clearance.stays_clear(profile, found.obstacle, k.units, needed.units - 1)
    } else {
      // Each point is clear at the critical factor, and so above it.
      prove every point in profile.points { keeps_clearance(profile, point, k.units) } by {
        // A larger factor flattens the earth.
        clearance.stays_clear(profile, point, needed.units, k.units)
      }
    }
  } else {
    clearance.stays_clear(profile, found.obstacle, k.units, highest_factor.units)
  }
}

// A link never gets a factor if the ground reaches the straight line between its antennas.
pub proof fn never_through_a_hill(profile: Profile, point: Point) {
  require profile.points.has(point)

  spec (length, d1) = (profile.length_m.units, point.distance_m.units)
  spec (a, b) = (profile.tower_a, profile.tower_b)
  claim if of(profile).factor is not none {
    point.ground_m.units * length
      < (a.ground_m.units + a.antenna_m.units) * (length - d1)
        + (b.ground_m.units + b.antenna_m.units) * d1
  }

  if of(profile).factor is some(k) { clearance.clear_only_below_beam(profile, point, k) }
}
