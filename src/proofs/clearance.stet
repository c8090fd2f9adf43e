// The algebra behind the claims in clearance.stet.
part of clearance

// The rule in whole numbers. At a factor of k, the gap under the beam is `slack * k - bulge`.
spec fn fits(slack: Int, bulge: Int, weight: Int, zone: Int, k: Int) -> Bool {
  gap = slack * k - bulge
  gap >= 0 and gap * gap * weight >= zone * (k * k)
}

spec fn slack_of(profile: Profile, point: Point) -> Int {
  (length, d1) = (profile.length_m.units, point.distance_m.units)
  beam = top_cm(profile.tower_a) * (length - d1) + top_cm(profile.tower_b) * d1
  beam - point.ground_m.units * length
}

spec fn span_of(profile: Profile, point: Point) -> Int {
  (length, d1) = (profile.length_m.units, point.distance_m.units)
  d1 * (length - d1) * length
}

spec fn point_fits(profile: Profile, point: Point, hundredths: Int) -> Bool {
  span = span_of(profile, point)
  fits(
    slack_of(profile, point),
    50 * span,
    25_000 * profile.frequency_mhz.units,
    9 * light_cm_per_second * span,
    hundredths * earth_radius_cm,
  )
}

// Multiplying out the textbook's denominators gives the rule in whole numbers.
proof fn without_fractions(profile: Profile, point: Point, hundredths: Int) {
  require point.distance_m < profile.length_m, hundredths >= 0
  claim span_of(profile, point) > 0
  claim keeps_clearance(profile, point, hundredths) == point_fits(profile, point, hundredths)

  (length, span) = (profile.length_m.units, span_of(profile, point))
  scale = hundredths * earth_radius_cm
  gap = slack_of(profile, point) * scale - 50 * span
  room = textbook.headroom(profile, point, hundredths)
  prove room.numerator == 200_000_000 * gap
  (kilohertz, d1) = (profile.frequency_mhz.units, point.distance_m.units)
  radius = textbook.radius_squared(profile, point)
  cancel_length(room, radius, gap, scale, d1 * (length - d1), kilohertz, length)
}

proof fn cancel_length(
  room: Fraction,
  radius: Fraction,
  gap: Int,
  scale: Int,
  spread: Int,
  kilohertz: Int,
  length: Int,
) {
  require length > 0
  require room.numerator == 200_000_000 * gap, room.denominator == 20_000_000_000 * length * scale
  require radius.numerator == 1_000 * light_cm_per_second * spread
  require radius.denominator == 10_000_000_000 * kilohertz * length

  spec available = gap * gap * (25_000 * kilohertz)
  spec needed = 9 * light_cm_per_second * (spread * length) * (scale * scale)
  claim room.times(room).is_at_least(ratio(60, 100).times(ratio(60, 100)).times(radius))
    == (available >= needed)

  // Cross-multiplied, the two sides are these, each times `length` and the same constant.
  scaling_keeps_order(available, needed, length)
}

proof fn still_fits(slack: Int, bulge: Int, weight: Int, zone: Int, low: Int, high: Int) {
  require bulge > 0, weight > 0, 0 <= low <= high, fits(slack, bulge, weight, zone, low)
  claim fits(slack, bulge, weight, zone, high)

  (small, large) = (slack * low - bulge, slack * high - bulge)

  // The gap grows at least in proportion to the factor.
  prove 0 <= small * high <= large * low
  product_grows(small * high, small * high, large * low, large * low)
  mul_monotonic(small * high * (small * high), large * low * (large * low), weight)
  mul_monotonic(zone * (low * low), small * small * weight, high * high)

  // That gives the rule at `high`, with both sides multiplied by `low * low`, which cancels.
  scaling_keeps_order(large * large * weight, zone * (high * high), low * low)
}

// A point that's clear at one factor is clear at every higher one.
proof fn stays_clear(profile: Profile, point: Point, low: Int, high: Int) {
  require point.distance_m < profile.length_m, 0 <= low <= high
  claim if keeps_clearance(profile, point, low) { keeps_clearance(profile, point, high) }

  without_fractions(profile, point, low)
  without_fractions(profile, point, high)
  span = span_of(profile, point)
  if point_fits(profile, point, low) {
    still_fits(
      slack_of(profile, point),
      50 * span,
      25_000 * profile.frequency_mhz.units,
      9 * light_cm_per_second * span,
      low * earth_radius_cm,
      high * earth_radius_cm,
    )
  }
}

// Distances increase, so the points that are nearer than the one at `at` come before it in the
// list.
proof fn clear_so_far(profile: Profile, at: Int, hundredths: Int) {
  require 0 <= at < profile.points.size
  require every i in 0..at { keeps_clearance(profile, profile.points[i], hundredths) }
  claim is_clear_before(profile, profile.points[at], hundredths)
}

// The first `done` points are clear at `k`, and `obstacle` rules out anything lower.
spec fn is_best_for(profile: Profile, done: Int, k: Trial, obstacle: Point) -> Bool {
  0 <= done <= profile.points.size
    and every i in 0..done { keeps_clearance(profile, profile.points[i], k.units) }
    and is_first_to_fail(profile, obstacle, k.units - 1)
}
