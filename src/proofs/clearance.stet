// The algebra behind the claims in clearance.stet.
part of clearance

// The rule in whole numbers. At a factor of k, the gap under the beam is `slack * k - bulge`.
spec fn fits(slack: Int, bulge: Int, weight: Int, zone: Int, k: Int) -> Bool {
  gap = slack * k - bulge
  gap >= 0 and gap * gap * weight >= zone * (k * k)
}

spec fn slack_of(profile: Profile, point: Point, spare: Int) -> Int {
  (length, d1) = (profile.length_m.units, point.distance_m.units)
  beam = top_cm(profile.tower_a) * (length - d1) + top_cm(profile.tower_b) * d1
  beam - (point.ground_m.units + spare) * length
}

spec fn span_of(profile: Profile, point: Point) -> Int {
  (length, d1) = (profile.length_m.units, point.distance_m.units)
  d1 * (length - d1) * length
}

spec fn point_fits(profile: Profile, point: Point, hundredths: Int, spare: Int) -> Bool {
  span = span_of(profile, point)
  fits(
    slack_of(profile, point, spare),
    50 * span,
    25_000 * profile.frequency_mhz.units,
    9 * light_cm_per_second * span,
    hundredths * earth_radius_cm,
  )
}

// Multiplying out the textbook's denominators gives the rule in whole numbers.
proof fn without_fractions(profile: Profile, point: Point, hundredths: Int, spare: Int) {
  require point.distance_m < profile.length_m, hundredths >= 0
  claim span_of(profile, point) > 0
  claim keeps_margin(profile, point, hundredths, spare)
    == point_fits(profile, point, hundredths, spare)

  (length, span) = (profile.length_m.units, span_of(profile, point))
  scale = hundredths * earth_radius_cm
  gap = slack_of(profile, point, spare) * scale - 50 * span
  room = textbook.headroom(profile, point, hundredths).minus(ratio(spare, 100))
  prove room.numerator == 20_000_000_000 * gap
  (kilohertz, d1) = (profile.frequency_mhz.units, point.distance_m.units)
  radius = textbook.radius_squared(profile, point)
  cancel_length(room, radius, gap, scale, d1 * (length - d1), kilohertz, length)
}

proof fn cancel_length(
  room: Fraction,
  radius: Fraction,
  gap: Int,
  scale: Int,
  spread: Int,
  kilohertz: Int,
  length: Int,
) {
  require length > 0
  require room.numerator == 20_000_000_000 * gap
  require room.denominator == 2_000_000_000_000 * length * scale
  require radius.numerator == 1_000 * light_cm_per_second * spread
  require radius.denominator == 10_000_000_000 * kilohertz * length

  spec available = gap * gap * (25_000 * kilohertz)
  spec needed = 9 * light_cm_per_second * (spread * length) * (scale * scale)
  claim room.times(room).is_at_least(ratio(60, 100).times(ratio(60, 100)).times(radius))
    == (available >= needed)

  // Cross-multiplied, the two sides are these, each times `length` and the same constant.
  scaling_keeps_order(available, needed, length)
}

// Once there's a gap under the beam, the rule is one comparison of these four numbers.
proof fn decided_by(
  profile: Profile,
  point: Point,
  hundredths: Int,
  spare: Int,
  gap: Int,
  weight: Int,
  zone: Int,
  scale_squared: Int,
) {
  spec (span, scale) = (span_of(profile, point), hundredths * earth_radius_cm)

  require gap >= 0, gap == slack_of(profile, point, spare) * scale - 50 * span
  require weight == 25_000 * profile.frequency_mhz.units, zone == 9 * light_cm_per_second * span
  require scale_squared == scale * scale

  claim point_fits(profile, point, hundredths, spare)
    == (gap * gap * weight >= zone * scale_squared)
}

proof fn still_fits(slack: Int, bulge: Int, weight: Int, zone: Int, low: Int, high: Int) {
  require bulge > 0, weight > 0, 0 <= low <= high, fits(slack, bulge, weight, zone, low)
  claim fits(slack, bulge, weight, zone, high)

  (small, large) = (slack * low - bulge, slack * high - bulge)

  // The gap grows at least in proportion to the factor.
  prove 0 <= small * high <= large * low
  product_grows(small * high, small * high, large * low, large * low)
  mul_monotonic(small * high * (small * high), large * low * (large * low), weight)
  mul_monotonic(zone * (low * low), small * small * weight, high * high)

  // That gives the rule at `high`, with both sides multiplied by `low * low`, which cancels.
  scaling_keeps_order(large * large * weight, zone * (high * high), low * low)
}

// A point that's clear at one factor is clear at every higher one.
pub proof fn stays_clear(profile: Profile, point: Point, low: Int, high: Int) {
  require point.distance_m < profile.length_m, 0 <= low <= high
  claim if keeps_clearance(profile, point, low) { keeps_clearance(profile, point, high) }

  without_fractions(profile, point, low, 0)
  without_fractions(profile, point, high, 0)
  span = span_of(profile, point)
  if point_fits(profile, point, low, 0) {
    still_fits(
      slack_of(profile, point, 0),
      50 * span,
      25_000 * profile.frequency_mhz.units,
      9 * light_cm_per_second * span,
      low * earth_radius_cm,
      high * earth_radius_cm,
    )
  }
}

// A point that's clear is below the straight line between the antennas.
pub proof fn clear_only_below_beam(profile: Profile, point: Point, k: Factor) {
  require point.distance_m < profile.length_m
  claim if keeps_clearance(profile, point, k.units) { slack_of(profile, point, 0) > 0 }

  without_fractions(profile, point, k.units, 0)
}

proof fn fits_with_more_slack(less: Int, more: Int, bulge: Int, weight: Int, zone: Int, k: Int) {
  require less <= more, weight > 0, k >= 0
  claim if fits(less, bulge, weight, zone, k) { fits(more, bulge, weight, zone, k) }
}

// A point that has a margin has every smaller one.
pub proof fn keeps_less_margin(
  profile: Profile,
  point: Point,
  hundredths: Int,
  more: Int,
  less: Int,
) {
  require point.distance_m < profile.length_m, hundredths >= 0, less <= more
  claim if keeps_margin(profile, point, hundredths, more) {
    keeps_margin(profile, point, hundredths, less)
  }

  more_slack_keeps_margin(profile, more, profile, less, point, hundredths)
}

// A point that has a margin still has it under higher antennas.
pub proof fn higher_antennas_never_hurt(
  low: Profile,
  high: Profile,
  point: Point,
  hundredths: Int,
  spare: Int,
) {
  require point.distance_m < low.length_m, hundredths >= 0, high.has_terrain_of(low)
  require low.tower_a.antenna_m <= high.tower_a.antenna_m
  require low.tower_b.antenna_m <= high.tower_b.antenna_m
  claim if keeps_margin(low, point, hundredths, spare) {
    keeps_margin(high, point, hundredths, spare)
  }

  // Each antenna adds slack under the beam, in proportion to the point's distance from the other.
  (length, d1) = (low.length_m.units, point.distance_m.units)
  mul_monotonic(top_cm(low.tower_a), top_cm(high.tower_a), length - d1)  // a higher A
  mul_monotonic(top_cm(low.tower_b), top_cm(high.tower_b), d1)           // a higher B
  more_slack_keeps_margin(low, spare, high, spare, point, hundredths)
}

// Over the same terrain, only the slack under the beam decides whether a point keeps its margin.
proof fn more_slack_keeps_margin(
  tight: Profile,
  tight_spare: Int,
  loose: Profile,
  loose_spare: Int,
  point: Point,
  hundredths: Int,
) {
  require point.distance_m < tight.length_m, hundredths >= 0, loose.has_terrain_of(tight)
  require slack_of(tight, point, tight_spare) <= slack_of(loose, point, loose_spare)
  claim if keeps_margin(tight, point, hundredths, tight_spare) {
    keeps_margin(loose, point, hundredths, loose_spare)
  }

  without_fractions(tight, point, hundredths, tight_spare)
  without_fractions(loose, point, hundredths, loose_spare)
  span = span_of(tight, point)
  fits_with_more_slack(
    slack_of(tight, point, tight_spare),
    slack_of(loose, point, loose_spare),
    50 * span,
    25_000 * tight.frequency_mhz.units,
    9 * light_cm_per_second * span,
    hundredths * earth_radius_cm,
  )
}

// Every point has the lowest margin, and none has the highest.
pub proof fn margin_is_in_range(profile: Profile, point: Point, k: Factor) {
  require point.distance_m < profile.length_m
  claim keeps_margin(profile, point, k.units, lowest_margin.units)
  claim not keeps_margin(profile, point, k.units, highest_margin.units)

  without_fractions(profile, point, k.units, lowest_margin.units)
  without_fractions(profile, point, k.units, highest_margin.units)
  (length, d1) = (profile.length_m.units, point.distance_m.units)
  (span, scale) = (span_of(profile, point), k.units * earth_radius_cm)
  prove slack_of(profile, point, highest_margin.units) <= 0
  mul_monotonic(slack_of(profile, point, highest_margin.units), 0, scale)

  slack = slack_of(profile, point, lowest_margin.units)

  // The bulge is greatest halfway along the longest link.
  mul_monotonic(d1 * (length - d1), 2_500_000_000_000_000, length)
  ample_slack_fits(slack, span, 25_000 * profile.frequency_mhz.units, length, scale)
}

// The bulge takes under 1,980 km of this slack, and the 1,000 km that are left hold any zone.
proof fn ample_slack_fits(slack: Int, span: Int, weight: Int, length: Int, scale: Int) {
  require length > 0, scale >= earth_radius_cm, weight >= 25_000_000, slack >= 298_000_000 * length
  require span <= 2_500_000_000_000_000 * length, span <= 100_000_000 * (length * length)
  claim fits(slack, 50 * span, weight, 9 * light_cm_per_second * span, scale)

  (gap, left) = (slack * scale - 50 * span, 100_000_000 * length * scale)
  prove gap >= left
  product_grows(left * left, 25_000_000, gap * gap, weight)
}
