import ./floats { textbook_margin }
import ./profile { AntennaHeight, Distance, Frequency, StoredGround, Tower }
import ./samples { with_hill, with_points }

// Worked by hand. Halfway along, the zone's radius is 22.35 m, of which 60% is 13.41 m, and the
// bulge is 31.39 m / k. So a hill of 50 m leaves 36.59 m for the bulge, and k is 0.858.
test "a hill halfway along sets the factor" {
  found = of(with_hill(50))
  expect found.factor == 0.86 and found.obstacle.distance_m == 20_000
  expect of(with_hill(63)).factor == 1.34
}

test "the top of the range is reported, and a link that needs more is obstructed" {
  expect of(with_points([(10_000, 86.03)])).factor == 10
  expect of(with_points([(10_000, 86.04)])).factor is none
  expect of(with_hill(83.44)).factor == 9.98
  expect of(with_hill(83.45)).factor is none
  expect of(with_hill(120)) == Critical { factor: none, obstacle: with_hill(120).points[1] }
}

fn over_sea(
  length_m: Distance,
  frequency_mhz: Frequency,
  antennas: (AntennaHeight, AntennaHeight),
  distance_m: Distance,
) -> Profile {
  Profile {
    length_m,
    frequency_mhz,
    tower_a: Tower { ground_m: 0, antenna_m: antennas.0 },
    tower_b: Tower { ground_m: 0, antenna_m: antennas.1 },
    points: [Point { distance_m, ground_m: 0 }],
  }
}

test "a short, high link gets the bottom of the range, and fails at 0" {
  short = over_sea(1_000, 6_000, (50, 50), 500)
  expect of(short).factor == 0.01
  expect not is_clear(short, short.points[0], 0)
}

// Here the zone's radius is exactly 1.61 m, and at 1.50 the gap is exactly 0.966 m.
test "exactly 60% counts as clear" {
  expect of(over_sea(30_222, 812_549.030, (2.38, 17.71), 19_113)).factor == 1.50
  expect of(over_sea(30_222, 812_549.029, (2.38, 17.71), 19_113)).factor == 1.51
}

test "of two equal obstacles, the one nearer to tower A is named" {
  points: List<Point> = [
    Point { distance_m: 10_000, ground_m: 60 },
    Point { distance_m: 30_000, ground_m: 60 },
  ]

  expect of(Profile { ..with_hill(0), points }).obstacle.distance_m == 10_000
}

fn named_among(points: [(Distance, StoredGround)]) -> (Factor?, Distance) {
  found = of(with_points(points))
  (found.factor, found.obstacle.distance_m)
}

test "the obstacle is the nearest point that fails, even if a later one fails by more" {
  // Each of the last two needs 0.86, and the first needs less.
  expect named_among([(5_000, 40), (15_000, 52.4), (20_000, 50)]) == (0.86, 15_000)

  // On an obstructed link, a point that's clear at just 10.00 isn't named.
  expect named_among([(10_000, 86.03), (20_000, 90), (30_000, 500)]) == (none, 20_000)

  // One hundredth below 0.01, every point fails.
  expect named_among([(1, -5_000), (39_999, 0)]) == (0.01, 1)
}

fn expect_as_in_textbook(profile: Profile) {
  rounding = 1e-9  // in meters
  found = of(profile)
  expect profile.points.has(found.obstacle)
  if found.factor is some(factor) {
    k = F64(factor)
    expect profile.points.all(point => textbook_margin(profile, point, k) > -rounding)
    expect textbook_margin(profile, found.obstacle, k - 0.01) < rounding
  } else {
    expect textbook_margin(profile, found.obstacle, 10.0) < rounding
  }

  failing_k = if found.factor is some(factor) { F64(factor) - 0.01 } else { 10.0 }
  nearer = profile.points.filter(point => point.distance_m < found.obstacle.distance_m)
  expect nearer.all(point => textbook_margin(profile, point, failing_k) > -rounding)
}

test "likely links agree with the textbook" (seed: u64) {
  expect_as_in_textbook(samples.likely(seed))
}

test "the most extreme links agree with the textbook" {
  expect_as_in_textbook(samples.each_extreme())
}
