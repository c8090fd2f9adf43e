import ./profile { Distance, Tower }
import ./samples { ridge, with_points }
import ./floats { textbook_margin }

fn margin_at(profile: Profile, k: Factor) -> (Margin, Distance) {
  found = tightest(profile, k)
  (found.margin, found.point.distance_m)
}

test "the margin is rounded down, on either side of the critical factor" {
  expect margin_at(ridge(), 0.67) == (-10.27, 20_000)
  expect margin_at(ridge(), 0.85) == (-0.35, 20_000)
  expect margin_at(ridge(), 0.86) == (0.08, 20_000)
}

// At 812,549.030 MHz the gap is exactly 60% of the zone. A kilohertz lower, it's a nanometer short.
test "exactly 60% is a margin of 0, and any less is -0.01" {
  exact = Profile {
    length_m: 30_222,
    frequency_mhz: 812_549.030,
    tower_a: Tower { ground_m: 0, antenna_m: 2.38 },
    tower_b: Tower { ground_m: 0, antenna_m: 17.71 },
    points: [Point { distance_m: 19_113, ground_m: 0 }],
  }

  expect tightest(exact, 1.50).margin == 0
  expect tightest(Profile { ..exact, frequency_mhz: 812_549.029 }, 1.50).margin == -0.01
}

test "the tightest point needn't be the obstacle" {
  blocked = with_points([(2_000, 94), (20_000, 400)])
  expect critical_k.of(blocked).obstacle.distance_m == 2_000
  expect margin_at(blocked, 1.33) == (-337.02, 20_000)
}

test "of points with the same rounded margin, the tightest is the nearest to tower A" {
  expect margin_at(with_points([(10_000, 70), (30_000, 70)]), 1) == (-5.16, 10_000)

  // Before it's rounded, the second point's margin is a little less.
  close = with_points([(10_000, 70), (29_999.99, 70)])
  expect textbook_margin(close, close.points[1], 1.0) < textbook_margin(close, close.points[0], 1.0)
  expect margin_at(close, 1) == (-5.16, 10_000)
  expect margin_at(with_points([(10_000, 70), (30_000, 70.01)]), 1) == (-5.17, 30_000)
}

fn expect_as_in_textbook(profile: Profile, k: Factor) {
  rounding = 1e-8  // in meters
  found = tightest(profile, k)
  expect profile.points.has(found.point)
  for point in profile.points {
    excess = textbook_margin(profile, point, F64(k)) - F64(found.margin)
    expect excess > -rounding
    if point == found.point { expect excess < 0.01 + rounding }
    if point.distance_m < found.point.distance_m { expect excess > 0.01 - rounding }
  }
}

test "likely links' margins agree with the textbook" (seed: u64, k: Factor) {
  expect_as_in_textbook(samples.likely(seed), k)
}

test "the most extreme links' margins agree with the textbook" {
  expect_as_in_textbook(samples.each_extreme(), each(0.01, 10))
}
