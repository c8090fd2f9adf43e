import ./floats { textbook_margin }
import ./profile { AntennaHeight, Tower }
import ./samples { ridge, with_points }

fn at(a: AntennaHeight, b: AntennaHeight) -> Antennas {
  Antennas { antenna_a_m: a, antenna_b_m: b }
}

const no_limits = at(10_000, 10_000)

fn are(found: Plans, raise_a: Antennas?, raise_b: Antennas?, raise_both: Antennas?) -> Bool {
  found == Plans { raise_a, raise_b, raise_both }
}

test "each plan has the fewest centimeters that clear the link" {
  expect are(of(ridge(), 0.67, no_limits), at(50.54, 30), at(30, 50.54), at(40.27, 40.27))
  expect of(ridge(), 0.85, no_limits).raise_a == at(30.69, 30)
}

test "a link that already clears keeps its heights" {
  limits = each(no_limits, at(30, 30))
  expect are(of(ridge(), each(0.86, 10), limits), at(30, 30), at(30, 30), at(30, 30))
}

test "an antenna stops at its limit, while the other goes on" {
  expect are(of(ridge(), 0.67, at(35, 60)), none, at(30, 50.54), at(35, 45.54))
  expect are(of(ridge(), 0.67, at(60, 35)), at(50.54, 30), none, at(45.54, 35))
  expect are(of(ridge(), 0.67, at(35, 35)), none, none, none)
}

test "a plan may reach a limit, and not pass it" {
  expect are(of(ridge(), 0.67, at(50.54, 30)), at(50.54, 30), none, at(50.54, 30))
  expect are(of(ridge(), 0.67, at(50.53, 30)), none, none, none)
  expect are(of(ridge(), 0.67, at(40.27, 40.27)), none, none, at(40.27, 40.27))
  expect are(of(ridge(), 0.67, at(40.26, 40.27)), none, none, none)
}

test "the point that decides a plan needn't be the tightest" {
  found = of(with_points([(8_000, 75), (30_000, 68)]), 0.67, no_limits)
  expect are(found, at(89.03, 30), at(30, 108.59), at(45.72, 45.72))
}

test "the far antenna can't lift the beam over a point that's beside the near one" {
  found = of(with_points([(10, 120)]), 1.33, no_limits)
  expect are(found, at(50.46, 30), none, at(50.45, 50.45))
}

// The least room that any point leaves, in meters, with antennas of these heights.
fn room_with(profile: Profile, k: Factor, a: AntennaHeight, b: AntennaHeight) -> F64 {
  tried = Profile {
    ..profile,
    tower_a: Tower { ..profile.tower_a, antenna_m: a },
    tower_b: Tower { ..profile.tower_b, antenna_m: b },
  }

  tried.points.map(point => textbook_margin(tried, point, F64(k))).min() else panic("no points")
}

fn expect_lowest(profile: Profile, k: Factor, max_a: Meters, max_b: Meters, plan: Antennas?) {
  rounding = 1e-8  // in meters
  (a, b) = (profile.tower_a.antenna_m, profile.tower_b.antenna_m)
  found = plan else {
    expect room_with(profile, k, max_a, max_b) < rounding
    return
  }

  rise = max(found.antenna_a_m - a, found.antenna_b_m - b)
  expect rise >= 0 and found == at(min(a + rise, max_a), min(b + rise, max_b))
  expect room_with(profile, k, found.antenna_a_m, found.antenna_b_m) > -rounding
  if rise > 0 {
    expect room_with(profile, k, min(a + rise - 0.01, max_a), min(b + rise - 0.01, max_b))
      < rounding
  }
}

fn expect_as_in_textbook(profile: Profile, k: Factor, limits: Antennas) {
  found = of(profile, k, limits)
  expect_lowest(profile, k, limits.antenna_a_m, profile.tower_b.antenna_m, found.raise_a)
  expect_lowest(profile, k, profile.tower_a.antenna_m, limits.antenna_b_m, found.raise_b)
  expect_lowest(profile, k, limits.antenna_a_m, limits.antenna_b_m, found.raise_both)
}

type LikelyRise = Meters where 0 <= it <= 300

test "likely links' plans agree with the textbook" (seed: u64, a: LikelyRise, b: LikelyRise) {
  profile = samples.likely(seed)
  factors: List<Factor> = [0.2, 0.67, 1.33]
  for k in factors {
    expect_as_in_textbook(profile, k, no_limits)
    expect_as_in_textbook(
      profile,
      k,
      at(profile.tower_a.antenna_m + a, profile.tower_b.antenna_m + b),
    )
  }
}

test "the most extreme links' plans agree with the textbook" {
  expect_as_in_textbook(samples.each_extreme(), each(0.01, 10), no_limits)
}
