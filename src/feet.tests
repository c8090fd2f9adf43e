import ./samples { mesa }

test "feet are rounded to the nearest centimeter" {
  expect to_meters(0) == 0 and to_meters(10_000) == 3_048
  expect to_meters(0.01) == 0 and to_meters(-0.01) == 0
  expect to_meters(0.02) == 0.01 and to_meters(-0.02) == -0.01
  expect to_meters(6.24) == 1.90 and to_meters(100.01) == 30.48
}

test "an exact half of a centimeter goes away from zero" {
  expect to_meters(6.25) == 1.91 and to_meters(-6.25) == -1.91
  expect to_meters(18.75) == 5.72 and to_meters(-18.75) == -5.72
  expect to_meters(5_031.25) == 1_533.53
}

test "the largest numbers are converted without overflow" {
  expect to_meters(9_000_000_000_000_000) == 2_743_200_000_000_000
  expect to_meters(-9_000_000_000_000_000) == -2_743_200_000_000_000
}

test "each of a profile's lengths is converted by itself, and its frequency stays" {
  uneven = ProfileInFeet { ..mesa(), tower_b: TowerInFeet { ground_ft: 0.01, antenna_ft: 100.01 } }
  expect uneven.to_profile() == Profile {
    length_m: 39_928.80,
    frequency_mhz: 6_000,
    tower_a: Tower { ground_m: 70.10, antenna_m: 30.48 },
    tower_b: Tower { ground_m: 0, antenna_m: 30.48 },
    points: [
      Point { distance_m: 4_998.72, ground_m: 10.06 },
      Point { distance_m: 19_964.40, ground_m: 49.99 },
    ],
  }
}
