// Profiles that several files' tests share.
import random
import ./feet { Feet, SentGroundInFeet, PointInFeet, ProfileInFeet, TowerInFeet }
import ./profile { AntennaHeight, Distance, StoredGround, Megahertz, Meters, Point, Profile, Tower }

// A 40 km link at 6 GHz, with both antennas 100 m above sea level and a hill halfway along.
// It has a point on each side of the hill, which tells it from Ridge.
pub fn with_hill(height: StoredGround) -> Profile {
  tower = Tower { ground_m: 70, antenna_m: 30 }
  Profile {
    length_m: 40_000,
    frequency_mhz: 6_000,
    tower_a: tower,
    tower_b: tower,
    points: [
      Point { distance_m: 5_000, ground_m: 10 },
      Point { distance_m: 20_000, ground_m: height },
      Point { distance_m: 35_000, ground_m: 10 },
    ],
  }
}

// The link of `with_hill`, with these points in place of its own.
pub fn with_points(points: [(Distance, StoredGround)]) -> Profile {
  Profile {
    ..with_hill(0),
    points: points.map(((distance_m, ground_m)) => Point { distance_m, ground_m }),
  }
}

// README.md's Ridge, with its hill at this height. No other sample goes by that name.
pub fn ridge(hill: StoredGround = 50) -> Profile { with_points([(5_000, 10), (20_000, hill)]) }

// README.md's Mesa, which is surveyed in feet, with its hill at this height.
pub fn mesa(hill: SentGroundInFeet = 164) -> ProfileInFeet {
  tower = TowerInFeet { ground_ft: 230, antenna_ft: 100 }
  ProfileInFeet {
    length_ft: 131_000,
    frequency_mhz: 6_000,
    tower_a: tower,
    tower_b: tower,
    points: [
      PointInFeet { distance_ft: 16_400, ground_ft: 33 },
      PointInFeet { distance_ft: 65_500, ground_ft: hill },
    ],
  }
}

// A hundredth of a foot is under a third of a centimeter, so this rounds back to the same meters.
fn feet_of(length: Meters) -> Feet { Feet.units(length.units * 10_000 / 3_048) }

fn tower_in_feet(tower: Tower) -> TowerInFeet {
  TowerInFeet { ground_ft: feet_of(tower.ground_m), antenna_ft: feet_of(tower.antenna_m) }
}

// The same profile, as it would be surveyed in feet.
pub fn in_feet(profile: Profile) -> ProfileInFeet {
  ProfileInFeet {
    length_ft: feet_of(profile.length_m),
    frequency_mhz: profile.frequency_mhz,
    tower_a: tower_in_feet(profile.tower_a),
    tower_b: tower_in_feet(profile.tower_b),
    points: profile.points.map(point => {
      PointInFeet { distance_ft: feet_of(point.distance_m), ground_ft: feet_of(point.ground_m) }
    }),
  }
}

// The link of `with_points`, with antennas of these heights.
pub fn with_heights(
  a: AntennaHeight,
  b: AntennaHeight,
  points: [(Distance, StoredGround)],
) -> Profile {
  Profile {
    ..with_points(points),
    tower_a: Tower { ground_m: 70, antenna_m: a },
    tower_b: Tower { ground_m: 70, antenna_m: b },
  }
}

// A 1 km link over level ground, which clears at the bottom of the range.
pub fn level() -> Profile {
  tower = Tower { ground_m: 0, antenna_m: 30 }
  Profile { ..with_points([(500, 0)]), length_m: 1_000, tower_a: tower, tower_b: tower }
}

// Its antennas are 150 m and 60 m above sea level. The hill near the low one needs 0.77.
pub fn downhill() -> Profile {
  Profile {
    ..with_points([(10_000, 50), (30_000, 40)]),
    tower_a: Tower { ground_m: 120, antenna_m: 30 },
    tower_b: Tower { ground_m: 15, antenna_m: 45 },
  }
}

// The same ground with the towers swapped. Now the other hill decides, and needs 1.13.
pub fn uphill() -> Profile {
  Profile { ..downhill(), tower_a: downhill().tower_b, tower_b: downhill().tower_a }
}

// Terrain of a likely size, so that most factors fall inside the range and not at its ends.
pub fn likely(seed: u64) -> Profile {
  var rng = random.new(seed), points = List<Point>(), distance = 0
  for _ in 0..=rng.below(30) {
    distance += 1 + rng.below(400_000)
    points.push(Point {
      distance_m: Meters.units(distance),
      ground_m: Meters.units(rng.below(9_000)),
    })
  }

  Profile {
    length_m: Meters.units(distance + 1 + rng.below(400_000)),
    frequency_mhz: Megahertz.units(900_000 + rng.below(40_000_000)),
    tower_a: Tower { ground_m: 60, antenna_m: Meters.units(rng.below(15_000)) },
    tower_b: Tower { ground_m: 90, antenna_m: Meters.units(rng.below(15_000)) },
    points,
  }
}

// A test that calls this runs once for each link that's at the ends of the limits.
pub fn each_extreme() -> Profile {
  low = Tower { ground_m: -10_000, antenna_m: 0 }
  high = Tower { ground_m: 10_000, antenna_m: 10_000 }
  distance_m: Distance = each(0.01, 500_000, 999_999.99)
  ground_m: StoredGround = each(-10_000, 10_000)
  Profile {
    length_m: 1_000_000,
    frequency_mhz: each(1, 1_000_000),
    tower_a: each(low, high),
    tower_b: each(low, high),
    points: [Point { distance_m, ground_m }],
  }
}
