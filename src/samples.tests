// Profiles that several files' tests share.
import ./profile { AntennaHeight, Distance, GroundHeight, Point, Profile, Tower }

// A 40 km link at 6 GHz, with both antennas 100 m above sea level and a hill halfway along.
pub fn with_hill(height: GroundHeight) -> Profile {
  tower = Tower { ground_m: 70, antenna_m: 30 }
  Profile {
    length_m: 40_000,
    frequency_mhz: 6_000,
    tower_a: tower,
    tower_b: tower,
    points: [
      Point { distance_m: 5_000, ground_m: 10 },
      Point { distance_m: 20_000, ground_m: height },
      Point { distance_m: 35_000, ground_m: 10 },
    ],
  }
}

// The link of `with_hill`, with these points in place of its own.
pub fn with_points(points: [(Distance, GroundHeight)]) -> Profile {
  Profile {
    ..with_hill(0),
    points: points.map(((distance_m, ground_m)) => Point { distance_m, ground_m }),
  }
}

// README.md's link, with its hill at this height.
pub fn ridge(hill: GroundHeight = 50) -> Profile { with_points([(5_000, 10), (20_000, hill)]) }

// The link of `with_points`, with antennas of these heights.
pub fn with_heights(
  a: AntennaHeight,
  b: AntennaHeight,
  points: [(Distance, GroundHeight)],
) -> Profile {
  Profile {
    ..with_points(points),
    tower_a: Tower { ground_m: 70, antenna_m: a },
    tower_b: Tower { ground_m: 70, antenna_m: b },
  }
}

// Its antennas are 150 m and 60 m above sea level. The hill near the low one needs 0.77.
pub fn downhill() -> Profile {
  Profile {
    ..with_points([(10_000, 50), (30_000, 40)]),
    tower_a: Tower { ground_m: 120, antenna_m: 30 },
    tower_b: Tower { ground_m: 15, antenna_m: 45 },
  }
}

// The same ground with the towers swapped. Now the other hill decides, and needs 1.13.
pub fn uphill() -> Profile {
  Profile { ..downhill(), tower_a: downhill().tower_b, tower_b: downhill().tower_a }
}
