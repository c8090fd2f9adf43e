// Profiles that several files' tests share.
import ./profile { GroundHeight, Point, Profile, Tower }

// A 40 km link at 6 GHz, with both antennas 100 m above sea level and a hill halfway along.
pub fn with_hill(height: GroundHeight) -> Profile {
  tower = Tower { ground_m: 70, antenna_m: 30 }
  Profile {
    length_m: 40_000,
    frequency_mhz: 6_000,
    tower_a: tower,
    tower_b: tower,
    points: [
      Point { distance_m: 5_000, ground_m: 10 },
      Point { distance_m: 20_000, ground_m: height },
      Point { distance_m: 35_000, ground_m: 10 },
    ],
  }
}
