// A link's terrain profile, as the register stores and shows it. Its rules are checked whenever one
// is made or loaded. A survey is read as meters.stet's or feet.stet's type, and then converted.
import json { Json }

pub type Meters = Decimal(2)
pub type Megahertz = Decimal(3)

// These bounds are well beyond any real link.
pub type Distance = Meters where 0.01 <= it <= 1_000_000
pub type AntennaHeight = Meters where 0 <= it <= 10_000
pub type Frequency = Megahertz where 1 <= it <= 1_000_000

// The ground that's sent in a survey can't be this low, but links that earlier releases stored with
// such ground still have to load.
pub type StoredGround = Meters where -10_000 <= it <= 10_000

pub const max_points = 10_000

// The ground is measured from sea level, and the antenna from the ground.
pub data Tower is Json { ground_m: StoredGround, antenna_m: AntennaHeight }

// The distance is from tower A.
pub data Point is Json { distance_m: Distance, ground_m: StoredGround }

pub data Profile is Json {
  length_m: Distance,
  frequency_mhz: Frequency,
  tower_a: Tower,
  tower_b: Tower,
  points: List<Point>,
}
  where 1 <= points.size <= max_points, "must have 1 to 10,000 points",
    every i in 1..points.size { points[i - 1].distance_m < points[i].distance_m },
    "must have distances that strictly increase",
    every point in points { point.distance_m < length_m },
    "must have every point between the two towers"

// The height of each antenna above its tower's ground.
pub data Antennas is Json { antenna_a_m: AntennaHeight, antenna_b_m: AntennaHeight }

pub fn Antennas.are_within(self, limits: Antennas) -> Bool {
  @antenna_a_m <= limits.antenna_a_m and @antenna_b_m <= limits.antenna_b_m
}

pub fn Profile.antennas(self) -> Antennas {
  Antennas { antenna_a_m: @tower_a.antenna_m, antenna_b_m: @tower_b.antenna_m }
}

// No dry land is 500 m below sea level, so lower ground is a mistake, such as a map's code for "no
// data". Only links from before surveys had this limit can have it.
pub fn Profile.has_plausible_ground(self) -> Bool {
  @tower_a.ground_m >= -500
    and @tower_b.ground_m >= -500
    and @points.all(point => point.ground_m >= -500)
}

// The profile of a new link or a new survey.
pub type NewProfile = Profile where it.has_plausible_ground()

// Whether the two are the same in everything but their antennas' heights.
pub fn Profile.has_terrain_of(self, other: Profile) -> Bool {
  (@length_m, @frequency_mhz) == (other.length_m, other.frequency_mhz)
    and (@tower_a.ground_m, @tower_b.ground_m) == (other.tower_a.ground_m, other.tower_b.ground_m)
    and @points == other.points
}

pub fn Profile.with_antennas(self, antennas: Antennas) -> Profile {
  claim result.has_terrain_of(self)
  claim result.tower_a.antenna_m == antennas.antenna_a_m
  claim result.tower_b.antenna_m == antennas.antenna_b_m

  Profile {
    ..self,
    tower_a: Tower { ..@tower_a, antenna_m: antennas.antenna_a_m },
    tower_b: Tower { ..@tower_b, antenna_m: antennas.antenna_b_m },
  }
}
