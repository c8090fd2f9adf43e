// A profile as it's sent in feet, and its conversion to the meters that the register keeps. These
// types refuse just the lengths whose rounded meters would be refused, but under their own names.
import json { Json }
import ./meters { SentGroundInMeters }
import ./placement
import ./profile {
  AntennaHeight, Distance, Frequency, Meters, NewProfile, Point, Profile, Tower, max_points,
}

pub type Feet = Decimal(2)

// These are the feet that round to a Distance, a SentGroundInMeters and an AntennaHeight.
pub type DistanceInFeet = Feet where 0.02 <= it <= 3_280_839.91
pub type SentGroundInFeet = Feet where -1_640.43 <= it <= 32_808.41
pub type AntennaInFeet = Feet where -0.01 <= it <= 32_808.41

// Whether `rounded` is the nearest centimeter to these feet, and of two that are as near, the one
// farther from zero. This counts in micrometers, where both are exact.
spec fn rounds_to(length: Feet, rounded: Meters) -> Bool {
  miss = rounded.units * 10_000 - length.units * 304_800 / 100
  if length >= 0 { -5_000 < miss <= 5_000 } else { -5_000 <= miss < 5_000 }
}

// A foot is exactly 0.3048 m. An exact half of a centimeter goes away from zero.
fn to_meters(length: Feet) -> Meters {
  claim never panics
  claim rounds_to(length, result)

  centimeters = length.units.mul_div(3_048, 10_000, :half_up)
  Meters.units(centimeters else panic("a length is fewer meters than feet"))
}

// The ranges in feet are neither wider nor narrower than the limits on the rounded meters.
pub proof fn limits_agree(length: Feet, rounded: Meters) {
  require rounds_to(length, rounded)
  claim (DistanceInFeet.of(length) is none) == (Distance.of(rounded) is none)
  claim (SentGroundInFeet.of(length) is none) == (SentGroundInMeters.of(rounded) is none)
  claim (AntennaInFeet.of(length) is none) == (AntennaHeight.of(rounded) is none)
}

pub data TowerInFeet is Json { ground_ft: SentGroundInFeet, antenna_ft: AntennaInFeet }
pub data PointInFeet is Json { distance_ft: DistanceInFeet, ground_ft: SentGroundInFeet }

pub data ProfileInFeet is Json {
  length_ft: DistanceInFeet,
  frequency_mhz: Frequency,
  tower_a: TowerInFeet,
  tower_b: TowerInFeet,
  points: List<PointInFeet>,
} where 1 <= points.size <= max_points, "must have 1 to 10,000 points"

// Whether `kept` has this frequency and every one of these points, in order, and each of its
// lengths is the nearest centimeter to the feet.
pub spec fn ProfileInFeet.is_kept_as(self, kept: Profile) -> Bool {
  rounds_to(@length_ft, kept.length_m)
    and @frequency_mhz == kept.frequency_mhz
    and rounds_to(@tower_a.ground_ft, kept.tower_a.ground_m)
    and rounds_to(@tower_a.antenna_ft, kept.tower_a.antenna_m)
    and rounds_to(@tower_b.ground_ft, kept.tower_b.ground_m)
    and rounds_to(@tower_b.antenna_ft, kept.tower_b.antenna_m)
    and @points.size == kept.points.size
    and every i in 0..@points.size {
      rounds_to(@points[i].distance_ft, kept.points[i].distance_m)
        and rounds_to(@points[i].ground_ft, kept.points[i].ground_m)
    }
}

fn TowerInFeet.to_tower(self) -> Tower {
  Tower { ground_m: to_meters(@ground_ft), antenna_m: to_meters(@antenna_ft) }
}

fn PointInFeet.to_point(self) -> Point {
  Point { distance_m: to_meters(@distance_ft), ground_m: to_meters(@ground_ft) }
}

fn ProfileInFeet.kept_points(self) -> List<Point> { @points.map(point => point.to_point()) }

// Distances that differ in feet may round to the same centimeter, so it's the meters that have to
// be in place.
pub fn ProfileInFeet.to_profile(self) -> NewProfile {
  claim never panics
  claim succeeds == placement.are_in_place(@kept_points(), to_meters(@length_ft))
  claim if succeeds { @is_kept_as(result) }
  claim if fails misplaced { misplaced.is_first_of(@kept_points(), to_meters(@length_ft)) }

  (points, length_m) = (@kept_points(), to_meters(@length_ft))
  placement.check(points, length_m)
  Profile {
    length_m,
    frequency_mhz: @frequency_mhz,
    tower_a: @tower_a.to_tower(),
    tower_b: @tower_b.to_tower(),
    points,
  }
}
