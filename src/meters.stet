// A profile as it's sent in meters. Its ground has a narrower range than a stored profile's.
import json { Json }
import ./placement
import ./profile {
  AntennaHeight, Distance, Frequency, Meters, NewProfile, Point, Profile, Tower, max_points,
}

// No dry land is 500 m below sea level.
pub type SentGroundInMeters = Meters where -500 <= it <= 10_000

pub data TowerInMeters is Json { ground_m: SentGroundInMeters, antenna_m: AntennaHeight }
pub data PointInMeters is Json { distance_m: Distance, ground_m: SentGroundInMeters }

pub data ProfileInMeters is Json {
  length_m: Distance,
  frequency_mhz: Frequency,
  tower_a: TowerInMeters,
  tower_b: TowerInMeters,
  points: List<PointInMeters>,
} where 1 <= points.size <= max_points, "must have 1 to 10,000 points"

// Whether `kept` has just these values, with every one of these points, in order.
pub spec fn ProfileInMeters.is_kept_as(self, kept: Profile) -> Bool {
  (@length_m, @frequency_mhz) == (kept.length_m, kept.frequency_mhz)
    and (@tower_a.ground_m, @tower_a.antenna_m) == (kept.tower_a.ground_m, kept.tower_a.antenna_m)
    and (@tower_b.ground_m, @tower_b.antenna_m) == (kept.tower_b.ground_m, kept.tower_b.antenna_m)
    and @points.size == kept.points.size
    and every i in 0..@points.size {
      @points[i].distance_m == kept.points[i].distance_m
        and @points[i].ground_m == kept.points[i].ground_m
    }
}

fn ProfileInMeters.kept_points(self) -> List<Point> {
  @points.map(point => Point { distance_m: point.distance_m, ground_m: point.ground_m })
}

pub fn ProfileInMeters.to_profile(self) -> NewProfile {
  claim never panics
  claim succeeds == placement.are_in_place(@kept_points(), @length_m)
  claim if succeeds { @is_kept_as(result) }
  claim if fails misplaced { misplaced.is_first_of(@kept_points(), @length_m) }

  points = @kept_points()
  placement.check(points, @length_m)
  Profile {
    length_m: @length_m,
    frequency_mhz: @frequency_mhz,
    tower_a: Tower { ground_m: @tower_a.ground_m, antenna_m: @tower_a.antenna_m },
    tower_b: Tower { ground_m: @tower_b.ground_m, antenna_m: @tower_b.antenna_m },
    points,
  }
}
