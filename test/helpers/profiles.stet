// The profiles that the scripts send. These types are a caller's, and not the server's own.
import json { Json }

pub data Tower { ground_m: F64, antenna_m: F64 }
pub data Point { distance_m: F64, ground_m: F64 }

pub data Profile is Json {
  length_m: F64,
  frequency_mhz: F64,
  tower_a: Tower,
  tower_b: Tower,
  points: List<Point>,
}

// The body of a request that adds a link.
pub fn new_link(name: Str, profile_json: Str) -> Text {
  json.object().put("name", name).raw("profile", profile_json).finish()
}

pub const one_km = """
  \{"length_m": 1000, "frequency_mhz": 6000,
  "tower_a": \{"ground_m": 0, "antenna_m": 30}, "tower_b": \{"ground_m": 0, "antenna_m": 30},
  "points": [\{"distance_m": 500, "ground_m": 0}]}
  """

pub fn forty_km(take points: List<Point>) -> Profile {
  tower = Tower { ground_m: 70, antenna_m: 30 }
  Profile { length_m: 40_000, frequency_mhz: 6_000, tower_a: tower, tower_b: tower, points }
}

// A 40 km link over the sea, with a point every 2 m from 10 km on, and any hill halfway along.
pub fn over_sea(point_count: Int, hill: F64 = 0) -> Profile {
  forty_km(List.filled_by(point_count, i => {
    distance = F64(10_000 + 2 * i)
    Point { distance_m: distance, ground_m: if distance == 20_000 { hill } else { 0 } }
  }))
}
