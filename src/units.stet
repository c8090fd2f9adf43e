// Reads a body whose profile may be in meters or in feet.
import error { Sentence }
import json
import server/http { Body, Input, Later }
import ./placement { Misplaced }

// A profile is read in feet if it has more lengths in feet than in meters, and otherwise in meters.
// One that fits either unit has no lengths in the other, so they're only counted for a refusal.
// `path` has the names that lead from the top of the body to the profile.
pub fn read_either<M: Input, F: Input, R: Owned>(
  body: Body,
  path: [Str],
  meters: Later<M>,
  feet: Later<F>,
  from_meters: fn(M) -> R fails Misplaced,
  from_feet: fn(F) -> R fails Misplaced,
) -> R {
  in_meters = meters.read() catch as_meters {
    in_feet = feet.read() catch as_feet {
      fail if is_in_feet(body, path) { as_feet } else { as_meters }
    }

    return from_feet(in_feet) catch misplaced {
      fail refusal(misplaced, path, "distance_ft", ", once they're rounded to the centimeter")
    }
  }

  from_meters(in_meters) catch misplaced { fail refusal(misplaced, path, "distance_m") }
}

fn refusal(misplaced: Misplaced, path: [Str], name: Str, caveat: Literal = "") -> error.Error {
  reason: Sentence = match misplaced.broken {
    :increasing => "must be beyond the point before it, so that distances strictly increase{caveat}"
    :between_towers => "must be short of tower B, so that points are between the two towers{caveat}"
  }

  profile = path.map(step => "{step}.").join("")
  error.with_field(error.bad_request(reason), "{profile}points[{misplaced.at}].{name}")
}

// A body that repeats a name or is nested deeply still has lengths to count.
const lenient = json.Options { allow_duplicates: true, keep_deeper_raw: true }

fn is_in_feet(body: Body, path: [Str]) -> Bool {
  // A body that isn't JSON has no lengths, and gets the same refusal in both units.
  document = json.parse_with(body.bytes, lenient) catch _ { return false }
  var profile = document.root()
  for name in path { profile = profile.at(name) }
  count_lengths(profile, "_ft") > count_lengths(profile, "_m")
}

fn count_lengths(profile: json.Node, suffix: Str) -> Int {
  var count = 0
  for part in [profile, profile.at("tower_a"), profile.at("tower_b")] {
    count += count_own_lengths(part, suffix)
  }

  for point in profile.at("points").as_list() else json.no_items {
    count += count_own_lengths(point, suffix)
  }

  count
}

const length_names: List<Text> = ["length", "ground", "antenna", "distance"]

fn count_own_lengths(object: json.Node, suffix: Str) -> Int {
  var count = 0
  for member in object.as_object() else json.no_members {
    if member.name.strip_suffix(suffix) is some(name) and length_names.has(name) { count += 1 }
  }

  count
}
