// Finds which unit a body's profile is in, and reads the body in that unit.
import json
import server/http { Body, Input, Later }

// A body that's been read, in the unit that it was sent in.
pub type Sent<F, M> = feet(F) | meters(M)

// A profile is read in feet if it has more lengths in feet than in meters, and otherwise in meters.
// One that fits either unit has no lengths in the other, so they're only counted for a refusal.
// `path` has the names that lead from the top of the body to the profile.
pub fn read_either<F: Input, M: Input>(
  body: Body,
  path: [Str],
  as_feet: Later<F>,
  as_meters: Later<M>,
) -> Sent<F, M> {
  refusal_in_meters = { return :meters(as_meters.read()) } catch refusal { refusal }
  refusal_in_feet = { return :feet(as_feet.read()) } catch refusal { refusal }
  fail if is_in_feet(body, path) { refusal_in_feet } else { refusal_in_meters }
}

// A body that repeats a name or is nested deeply still has lengths to count.
const lenient = json.Options { allow_duplicates: true, keep_deeper_raw: true }

fn is_in_feet(body: Body, path: [Str]) -> Bool {
  // A body that isn't JSON has no lengths, and gets the same refusal in both units.
  document = json.parse_with(body.bytes, lenient) catch _ { return false }
  var profile = document.root()
  for name in path { profile = profile.at(name) }
  count_lengths(profile, "_ft") > count_lengths(profile, "_m")
}

fn count_lengths(profile: json.Node, suffix: Str) -> Int {
  var count = 0
  for part in [profile, profile.at("tower_a"), profile.at("tower_b")] {
    count += count_own_lengths(part, suffix)
  }

  for point in profile.at("points").as_list() else json.no_items {
    count += count_own_lengths(point, suffix)
  }

  count
}

const length_names: List<Text> = ["length", "ground", "antenna", "distance"]

fn count_own_lengths(object: json.Node, suffix: Str) -> Int {
  var count = 0
  for member in object.as_object() else json.no_members {
    if member.name.strip_suffix(suffix) is some(name) and length_names.has(name) { count += 1 }
  }

  count
}
