// Builds the JSON of a profile that a test has to spell out, or that isn't valid.
import json { Json }
import ../profile { Profile }
import ../samples

// The names of a JSON object's members, in order, each with its JSON.
type Members = List<(Text, Text)>

// A profile's objects, each under the path that a refusal gives it, such as "tower_a" or
// "points[0]". The profile's own members are under "".
pub type Draft { objects: Map<Text, Members> = Map() }

// Starts with no fields.
pub fn Draft.new() -> Draft { Draft {} }

// Starts from a valid profile, in meters or in feet.
pub fn draft(profile: any Json) -> Draft {
  document = json.parse(json.encode(profile))
  root = document.root()
  var objects = Map<Text, Members>()
  objects[""] = numbers_in(root)
  for tower in ["tower_a", "tower_b"] { objects[tower] = numbers_in(root.at(tower)) }
  for at, point in root.at("points").items() { objects["points[{at}]"] = numbers_in(point) }
  Draft { objects }
}

pub table Unit | suffix: Str {
  meters       | "_m"
  feet         | "_ft"
}

// The profile as it would be surveyed in this unit.
pub fn Unit.draft_of(self, profile: Profile) -> Draft {
  match self {
    :meters => draft(profile)
    :feet => draft(samples.in_feet(profile))
  }
}

// Whole numbers are written as a planner would write them, with no decimal places.
fn numbers_in(object: json.Node) -> Members {
  object.entries().filter_map(member => {
    number = try member.value.as_float()
    (Text(member.name), "{number}")
  })
}

// Splits a field's path into its object's path and its name.
fn split(field: Str) -> (Str, Str) {
  (before, after) = field.cut('.')
  if after is some(name) { (before, name) } else { ("", field) }
}

// Adds a field at the end of its object, even if it's there already.
pub fn Draft.add(take self, field: Str, value: Str) -> Draft {
  (object, name) = split(field)
  @objects.get_or_insert(object, []).push((name, value))
  self
}

pub fn Draft.set(take self, field: Str, value: Str) -> Draft {
  (object, at) = @find(field)
  @objects[object][at].1 = value
  self
}

pub fn Draft.without(take self, field: Str) -> Draft {
  (object, at) = @find(field)
  _ = @objects[object].remove(at)
  self
}

fn Draft.find(self, field: Str) -> (Text, Int) {
  (object, name) = split(field)
  (object, @objects[object].find_where(member => member.0 == name) else panic("no such field"))
}

// Replaces the points with copies of the last one, at these distances.
pub fn Draft.at(take self, distances: [Text]) -> Draft {
  last = @points().last() else panic("there's no point to copy")
  @objects.retain((path, _) => not path.starts_with("points"))
  for at, distance in distances {
    @objects["points[{at}]"] = last.map(((name, value)) => {
      (name, if name.starts_with("distance") { distance } else { value })
    })
  }

  self
}

// Distances for `at`, each a `step` beyond the one before.
pub fn spaced(count: Int, step: Int) -> List<Text> {
  List.filled_by(count, i => "{step * (i + 1)}")
}

// The path of every field, in the order that they're sent.
pub fn Draft.fields(self) -> List<Text> {
  @objects.entry_list().flat_map(object => {
    object.value.map(((name, _)) => if object.key == "" { name } else { "{object.key}.{name}" })
  })
}

fn Draft.points(self) -> List<Members> {
  @objects.filter_map((path, members) => if path.starts_with("points") { members } else { none })
}

pub fn Draft.json(self) -> Text {
  points = @points().map(point => object_of(point)).join(",")
  object_of(
    @objects[""] + [
      ("tower_a", object_of(@objects["tower_a"])),
      ("tower_b", object_of(@objects["tower_b"])),
      ("points", "[{points}]"),
    ]
  )
}

fn object_of(members: Members) -> Text {
  "\{" + members.map(((name, value)) => "\"{name}\":{value}").join(",") + "}"
}

test "a draft is sent as it's been changed" {
  changed = draft(samples.ridge())
    .set("tower_b.ground_m", "x")
    .add("length_m", "0.5")
    .without("tower_a.antenna_m")
    .at(["1", "1.001"])
  expect changed.json()
    == `{"length_m":40000,"frequency_mhz":6000,"length_m":0.5,`
      + `"tower_a":{"ground_m":70},"tower_b":{"ground_m":x,"antenna_m":30},`
      + `"points":[{"distance_m":1,"ground_m":50},{"distance_m":1.001,"ground_m":50}]}`
}
