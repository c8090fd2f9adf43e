// Which unit a bad profile is refused in, and the requests that take only meters.
import server/scenarios { anonymous }
import ../main { with_server }
import ../samples { level, mesa, ridge }
import ./api {
  add_link, add_ridge, answer_in, ask, expect_bad_survey, is_refused, is_stored, listed_ids, report,
  resurvey,
}
import ./drafts { Draft, Unit, draft, spaced }

with scenarios

const unknown = "isn't a known field"

test "a profile that has one length in the other unit is refused by that name" {
  with_server(() => {
    add_ridge()
    for survey in [draft(ridge()), draft(mesa())] {
      for field in survey.fields().filter(field => field != "frequency_mhz") {
        stray = in_other_unit(field)
        expect_bad_survey(survey.without(field).add(stray, "1001"), stray, unknown)
      }
    }

    expect_bad_survey(draft(mesa()).add("length_m", "39928.80"), "length_m", unknown)
    expect_ridge_is_unchanged()
  })
}

test "a stray length on every point is refused by that name, however many points there are" {
  with_server(() => {
    add_ridge()
    for point_count in [64, 65, 66, 10_000] {
      in_meters = draft(ridge()).add("points[1].ground_ft", "164").at(spaced(point_count, step: 3))
      expect_bad_survey(in_meters, "points[0].ground_ft", unknown)
      in_feet = draft(mesa()).add("points[1].ground_m", "50").at(spaced(point_count, step: 13))
      expect_bad_survey(in_feet, "points[0].ground_m", unknown)
    }

    expect_ridge_is_unchanged()
  })
}

test "a profile that has every length in both units is read in meters" {
  with_server(() => {
    add_ridge()
    var both = draft(mesa())
    for field in draft(ridge()).fields() {
      if field != "frequency_mhz" { both = both.add(field, "100") }
    }

    expect_bad_survey(both, "length_ft", unknown)
  })
}

test "a profile's other mistakes are told in its own unit" {
  with_server(() => {
    add_ridge()
    in_feet = draft(mesa())
    expect_bad_survey(in_feet.without("length_ft"), "length_ft", "is needed")
    expect_bad_survey(in_feet.without("points[0].ground_ft"), "points[0].ground_ft", "is needed")
    expect_bad_survey(`{"tower_a":{},"length_ft":9}`, "tower_a.ground_ft", "is needed")
    expect_bad_survey(in_feet.add("length_ft", "9"), "length_ft", "appears twice")
    expect_bad_survey(in_feet.set("frequency_mhz", "0"), "frequency_mhz", "must be 1 to")
    expect_bad_survey(in_feet.add("points[1].tree_m", "9"), "points[1].tree_m", unknown)

    whole = in_feet.json()
    expect is_refused(anonymous().post("/links", `{"profile":` + whole + "}"), field: "name")
    expect is_refused(resurvey(1, whole[..whole.size - 1]), saying: "ends too soon")

    // These have more problems than a refusal lists.
    expect_bad_survey(in_feet.at(List.filled(200, "1.001")), "points[0].distance_ft", "2 digits")
    with_trees = draft(level()).add("points[0].tree_ft", "9").at(List.filled(200, "1"))
    expect_bad_survey(with_trees, "points[0].tree_ft", unknown)

    expect_bad_survey("\{}", "length_m", "is needed")
    expect_ridge_is_unchanged()
  })
}

test "antennas and their limits can't be sent in feet" {
  with_server(() => {
    add_ridge()
    antennas = `{"antenna_a_ft":100,"antenna_b_ft":100}`
    expect is_refused(anonymous().put("/links/1/antennas", antennas), field: "antenna_a_ft")
    expect is_refused(ask(1, "k=1&max_a_ft=200"), field: "max_a_ft")
    expect_ridge_is_unchanged()
  })
}

test "any mixed profile is refused for its first length in the unit that it isn't read in" (
  length: Given,
  towers: (Pair, Pair),
  runs: Runs,
) {
  expect_read_in_commoner_unit(mixed(length, towers, runs))
}

test "each of a short profile's lengths counts toward its unit" {
  expect_read_in_commoner_unit(mixed(each_unit(), (each_pair(), each_pair()), [(1, each_pair())]))
}

fn in_other_unit(field: Str) -> Text {
  if field.ends_with("_m") { field.replace("_m", "_ft") } else { field.replace("_ft", "_m") }
}

fn expect_ridge_is_unchanged() {
  expect listed_ids("") == [1] and is_stored(1, revision: 1, ridge())
  expect answer_in(report(1)) == (1, "0.86")
}

// The units that a length is given in.
table Given   | units: List<Unit> {
  only_meters | [:meters]
  only_feet   | [:feet]
  both        | [:meters, :feet]
}

fn each_unit() -> Given { each(:only_meters, :only_feet) }

// The two lengths of a tower or a point.
type Pair = (Given, Given)

fn each_pair() -> Pair { (each_unit(), each_unit()) }

type RunSize = Int where 1 <= it <= 300  // well past the problems that one refusal lists

// Each is that many points in a row, all given alike.
type Runs = List<(RunSize, Pair)> where 1 <= it.size <= 3

// A profile that's valid but for its units.
fn mixed(length: Given, towers: (Pair, Pair), runs: Runs) -> Draft {
  var lengths: List<(Text, Given, Int)> = [("length", length, 40_000)]
  for (tower, (ground, antenna)) in [("tower_a", towers.0), ("tower_b", towers.1)] {
    lengths.append([("{tower}.ground", ground, 30), ("{tower}.antenna", antenna, 30)])
  }

  for at, (distance, ground) in runs.flat_map(((size, pair)) => List.filled(size, pair)) {
    lengths.push(("points[{at}].distance", distance, at + 1))
    lengths.push(("points[{at}].ground", ground, at + 1))
  }

  var survey = Draft().add("frequency_mhz", "6000")
  for (field, given, value) in lengths {
    for unit in given.units { survey = survey.add(field + unit.suffix, "{value}") }
  }

  survey
}

fn expect_read_in_commoner_unit(survey: Draft) {
  fields = survey.fields()
  is_in_feet =
    fields.count(field => field.ends_with("_ft")) > fields.count(field => field.ends_with("_m"))
  other_unit = if is_in_feet { "_m" } else { "_ft" }
  with_server(() => {
    add_ridge()
    if fields.first_where(field => field.ends_with(other_unit)) is some(stray) {
      expect_bad_survey(survey, stray, unknown)
    } else {
      expect resurvey(1, survey).status() == 200 and add_link(survey).status() == 201
    }
  })
}
