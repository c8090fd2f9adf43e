// Surveys that are refused for a misplaced point or a bad field, and what the refusal says.
import server/scenarios { anonymous }
import ../main { with_server }
import ../samples { level, mesa, ridge, with_hill, with_points }
import ./api {
  add_link, add_ridge, expect_bad_survey, if_at, is_refused, is_stored, listed_ids, resurvey,
}
import ./drafts { Draft, Unit, draft, spaced }

with scenarios

const unordered = "strictly increase"
const outside = "between the two towers"

test "distances have to increase strictly" {
  with_server(() => {
    expect is_refused(add_link(draft(level()).at(["500", "500"])), saying: unordered)
    expect is_refused(add_link(draft(level()).at(["100", "500", "499.99"])), saying: unordered)
    expect add_link(draft(level()).at(["500", "500.01"])).int_at("id") == 1
  })
}

test "every point has to lie between the towers" {
  with_server(() => {
    one_km = draft(level())
    expect is_refused(add_link(one_km.at(["500", "1000"])), saying: outside)
    expect is_refused(add_link(one_km.at(["1000.01"])), saying: outside)
    expect is_refused(add_link(one_km.at(["0", "500"])), field: "profile.points[0].distance_m")
    expect is_refused(add_link(one_km.at(["-1", "500"])), field: "profile.points[0].distance_m")
    expect add_link(one_km.at(["0.01", "999.99"])).int_at("id") == 1
  })
}

test "a link needs a name, a point, and measurements that make sense" {
  with_server(() => {
    good = draft(level())
    expect is_refused(add_link(good, name: ""), field: "name")
    expect is_refused(add_link(good.at([])), saying: "1 to 10,000 points")
    expect is_refused(add_link(good.at(["500.001"])), field: "profile.points[0].distance_m")
    for (field, value) in [("frequency_mhz", "0"), ("tower_a.antenna_m", "-1")] {
      expect is_refused(add_link(good.set(field, value)), field: "profile.{field}")
    }

    // The order of the fields doesn't matter.
    ground_first = good.without("points[0].distance_m").add("points[0].distance_m", "500")
    expect add_link(ground_first).status() == 201 and is_stored(1, revision: 1, level())
  })
}

test "a refused edit changes nothing" {
  with_server(() => {
    _ = add_link(with_hill(50))
    expect is_refused(resurvey(1, draft(level()).at(["600", "500"])), saying: unordered)
    expect is_refused(resurvey(1, draft(level()).at(["1000"])), saying: outside)
    expect is_stored(1, revision: 1, with_hill(50))
    expect resurvey(2, with_hill(63)).status() == 404
    expect anonymous().get("/links/2").status() == 404
  })
}

test "points that round to one distance, or onto a tower, are refused and never dropped" {
  with_server(() => {
    add_ridge()
    in_feet = draft(mesa())
    refusals = [
      (in_feet.at(["1000", "1000.01"]), unordered),
      (in_feet.at(["1000", "2000", "1999"]), unordered),
      (in_feet.at(["1000", "130999.99"]), outside),
      (in_feet.at(["131001"]), outside),
      (in_feet.at([]), "1 to 10,000 points"),
    ]

    for (survey, reason) in refusals {
      expect is_refused(resurvey(1, survey), saying: reason)
      expect is_refused(add_link(survey), saying: reason)
    }

    expect_bad_survey(in_feet.at(["0.01"]), "points[0].distance_ft", "must be 0.02 to")
    expect is_stored(1, revision: 1, ridge())

    id = add_link(in_feet.at(["0.02", "1000.01", "1000.02", "130999.98"])).int_at("id")
    link = anonymous().get("/links/2")
    expect id == 2 and link.int_at("profile.points.size") == 4
    expect List.filled_by(4, i => link.json_at("profile.points.{i}.distance_m"))
      == ["0.01", "304.80", "304.81", "39928.79"]
  })
}

test "a refusal names the first point that's misplaced, and the rule that it breaks" {
  with_server(() => {
    add_ridge()
    (in_meters, in_feet) = (draft(ridge()), draft(mesa()))
    repeated = in_meters.at(spaced(10_000, step: 3)).set("points[7000].distance_m", "21000")
    expect_bad_survey(repeated, "points[7000].distance_m", unordered)
    expect_bad_survey(in_meters.at(["5000", "45000", "20000"]), "points[1].distance_m", outside)
    expect_bad_survey(in_meters.at(["5000", "20000", "10000"]), "points[2].distance_m", unordered)
    expect_bad_survey(in_feet.at(["100", "1000", "1000.01"]), "points[2].distance_ft", unordered)
    expect_bad_survey(in_feet.at(["100", "130999.99"]), "points[1].distance_ft", outside)
    expect listed_ids("") == [1] and is_stored(1, revision: 1, ridge())
  })
}

test "a refusal for a misplaced point says what the point must be, in the unit that was sent" {
  beyond = "must be beyond the point before it, so that distances strictly increase"
  short = "must be short of tower B, so that points are between the two towers"
  rounded = ", once they're rounded to the centimeter"
  with_server(() => {
    add_ridge()
    for (survey, message) in [
      (draft(ridge()).at(["5000", "20000", "10000"]), "points[2].distance_m: {beyond}"),
      (draft(ridge()).at(["5000", "40000"]), "points[1].distance_m: {short}"),
      (draft(mesa()).at(["100", "1000", "1000.01"]), "points[2].distance_ft: {beyond}{rounded}"),
    ] {
      reply = resurvey(1, survey)
      expect is_refused(reply) and reply.text_at("message") == message
    }

    expect is_stored(1, revision: 1, ridge())
  })
}

test "any misplaced point is named once every point before it is in place" (
  drawn: Places,
  is_sorted: Bool,
  unit: Unit,
) {
  // A profile is accepted or refused as a whole, so its first misplaced point is the one that ends
  // the shortest beginning of it that's refused.
  places = if is_sorted { drawn.sorted() } else { drawn }
  is_valid = List.filled_by(places.size, last => {
    places[..=last] == Set.of(places[..=last]).keys().filter(place => place < 10).sorted()
  })

  tenth = if unit is :feet { 13_100 } else { 4_000 }
  survey = ridge_or_mesa(unit).at(places.map(place => "{place * tenth}"))
  with_server(() => {
    add_ridge()
    if is_valid.find(false) is some(at) {
      reason = if places[at] >= 10 { outside } else { unordered }
      expect_bad_survey(survey, "points[{at}].distance{unit.suffix}", reason)
    } else {
      expect resurvey(1, survey).status() == 200 and add_link(survey).status() == 201
    }
  })
}

test "a missing, unknown or out-of-range field is reported before a misplaced point" {
  with_server(() => {
    add_ridge()
    for unit in Unit.all {
      survey = ridge_or_mesa(unit).at(["9", "9", "777"])
      field = "points[2].distance{unit.suffix}"
      expect_bad_survey(survey.without(field), field, "is needed")
      expect_bad_survey(survey.add("points[2].x", "1"), "points[2].x", "isn't a known field")
      expect_bad_survey(survey.set(field, "0"), field, "must be 0.0")
    }
  })
}

test "a bad name, bad ground or too many points is reported before a misplaced point" {
  with_server(() => {
    add_ridge()
    for unit in Unit.all {
      repeated = ridge_or_mesa(unit).at(["5000", "5000"])
      expect is_refused(add_link(repeated, name: ""), field: "name")
      name_last = `{"profile":` + repeated.json() + `,"name":""}`
      expect is_refused(anonymous().post("/links", name_last), field: "name")
    }

    low = draft(with_points([(5_000, 10)])).at(["5000", "5000", "20000"])
    expect is_refused(resurvey(1, low.set("points[2].ground_m", "-9999")), "points[2].ground_m")

    crowded = resurvey(1, draft(ridge()).at(List.filled(10_001, "5")))
    expect is_refused(crowded) and crowded.text_at("message") == "must have 1 to 10,000 points"
  })
}

test "bad ground is reported before a missing link or another revision" {
  with_server(() => {
    add_ridge()
    no_data = ridge(hill: -9_999)
    expect is_refused(resurvey(99, no_data), field: "points[1].ground_m")
    expect is_refused(resurvey(1, no_data, by: if_at(`"7"`)), field: "points[1].ground_m")
  })
}

// A distance in tenths of a link's length, so that points often repeat, or reach tower B.
type Tenths = Int where 1 <= it <= 11

type Places = List<Tenths> where 1 <= it.size <= 8

fn ridge_or_mesa(unit: Unit) -> Draft {
  match unit {
    :meters => draft(ridge())
    :feet => draft(mesa())
  }
}
