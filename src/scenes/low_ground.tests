// Ground below sea level. A survey can't go below -500 m, but a link from an earlier release can.
import server/scenarios { anonymous, kill, start }
import ../main { with_low_ridge, with_server }
import ../profile { Profile, Tower }
import ../samples { mesa, ridge, with_points }
import ./api {
  add_link, add_ridge, answer_in, answers_at, ask, downloaded, expect_bad_survey, if_at, is_refused,
  is_stored, listed_ids, plans_in, register_paths, report, resurvey, set_antennas,
}
import ./drafts { draft }

with scenarios

test "a map's code for no data is refused as ground, in either unit" {
  with_server(() => {
    add_ridge()
    for hill in [ridge(hill: -9_999), ridge(hill: -500.01)] {
      expect_bad_survey(hill, "points[1].ground_m", "must be -500 to 10000")
    }

    sunken = Profile { ..ridge(), tower_b: Tower { ground_m: -500.01, antenna_m: 30 } }
    expect_bad_survey(sunken, "tower_b.ground_m", "must be -500 to 10000")
    expect answers_at("/links") == "1@1=0.86"

    expect resurvey(1, ridge(hill: -500)).status() == 200
    expect answer_in(report(1)) == (2, "0.17")
    expect report(1).json_at("obstacle") == `{"distance_m":5000.00,"ground_m":10.00}`

    for hill in ["-32768", "-9999", "-1640.44"] {
      expect_bad_survey(
        draft(mesa()).set("points[1].ground_ft", hill),
        "points[1].ground_ft",
        "must be -1640.43 to",
      )
    }

    expect resurvey(1, mesa(hill: -1_640.43)).status() == 200
    expect anonymous().get("/links/1").json_at("profile.points.1.ground_m") == "-500.00"
    expect answers_at("/links") == "1@3=0.17"
    expect report(1).json_at("obstacle") == `{"distance_m":4998.72,"ground_m":10.06}`
  })
}

test "a code for no data that's above the limit is taken as ground" {
  with_server(() => {
    add_ridge()
    expect add_link(mesa(hill: -999), "Mesa").status() == 201
    expect anonymous().get("/links/2").json_at("profile.points.1.ground_m") == "-304.50"
    expect answer_in(report(2)) == (1, "0.17")
    expect report(2).json_at("obstacle") == `{"distance_m":4998.72,"ground_m":10.06}`
  })
}

test "a link that's below sea level is answered like any other, and its ground stays a number" {
  sunken = Profile {
    ..with_points([(5_000, -430), (20_000, -430)]),
    tower_a: Tower { ground_m: -400, antenna_m: 30 },
    tower_b: Tower { ground_m: -390, antenna_m: 30 },
  }

  with_server(() => {
    add_ridge()
    expect add_link(sunken).status() == 201 and answer_in(report(2)) == (1, "0.61")
    expect report(2).json_at("obstacle") == `{"distance_m":20000.00,"ground_m":-430.00}`
    expect ask(2, "k=0.67").json_at("margin_m") == "4.73"
    expect plans_in(ask(2, "k=0.67")) == "(30.00, 30.00) (30.00, 30.00) (30.00, 30.00)"
    expect downloaded("").map(row => (row[0], row[9])) == [("1", "50.00"), ("2", "-430.00")]
  })
}

test "a stored link with lower ground keeps its answers, but its next survey has to meet the limit" {
  with_low_ridge(() => {
    expect is_stored(1, revision: 1, ridge(hill: -9_999))
    expect answer_in(report(1)) == (1, "0.17")
    expect register_paths.all(path => answers_at(path) == "1@1=0.17")
    expect plans_in(ask(1, "k=0.67")) == "(30.00, 30.00) (30.00, 30.00) (30.00, 30.00)"

    expect set_antennas(1, "35", "45", by: if_at(`"1"`)).int_at("revision") == 2
    expect answer_in(report(1)) == (2, "0.16")
    kill()
    start([])
    expect answer_in(report(1)) == (2, "0.16")
    expect is_stored(1, revision: 2, samples.with_heights(35, 45, [(5_000, 10), (20_000, -9_999)]))

    own_profile = anonymous().get("/links/1").json_at("profile")
    expect is_refused(resurvey(1, own_profile[..]), field: "points[1].ground_m")
    expect resurvey(1, ridge()).status() == 200
    expect answer_in(report(1)) == (3, "0.86")
  })
}

test "a stored link with lower ground can be renamed, flagged and removed" {
  with_low_ridge(() => {
    relabeled = anonymous().patch("/links/1", `{"name":"crest","flagged":true}`)
    expect relabeled.body == `{"id":1,"name":"crest","revision":1,"flagged":true}`
    expect is_stored(1, revision: 1, ridge(hill: -9_999))
    expect anonymous().delete("/links/1").status() == 204 and listed_ids("").is_empty()
  })
}
