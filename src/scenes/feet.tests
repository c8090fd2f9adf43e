// Surveys in feet that are accepted.
import tasks
import server/scenarios { anonymous, kill, start }
import ../clearance { Factor }
import ../feet { PointInFeet, ProfileInFeet, TowerInFeet }
import ../main { with_server }
import ../profile { StoredGround }
import ../samples { mesa, ridge, with_hill }
import ./api {
  add_edited_link, add_link, answer_in, ask, downloaded, heights, if_at, is_outdated, is_refused,
  is_stored, listed_ids, report, resurvey,
}
import ./drafts { Unit, draft, spaced }

with scenarios

test "a survey in feet is stored and shown in meters" {
  with_server(() => {
    added = add_link(draft(mesa()))
    expect added.status() == 201 and added.int_at("id") == 1 and added.int_at("revision") == 1
    expect anonymous().get("/links/1").json_at("profile")
      == `{"length_m":39928.80,"frequency_mhz":6000.000,`
        + `"tower_a":{"ground_m":70.10,"antenna_m":30.48},`
        + `"tower_b":{"ground_m":70.10,"antenna_m":30.48},"points":[`
        + `{"distance_m":4998.72,"ground_m":10.06},{"distance_m":19964.40,"ground_m":49.99}]}`
    expect not anonymous().get("/links/1").contains("_ft")
  })
}

test "a survey in feet gets its report, its plans and its row in meters" {
  with_server(() => {
    _ = add_link(mesa())
    expect answer_in(report(1)) == (1, "0.85")
    expect report(1).json_at("obstacle") == `{"distance_m":19964.40,"ground_m":49.99}`
    expect ask(1, "k=0.67").json_at("margin_m") == "-9.50"
    expect ask(1, "k=0.67").json_at("raise_both") == heights("39.98", "39.98")
    expect downloaded("")[0][4..] == ["39928.80", "6000.000", "clears", "0.85", "19964.40", "49.99"]
  })
}

test "a link's next survey may be in either unit" {
  with_server(() => {
    _ = add_link(mesa())
    expect answer_in(report(1)) == (1, "0.85")
    expect resurvey(1, mesa(hill: 200), by: if_at(`"1"`)).int_at("revision") == 2
    expect answer_in(report(1)) == (2, "1.20")
    expect report(1).json_at("obstacle") == `{"distance_m":19964.40,"ground_m":60.96}`
    expect is_outdated(resurvey(1, mesa(hill: 200), by: if_at(`"1"`)), present: 2)
    expect resurvey(1, ridge()).int_at("revision") == 3
    expect answer_in(report(1)) == (3, "0.86") and is_stored(1, revision: 3, ridge())
  })
}

test "each length is stored as its nearest centimeter, and an exact half goes away from zero" {
  halves = ProfileInFeet {
    length_ft: 10_000,
    frequency_mhz: 6_000,
    tower_a: TowerInFeet { ground_ft: 0.01, antenna_ft: 100.01 },
    tower_b: TowerInFeet { ground_ft: 6.25, antenna_ft: 6.25 },
    points: [
      PointInFeet { distance_ft: 1_000, ground_ft: -6.25 },
      PointInFeet { distance_ft: 2_000, ground_ft: -0.01 },
      PointInFeet { distance_ft: 3_000, ground_ft: 6.24 },
      PointInFeet { distance_ft: 5_031.25, ground_ft: 31.25 },
    ],
  }

  with_server(() => {
    expect add_link(halves).int_at("id") == 1
    expect anonymous().get("/links/1").json_at("profile")
      == `{"length_m":3048.00,"frequency_mhz":6000.000,`
        + `"tower_a":{"ground_m":0.00,"antenna_m":30.48},`
        + `"tower_b":{"ground_m":1.91,"antenna_m":1.91},"points":[`
        + `{"distance_m":304.80,"ground_m":-1.91},{"distance_m":609.60,"ground_m":0.00},`
        + `{"distance_m":914.40,"ground_m":1.90},{"distance_m":1533.53,"ground_m":9.53}]}`
    expect answer_in(report(1)) == (1, "0.05")
  })
}

test "feet are rounded only if they're in range and have two decimal places" {
  with_server(() => {
    _ = add_link(mesa())
    survey = draft(mesa())
    expect resurvey(1, survey.set("tower_a.antenna_ft", "32808.41")).int_at("revision") == 2
    for (field, value) in [
      ("tower_a.antenna_ft", "32808.42"),
      ("length_ft", "9000000000000000"),
      ("points[1].ground_ft", "164.005"),
    ] {
      expect is_refused(resurvey(1, survey.set(field, value)), field)
    }

    link = anonymous().get("/links/1")
    expect link.int_at("revision") == 2 and link.json_at("profile.tower_a.antenna_m") == "10000.00"
  })
}

test "a survey of the most points in feet keeps them all, even across a crash" {
  with_server(() => {
    expect add_link(draft(mesa()).at(spaced(10_000, step: 13))).int_at("id") == 1
    for is_restarted in [false, true] {
      if is_restarted {
        kill()
        start([])
      }

      expect answer_in(report(1)) == (1, "0.85")
      expect report(1).json_at("obstacle") == `{"distance_m":19300.85,"ground_m":49.99}`
      link = anonymous().get("/links/1")
      expect link.int_at("profile.points.size") == 10_000
      expect link.json_at("profile.points.0") == `{"distance_m":3.96,"ground_m":49.99}`
      expect link.json_at("profile.points.9999") == `{"distance_m":39624.00,"ground_m":49.99}`
    }
  })
}

test "a link gets the same answers whichever unit it came in" (seed: u64, k: Factor) {
  profile = samples.likely(seed)
  with_server(() => {
    replies = Unit.all.map(unit => {
      id = add_link(unit.draft_of(profile)).int_at("id")
      expect is_stored(id, revision: 1, profile)
      [report(id), ask(id, "k={k}")].map(reply => reply.body.replace("\"id\":{id},", ""))
    })

    rows = downloaded("")
    expect replies[0] == replies[1] and rows[0][1..] == rows[1][1..]
  })
}

test "whatever fails, a survey in feet that's sent again under its key is saved once" {
  with_server(() => {
    adder = anonymous().with_header("idempotency-key", "add")
    for _ in 0..2 { expect add_link(mesa(), "Mesa", by: adder).int_at("id") == 1 }

    expect answer_in(report(1)) == (1, "0.85")

    planner = if_at(`"1"`).with_header("idempotency-key", "survey")
    reply = simulate(() => resurvey(1, mesa(hill: 200), by: planner))
    if reply.end is :status(200) { expect answer_in(report(1)) == (2, "1.20") }
    expect resurvey(1, mesa(hill: 200), by: planner).int_at("revision") == 2

    // These would be stored alike, but they're different bodies.
    stored = mesa(hill: 200).to_profile()
    expect resurvey(1, mesa(hill: 200.01), by: planner).status() == 409
    expect resurvey(1, stored, by: planner).status() == 409
    expect listed_ids("") == [1] and is_stored(1, revision: 2, stored)
  })
}

test "of surveys in both units that are sent at once for one revision, just one is accepted" {
  with_server(() => {
    add_edited_link()
    hills: List<StoredGround> = [10, 11, 12, 13]
    replies = simulate(only: [], () => tasks.map_index(4, i => {
      resurvey(1, Unit.all[i % 2].draft_of(with_hill(hills[i])), by: if_at(`"2"`))
    }))

    accepted = replies.find_where(reply => reply.status() == 200) else panic("none was accepted")
    expect replies.count(reply => is_outdated(reply, present: 3)) == 3
    expect is_stored(1, revision: 3, with_hill(hills[accepted]))

    // A bad body's 400 comes first in feet too.
    expect resurvey(1, draft(mesa()).at(["1000", "1000.01"]), by: if_at(`"2"`)).status() == 400
    expect resurvey(99, mesa(), by: if_at(`"2"`)).status() == 404
  })
}
