// Setting a link's antennas.
import tasks
import server/scenarios { Reply, TestClient, anonymous, power_loss, start }
import ../main { with_server }
import ../profile { AntennaHeight, Profile, Tower }
import ../samples { ridge, with_heights, with_hill, with_points }
import ./api {
  add_link, add_ridge, answer_in, if_at, is_outdated, is_refused, is_stored, listed_ids, report,
  resurvey, set_antennas,
}

with scenarios

test "setting the antennas makes a revision with a new answer, which outlasts a restart" {
  with_server(() => {
    add_ridge()
    expect answer_in(report(1)) == (1, "0.86")
    first = set_antennas(1, "40.26", "40.26", by: if_at(`"1"`))
    expect first.status() == 200
    expect first.body == `{"id":1,"name":"Ridge","revision":2,"flagged":false}`
    expect answer_in(report(1)) == (2, "0.68") and listed_ids("?fades_at=0.67") == [1]

    expect is_outdated(set_antennas(1, "40.27", "40.27", by: if_at(`"1"`)), present: 2)
    expect set_antennas(1, "40.27", "40.27", by: if_at(`"2"`)).int_at("revision") == 3
    expect answer_in(report(1)) == (3, "0.67") and listed_ids("?fades_at=0.67").is_empty()

    power_loss()
    start([])
    expect is_stored(1, revision: 3, with_heights(40.27, 40.27, [(5_000, 10), (20_000, 50)]))
  })
}

test "antennas may be set to any height, even the same, and the rest of the link stays" {
  with_server(() => {
    _ = add_link(samples.downhill())
    _ = anonymous().patch("/links/1", `{"name":"crest","flagged":true}`)
    same = set_antennas(1, "30", "45")
    expect same.body == `{"id":1,"name":"crest","revision":2,"flagged":true}`
    expect is_stored(1, revision: 2, samples.downhill())

    _ = set_antennas(1, "0", "10000")
    expect is_stored(1, revision: 3, Profile {
      ..samples.downhill(),
      tower_a: Tower { ground_m: 120, antenna_m: 0 },
      tower_b: Tower { ground_m: 15, antenna_m: 10_000 },
    })
  })
}

test "bad heights get 400 and a missing link 404, whichever revision is named" {
  with_server(() => {
    add_ridge()
    for planner in [anonymous(), if_at(`"1"`), if_at(`"2"`)] {
      expect is_refused(
        planner.put("/links/1/antennas", `{"antenna_a_m":40}`),
        field: "antenna_b_m",
      )
      expect is_refused(
        planner.put("/links/1/antennas", `{"antenna_b_m":40}`),
        field: "antenna_a_m",
      )
      for bad in ["-1", "-0.01", "10000.01", "40.275", "null"] {
        expect is_refused(set_antennas(1, bad, "40", by: planner), field: "antenna_a_m")
        expect is_refused(set_antennas(1, "40", bad, by: planner), field: "antenna_b_m")
      }

      expect is_refused(set_antennas(1, "40", `40,"points":[]`, by: planner), field: "points")
      expect planner.put("/links/1/antennas", "null").status() == 400  // a plan that wasn't found
      expect set_antennas(99, "40", "40", by: planner).status() == 404
    }

    expect is_stored(1, revision: 1, ridge())
  })
}

test "whatever fails, antennas that are set again under their key are set once" {
  with_server(() => {
    add_ridge()
    _ = report(1)
    planner = if_at(`"1"`).with_header("idempotency-key", "key")
    reply = simulate(() => set_antennas(1, "40.27", "40.27", by: planner))
    if reply.end is :status(200) { expect answer_in(report(1)) == (2, "0.67") }
    expect set_antennas(1, "40.27", "40.27", by: planner).int_at("revision") == 2
    expect answer_in(report(1)) == (2, "0.67")

    expect resurvey(1, with_hill(63)).int_at("revision") == 3
    expect set_antennas(1, "40.27", "40.27", by: planner).int_at("revision") == 2
    expect set_antennas(1, "50", "50", by: planner).status() == 409
    expect is_stored(1, revision: 3, with_hill(63))
  })
}

test "setting the antennas never undoes a survey that arrives at the same time" {
  with_server(() => {
    _ = add_link(with_points([(10_000, 70), (30_000, 70)]))
    (surveyed, set) = race_survey_and_antennas(anonymous())
    expect [surveyed.int_at("revision"), set.int_at("revision")].sorted() == [2, 3]
    height: AntennaHeight = if set.int_at("revision") == 3 { 45 } else { 30 }
    expect is_stored(1, revision: 3, with_heights(height, height, [(20_000, 55)]))
  })
}

test "of a survey and antennas that are sent at once for one revision, just one is accepted" {
  with_server(() => {
    add_ridge()
    (surveyed, set) = race_survey_and_antennas(if_at(`"1"`))
    if surveyed.status() == 200 {
      expect is_outdated(set, present: 2)
      expect is_stored(1, revision: 2, with_points([(20_000, 55)]))
    } else {
      expect is_outdated(surveyed, present: 2) and set.status() == 200
      expect is_stored(1, revision: 2, with_heights(45, 45, [(5_000, 10), (20_000, 50)]))
    }
  })
}

// Sends link 1 a survey of one new point, and at the same time sets its antennas to 45 m.
fn race_survey_and_antennas(planner: TestClient) -> (Reply, Reply) {
  survey = with_points([(20_000, 55)])
  survey_at = each(0, 1)
  replies = simulate(only: [], () => tasks.map_index(2, i => {
    if i == survey_at {
      resurvey(1, survey, by: planner)
    } else {
      set_antennas(1, "45", "45", by: planner)
    }
  }))

  (replies[survey_at], replies[1 - survey_at])
}
