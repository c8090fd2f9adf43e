// These tests run the real server on a simulated network, disk and clock.
import csv
import json
import tasks
import server/access_test { Customer }
import server/request_search
import server/scenarios {
  Reply, TestClient, anonymous, becomes_true, kill, power_loss, set_disk_fault, start,
}
import ./profile { AntennaHeight, Distance, GroundHeight, Profile, Tower }
import ./samples { ridge, with_hill, with_points }
import ./scenes/api {
  add_edited_link, add_link, add_ridge, answer_in, answers_at, answers_in, ask, downloaded,
  expect_bad_survey, heights, if_at, is_outdated, is_refused, is_stored, listed_ids, margin_in,
  plans_in, register_paths, rename, report, resurvey, set_antennas,
}
import ./scenes/drafts { Draft, Unit, draft }
import ./state { Name }

with scenarios

pub fn with_server(scenario: fn()) { scenarios.run(main, scenario) }

// Their factors are 0.86, 0.48, none, 1.34 and 0.86.
fn add_five_links() {
  hills: List<GroundHeight> = [50, 20, 120, 63, 50]
  for hill in hills {
    expect add_link(with_hill(hill), "hill of {hill}").status() == 201
  }
}

test "the register states its range, and lists the worst links first" {
  with_server(() => {
    expect anonymous().get("/links").body == `{"range":{"lowest":0.01,"highest":10.00},"links":[]}`
    add_five_links()
    expect listed_ids("") == [3, 4, 1, 5, 2]
    _ = resurvey(2, with_hill(70))
    expect listed_ids("") == [3, 2, 4, 1, 5]
    expect anonymous().get("/links").json_at("links.1") == report(2).body
  })
}

test "the list can keep only the links that fade at a factor, or that are flagged" {
  with_server(() => {
    add_five_links()
    expect listed_ids("?fades_at=0.85") == [3, 4, 1, 5]
    expect listed_ids("?fades_at=0.86") == [3, 4]
    expect listed_ids("?fades_at=10") == [3]
    expect anonymous().get("/links?fades_at=10.01").status() == 400

    for id in [2, 4] { _ = anonymous().patch("/links/{id}", `{"flagged":true}`) }
    expect listed_ids("?flagged=true") == [4, 2] and listed_ids("?flagged=false") == [3, 1, 5]
    expect listed_ids("?flagged=true&fades_at=0.67") == [4]
  })
}

test "the spreadsheet has each link with its current factor" {
  with_server(() => {
    _ = add_link(with_hill(50), "Ærø hill")
    _ = add_link(with_hill(120), "peak")
    _ = anonymous().patch("/links/2", `{"flagged":true}`)
    sheet = anonymous().get("/links.csv")
    expect sheet.header("content-type") == "text/csv; charset=utf-8"
    expect sheet.header("content-disposition").contains("links.csv")
    expect sheet.bytes().starts_with("\u{feff}")  // so that Excel reads it as UTF-8
    expect sheet.body.lines() == [
      "id,name,revision,flagged,length_m,frequency_mhz,status,critical_k,obstacle_distance_m,obstacle_ground_m",
      "2,peak,1,true,40000.00,6000.000,obstructed,,20000.00,120.00",
      "1,Ærø hill,1,false,40000.00,6000.000,clears,0.86,20000.00,50.00",
    ]

    _ = resurvey(1, with_hill(63))
    expect downloaded("?flagged=false").map(row => (row[0], row[2], row[7])) == [("1", "2", "1.34")]
  })
}

test "a name can't run as a formula, turn into a date or break its row" {
  with_server(() => {
    for name in ["Site 4", "=1+1", "3-12", "east, \"new\"\nmast"] {
      _ = add_link(with_hill(50), name)
    }

    expect downloaded("").map(row => row[1]) == ["Site 4", "'=1+1", "'3-12", "east, \"new\"\nmast"]
  })
}

test "a site code that looks like a month and a day doesn't turn into a date" {
  with_server(() => {
    _ = add_link(with_hill(50), "MAR12")
    expect downloaded("")[0][1] == "'MAR12"
  })
}

fn downloaded_names(names: [Text]) -> List<Text> {
  for name in names { expect add_link(with_hill(50), name).status() == 201 }
  downloaded("").map(row => row[1])
}

test "a date is marked, however its month is spelled and wherever that comes" {
  months = "January February March April May June July August September October November December"
  month = each(months.words().list())
  spellings: List<Text> = [month, month[..3].upper_ascii(), month.first_bytes(4).lower_ascii()]
  dates = spellings.flat_map(m => {
    [
      "{m}12",
      "{m} 1",
      "{m}-27",
      "1 {m}",
      "12{m}2027",
      "3/{m}/27",
      "{m} 3, 2027",
      "{m} 3 4:30 PM",
    ].list()
  })

  with_server(() => {
    expect downloaded_names(dates) == dates.map(date => "'{date}")
  })
}

test "a time of day is marked, and a name that only has a number in it isn't" {
  times: List<Text> = ["1 PM", "3:30am", "12 A", "9 p", "2027-03-12T10:00"]
  ordinary: List<Text> = [
    "Marsh 12", "May Hill 2", "March", "A1", "PM 3", "LNK-0421", "12", "東京 4",
  ]
  with_server(() => {
    expect downloaded_names(times + ordinary) == times.map(time => "'{time}") + ordinary
  })
}

test "any name can be read back from the spreadsheet" (name: Name) {
  with_server(() => {
    expect csv.unescape_formula(downloaded_names([name])[0]) == name
  })
}

test "a filter that isn't known is refused by name" {
  path = each(register_paths)
  with_server(() => {
    _ = add_link(with_hill(50))
    expect is_refused(anonymous().get("{path}?fade_at=0.67"), field: "fade_at")
    expect is_refused(anonymous().get("{path}?flagged=true&Fades_at=1"), field: "Fades_at")
    expect is_refused(anonymous().get("{path}?page&flagged=true"), field: "page")
    expect is_refused(anonymous().get("{path}?flagged%5B%5D=true"), field: "flagged[]")
    expect is_refused(anonymous().get("{path}?flagged+=true"), field: "flagged ")
    expect is_refused(anonymous().get("{path}??flagged=true"), field: "?flagged")
    expect is_refused(anonymous().get("{path}?%zz=1"), field: "%zz")
    expect is_refused(anonymous().get("{path}?%ff=1"), field: "\u{fffd}")
    expect is_refused(anonymous().get("{path}?=0.67"))
  })
}

test "a filter needs exactly one value" {
  path = each(register_paths)
  with_server(() => {
    _ = add_link(with_hill(50))
    for name in ["flagged", "fades_at"] {
      for query in ["{name}", "{name}=", "{name}=+", "{name}=1&{name}=", "{name}=1&{name}=1"] {
        expect is_refused(anonymous().get("{path}?{query}"), field: name)
      }
    }

    expect is_refused(anonymous().get("{path}?flagged=true&fades_at"), field: "fades_at")
  })
}

test "a bare ? is no filter, an escaped name is heeded, and other routes ignore a query" {
  with_server(() => {
    _ = add_link(with_hill(50))
    valley = json.object().put("name", "valley").put("profile", with_hill(10)).finish()
    expect anonymous().post("/links?x=", valley).status() == 201
    for path in register_paths {
      for query in ["", "&"] { expect answers_at("{path}?{query}") == "1@1=0.86 2@1=0.41" }
      for query in ["fades_at=0.67", "&fades%5Fat=0.67&"] {
        expect answers_at("{path}?{query}") == "1@1=0.86"
      }
    }

    for path in ["/links/1", "/links/1/critical-k", "/healthz"] {
      expect anonymous().get("{path}?fade_at=0.67&flagged").status() == 200
    }
  })
}

test "a list or a spreadsheet that races edits shows the register at one moment" {
  path = each(register_paths)
  with_server(() => {
    _ = add_link(with_hill(50))
    _ = add_link(with_hill(60), "crest")
    if each(false, true) { _ = answers_at(path) }  // with and without answers already kept

    moments: List<Text> = [
      "2@1=1.19 1@1=0.86", "1@2=1.34 2@1=1.19", "1@2=1.34 2@2=0.48", "2@2=0.48",
    ]
    seen = simulate(only: [], () => tasks.map_index(3, i => {
      if i > 0 { return List.filled_by(4, _ => answers_at(path)) }
      expect resurvey(1, with_hill(63)).status() == 200 and answers_at(path) == moments[1]
      expect resurvey(2, with_hill(20)).status() == 200 and answers_at(path) == moments[2]
      expect anonymous().delete("/links/1").status() == 204
      [answers_at(path)]
    }))

    // No reader goes back in time.
    expect seen[0] == [moments[3]]
    for answers in seen {
      expect answers.all(answer => moments.has(answer))
      expect answers.filter_map(answer => moments.find(answer)).is_sorted()
    }

    expect register_paths.all(other => answers_at(other) == moments[3])
  })
}

test "whatever fails during an edit, a list or a spreadsheet is for the profiles that are stored" {
  path = each(register_paths)
  with_server(() => {
    _ = add_link(with_hill(50))
    _ = add_link(with_hill(60), "crest")
    (unedited, edited) = ("2@1=1.19 1@1=0.86", "1@2=1.34 2@1=1.19")
    expect answers_at(path) == unedited

    replies = simulate(() => tasks.map_index(2, i => {
      if i == 0 {
        [resurvey(1, with_hill(63))]
      } else {
        List.filled_by(2, _ => anonymous().get(path))
      }
    }))

    stored = if is_stored(1, revision: 2, with_hill(63)) { edited } else { unedited }
    if replies[0][0].end is :status(200) { expect stored == edited }
    for reply in replies[1] {
      if reply.end is :status(200) {
        expect answers_in(reply) == unedited or answers_in(reply) == stored
      }
    }

    expect register_paths.all(other => answers_at(other) == stored)
    revision = resurvey(1, with_hill(20)).int_at("revision")
    expect register_paths.all(other => answers_at(other) == "2@1=1.19 1@{revision}=0.48")
  })
}

test "setting the antennas makes a revision with a new answer, which outlasts a restart" {
  with_server(() => {
    add_ridge()
    expect answer_in(report(1)) == (1, "0.86")
    first = set_antennas(1, "40.26", "40.26", by: if_at(`"1"`))
    expect first.status() == 200
    expect first.body == `{"id":1,"name":"Ridge","revision":2,"flagged":false}`
    expect answer_in(report(1)) == (2, "0.68") and listed_ids("?fades_at=0.67") == [1]

    expect is_outdated(set_antennas(1, "40.27", "40.27", by: if_at(`"1"`)), present: 2)
    expect set_antennas(1, "40.27", "40.27", by: if_at(`"2"`)).int_at("revision") == 3
    expect answer_in(report(1)) == (3, "0.67") and listed_ids("?fades_at=0.67").is_empty()

    power_loss()
    start([])
    expect is_stored(1, revision: 3, samples.with_heights(40.27, 40.27, [
      (5_000, 10),
      (20_000, 50),
    ]))
  })
}

test "antennas may be set to any height, even the same, and the rest of the link stays" {
  with_server(() => {
    _ = add_link(samples.downhill())
    _ = anonymous().patch("/links/1", `{"name":"crest","flagged":true}`)
    same = set_antennas(1, "30", "45")
    expect same.body == `{"id":1,"name":"crest","revision":2,"flagged":true}`
    expect is_stored(1, revision: 2, samples.downhill())

    _ = set_antennas(1, "0", "10000")
    expect is_stored(1, revision: 3, Profile {
      ..samples.downhill(),
      tower_a: Tower { ground_m: 120, antenna_m: 0 },
      tower_b: Tower { ground_m: 15, antenna_m: 10_000 },
    })
  })
}

test "bad heights get 400 and a missing link 404, whichever revision is named" {
  with_server(() => {
    add_ridge()
    for planner in [anonymous(), if_at(`"1"`), if_at(`"2"`)] {
      expect is_refused(
        planner.put("/links/1/antennas", `{"antenna_a_m":40}`),
        field: "antenna_b_m",
      )
      expect is_refused(
        planner.put("/links/1/antennas", `{"antenna_b_m":40}`),
        field: "antenna_a_m",
      )
      for bad in ["-1", "-0.01", "10000.01", "40.275", "null"] {
        expect is_refused(set_antennas(1, bad, "40", by: planner), field: "antenna_a_m")
        expect is_refused(set_antennas(1, "40", bad, by: planner), field: "antenna_b_m")
      }

      expect is_refused(set_antennas(1, "40", `40,"points":[]`, by: planner), field: "points")
      expect planner.put("/links/1/antennas", "null").status() == 400  // a plan that wasn't found
      expect set_antennas(99, "40", "40", by: planner).status() == 404
    }

    expect is_stored(1, revision: 1, ridge())
  })
}

test "whatever fails, antennas that are set again under their key are set once" {
  with_server(() => {
    add_ridge()
    _ = report(1)
    planner = if_at(`"1"`).with_header("idempotency-key", "key")
    reply = simulate(() => set_antennas(1, "40.27", "40.27", by: planner))
    if reply.end is :status(200) { expect answer_in(report(1)) == (2, "0.67") }
    expect set_antennas(1, "40.27", "40.27", by: planner).int_at("revision") == 2
    expect answer_in(report(1)) == (2, "0.67")

    expect resurvey(1, with_hill(63)).int_at("revision") == 3
    expect set_antennas(1, "40.27", "40.27", by: planner).int_at("revision") == 2
    expect set_antennas(1, "50", "50", by: planner).status() == 409
    expect is_stored(1, revision: 3, with_hill(63))
  })
}

// Sends link 1 a survey of one new point, and at the same time sets its antennas to 45 m.
fn race_survey_and_antennas(planner: TestClient) -> (Reply, Reply) {
  survey = with_points([(20_000, 55)])
  survey_at = each(0, 1)
  replies = simulate(only: [], () => tasks.map_index(2, i => {
    if i == survey_at {
      resurvey(1, survey, by: planner)
    } else {
      set_antennas(1, "45", "45", by: planner)
    }
  }))

  (replies[survey_at], replies[1 - survey_at])
}

test "setting the antennas never undoes a survey that arrives at the same time" {
  with_server(() => {
    _ = add_link(with_points([(10_000, 70), (30_000, 70)]))
    (surveyed, set) = race_survey_and_antennas(anonymous())
    expect [surveyed.int_at("revision"), set.int_at("revision")].sorted() == [2, 3]
    height: AntennaHeight = if set.int_at("revision") == 3 { 45 } else { 30 }
    expect is_stored(1, revision: 3, samples.with_heights(height, height, [(20_000, 55)]))
  })
}

test "of a survey and antennas that are sent at once for one revision, just one is accepted" {
  with_server(() => {
    add_ridge()
    (surveyed, set) = race_survey_and_antennas(if_at(`"1"`))
    if surveyed.status() == 200 {
      expect is_outdated(set, present: 2)
      expect is_stored(1, revision: 2, with_points([(20_000, 55)]))
    } else {
      expect is_outdated(surveyed, present: 2) and set.status() == 200
      expect is_stored(1, revision: 2, samples.with_heights(45, 45, [(5_000, 10), (20_000, 50)]))
    }
  })
}

test "a planner is told the margin at a factor, and three ways to clear the link" {
  with_server(() => {
    add_ridge()
    expect ask(1, "k=0.67").body
      == `{"id":1,"name":"Ridge","revision":1,"k":0.67,"margin_m":-10.27,`
        + `"tightest":{"distance_m":20000.00,"ground_m":50.00},`
        + `"raise_a":{"antenna_a_m":50.54,"antenna_b_m":30.00},`
        + `"raise_b":{"antenna_a_m":30.00,"antenna_b_m":50.54},`
        + `"raise_both":{"antenna_a_m":40.27,"antenna_b_m":40.27},"k_at_limits":0.01}`

    expect margin_in(ask(1, "k=0.85")) == (1, "-0.35", "20000.00/50.00")
    expect plans_in(ask(1, "k=0.85")) == "(30.69, 30.00) (30.00, 30.69) (30.35, 30.35)"
    expect margin_in(ask(1, "k=0.86")) == (1, "0.08", "20000.00/50.00")
    expect plans_in(ask(1, "k=0.86")) == "(30.00, 30.00) (30.00, 30.00) (30.00, 30.00)"
  })
}

test "plans keep to the limits that were sent, and asking changes no later answer" {
  with_server(() => {
    add_ridge()
    if each(false, true) { _ = report(1) }  // with and without an answer already kept

    uneven = ask(1, "k=0.67&max_a_m=35&max_b_m=60")
    expect plans_in(uneven) == "null (30.00, 50.54) (35.00, 45.54)"
    expect uneven.json_at("k_at_limits") == "0.59"

    low = ask(1, "k=0.67&max_a_m=35&max_b_m=35")
    expect plans_in(low) == "null null null" and low.json_at("k_at_limits") == "0.76"
    expect margin_in(low) == (1, "-10.27", "20000.00/50.00")

    expect answer_in(report(1)) == (1, "0.86") and is_stored(1, revision: 1, ridge())
    expect register_paths.all(path => answers_at(path) == "1@1=0.86")
    expect plans_in(ask(1, "k=0.67")) == "(50.54, 30.00) (30.00, 50.54) (40.27, 40.27)"
  })
}

test "every point counts toward a plan, and of two that are as tight the nearer is named" {
  with_server(() => {
    two_hills = ask(add_link(with_points([(8_000, 75), (30_000, 68)])).int_at("id"), "k=0.67")
    expect margin_in(two_hills) == (1, "-15.72", "8000.00/75.00")
    expect plans_in(two_hills) == "(89.03, 30.00) (30.00, 108.59) (45.72, 45.72)"

    twins = ask(add_link(with_points([(10_000, 70), (30_000, 70)])).int_at("id"), "k=1")
    expect margin_in(twins) == (1, "-5.16", "10000.00/70.00")
    expect twins.int_at("id") == 2 and twins.json_at("k") == "1.00"
  })
}

test "an obstructed link is answered like any other" {
  with_server(() => {
    _ = add_link(with_points([(2_000, 94), (20_000, 400)]))
    expect margin_in(ask(1, "k=1.33")) == (1, "-337.02", "20000.00/400.00")
    expect ask(1, "k=1.33").json_at("raise_both") == heights("367.02", "367.02")
    low = ask(1, "k=1.33&max_a_m=100&max_b_m=100")
    expect plans_in(low) == "null null null" and low.json_at("k_at_limits") == "null"
    expect report(1).text_at("status") == "obstructed"
    expect report(1).json_at("obstacle") == `{"distance_m":2000.00,"ground_m":94.00}`

    expect plans_in(ask(add_link(with_points([(10, 120)])).int_at("id"), "k=1.33"))
      == "(50.46, 30.00) null (50.45, 50.45)"
  })
}

test "a parameter that's missing, unknown, empty, repeated or out of range is refused by name" {
  with_server(() => {
    add_ridge()
    expect anonymous().get("/links/1/antenna-plans").text_at("field") == "k"
    for query in [
      "", "max_a_m=50", "k", "k=", "k=0", "k=10.01", "k=0.667", "k=x", "k=1&k=1", "k=1&k=",
    ] {
      expect is_refused(ask(1, query), field: "k")
    }

    for name in ["max_a_m", "max_b_m"] {
      for rest in [
        "",
        "=",
        "=+",
        "=29.99",
        "=-1",
        "=10000.01",
        "=50.001",
        "=50&{name}=50",
        "=&{name}=50",
      ] {
        expect is_refused(ask(1, "k=1&{name}{rest}"), field: name)
      }
    }

    for name in ["max_a", "K", "flagged"] {
      expect is_refused(ask(1, "k=1&{name}=50"), field: name)
    }

    for query in ["k=0.01", "k=10", "&%6B=1&"] { expect ask(1, query).status() == 200 }
    expect ask(99, "k=1").status() == 404 and ask(99, "k=1&max_a_m=0").status() == 404
    expect ask(99, "k=0").status() == 400 and ask(99, "k=1&max_a=50").status() == 400
  })
}

test "each limit runs from its own tower's present antenna to 10,000" {
  with_server(() => {
    _ = add_link(samples.downhill())
    expect is_refused(ask(1, "k=1&max_a_m=29.99"), field: "max_a_m")
    expect is_refused(ask(1, "k=1&max_b_m=44.99"), field: "max_b_m")
    expect ask(1, "k=1&max_a_m=30&max_b_m=45").json_at("k_at_limits") == "0.77"
    expect ask(1, "k=0.01&max_a_m=10000&max_b_m=10000").body == ask(1, "k=0.01").body

    _ = set_antennas(1, "10000", "0")
    expect is_refused(ask(1, "k=1&max_a_m=9999.99"), field: "max_a_m")
    expect ask(1, "k=1&max_b_m=0").status() == 200 and ask(1, "k=1").status() == 200
  })
}

test "a plan can be sent back as it came, and later plans are for the new revision" {
  with_server(() => {
    add_ridge()
    _ = set_antennas(1, "40.26", "40.26", by: if_at(`"1"`))
    expect margin_in(ask(1, "k=0.67")) == (2, "-0.01", "20000.00/50.00")
    plan = ask(1, "k=0.67").json_at("raise_both")
    expect if_at(`"2"`).put("/links/1/antennas", plan).int_at("revision") == 3
    expect margin_in(ask(1, "k=0.67")) == (3, "0.00", "20000.00/50.00")
    expect plans_in(ask(1, "k=0.67")) == "(40.27, 40.27) (40.27, 40.27) (40.27, 40.27)"

    _ = resurvey(1, ridge(hill: 60))
    expect margin_in(ask(1, "k=0.67")) == (4, "-20.27", "20000.00/60.00")
    expect ask(1, "k=0.67").json_at("raise_both") == heights("50.27", "50.27")

    _ = rename(1, "crest")
    expect ask(1, "k=0.67").text_at("name") == "crest"
    _ = anonymous().delete("/links/1")
    expect ask(1, "k=0.67").status() == 404
  })
}

// Ridge's revision 1, its revision 2 with higher antennas, and its revision 3 with a higher hill.
const ridge_moments: List<Text> = [
  "1: -10.27 (50.54, 30.00) (30.00, 50.54) (40.27, 40.27) 0.49",
  "2: 0.00 (40.27, 40.27) (40.27, 40.27) (40.27, 40.27) 0.49",
  "3: -20.27 null null (50.27, 50.27) 0.59",
]

fn ask_of_ridge() -> Reply { ask(1, "k=0.67&max_a_m=55&max_b_m=60") }

fn advice_in(reply: Reply) -> Text {
  (revision, margin, _) = margin_in(reply)
  "{revision}: {margin} {plans_in(reply)} " + reply.json_at("k_at_limits")
}

test "plans that race edits are each wholly for one revision, and never go back" {
  with_server(() => {
    add_ridge()
    seen = simulate(only: [], () => tasks.map_index(3, i => {
      if i > 0 { return List.filled_by(4, _ => advice_in(ask_of_ridge())) }
      expect set_antennas(1, "40.27", "40.27").status() == 200
      expect advice_in(ask_of_ridge()) == ridge_moments[1]
      expect resurvey(1, ridge(hill: 60)).status() == 200
      [advice_in(ask_of_ridge())]
    }))

    expect seen[0] == [ridge_moments[2]]
    for answers in seen {
      expect answers.all(answer => ridge_moments.has(answer))
      expect answers.filter_map(answer => ridge_moments.find(answer)).is_sorted()
    }
  })
}

test "a limit is checked against the revision that's answered for" {
  with_server(() => {
    add_ridge()
    replies = simulate(only: [], () => tasks.map_index(3, i => {
      if i == 0 { expect set_antennas(1, "40", "40").status() == 200 }

      List.filled_by(4, _ => ask(1, "k=0.67&max_a_m=35"))
    }))

    expect replies[0].all(reply => reply.status() == 400)
    for reply in replies.flat_map(asked => asked) {
      if reply.status() == 200 {
        expect advice_in(reply) == "1: -10.27 null (30.00, 50.54) (35.00, 45.54) 0.02"
      } else {
        expect reply.status() == 400 and reply.text_at("field") == "max_a_m"
      }
    }
  })
}

test "planners who ask at once each get the answer to their own question" {
  with_server(() => {
    add_ridge()
    queries: List<Text> = ["k=0.67", "k=0.85", "k=0.67&max_a_m=35", "k=0.67&max_b_m=35"]
    answers = simulate(only: [], () => tasks.map(queries, query => plans_in(ask(1, query))))
    expect answers == [
      "(50.54, 30.00) (30.00, 50.54) (40.27, 40.27)",
      "(30.69, 30.00) (30.00, 30.69) (30.35, 30.35)",
      "null (30.00, 50.54) (35.00, 45.54)",
      "(50.54, 30.00) null (45.54, 35.00)",
    ]
  })
}

test "whatever fails while the antennas are set, plans are for the profile that's stored" {
  with_server(() => {
    add_ridge()
    replies = simulate(() => tasks.map_index(2, i => {
      if i == 0 { set_antennas(1, "40.27", "40.27") } else { ask_of_ridge() }
    }))

    stored = if is_stored(1, revision: 1, ridge()) { 0 } else { 1 }
    if replies[0].end is :status(200) { expect stored == 1 }
    if replies[1].end is :status(200) { expect ridge_moments[..=stored].has(advice_in(replies[1])) }
    expect advice_in(ask_of_ridge()) == ridge_moments[stored]
  })
}

// The server wrote this journal at 122e246, when it still took ground down to -10,000 m. Its one
// link is README.md's Ridge, with -9999 for its hill.
const low_ridge_journal: [u8] = embed "old_data/low_ridge.journal"

pub fn with_low_ridge(scenario: fn()) {
  scenarios.run(main, files: [("data/state.1", low_ridge_journal)], scenario)
}

// Profiles whose answers were worked out apart from this program, from the worst to the best. The
// columns are the factor, the obstacle, the first point and the margin at 1.00, as they're shown,
// and then that margin once the antennas are raised to 5,000 m and 6,000 m.
table Survey | factor: Str | obstacle: Spot         | first: Spot           | margin: Str | raised_margin: Str {
  blocked    | ""          | ("20000.00", "120.00") | ("5000.00", "10.00")  | "-64.81"    | "5162.39"
  marginal   | "10.00"     | ("10000.00", "86.03")  | ("10000.00", "86.03") | "-21.19"    | "5198.81"
  uphill     | "1.13"      | ("10000.00", "50.00")  | ("10000.00", "50.00") | "-2.66"     | "5206.09"
  downhill   | "0.77"      | ("30000.00", "40.00")  | ("10000.00", "50.00") | "7.34"      | "5258.59"
}

type Spot = (Str, Str)  // a point's distance and ground

fn Survey.draft(self, unit: Unit) -> Draft {
  unit.draft_of(match self {
    :blocked => with_hill(120)
    :marginal => with_points([(10_000, 86.03)])
    :uphill => samples.uphill()
    :downhill => samples.downhill()
  })
}

data ModelLink {
  id: Int,
  survey: Survey,
  name: Text = "link",
  revision: Int = 1,
  is_flagged: Bool = false,
  is_raised: Bool = false,
}

fn ModelLink.is_blocked(self) -> Bool { @survey is :blocked and not @is_raised }

fn ModelLink.status(self) -> Str {
  if @is_blocked() { "obstructed" } else { "clears" }
}

// Raised antennas clear each of these profiles at the bottom of the range.
fn ModelLink.answer(self) -> (Str, Spot) {
  if @is_raised { ("0.01", @survey.first) } else { (@survey.factor, @survey.obstacle) }
}

fn ModelLink.margin(self) -> Str {
  if @is_raised { @survey.raised_margin } else { @survey.margin }
}

fn ModelLink.report(self) -> Text {
  (shown, (distance, ground)) = @answer()
  factor = if @is_blocked() { "null" } else { shown }
  "\{\"id\":{@id},\"name\":\"{@name}\",\"revision\":{@revision},\"flagged\":{@is_flagged},"
    + "\"status\":\"{@status()}\",\"critical_k\":{factor},"
    + "\"obstacle\":\{\"distance_m\":{distance},\"ground_m\":{ground}}}"
}

fn ModelLink.row(self) -> Text {
  (factor, (distance, ground)) = @answer()
  "{@id},{@name},{@revision},{@is_flagged},40000.00,6000.000,{@status()},{factor},"
    + "{distance},{ground}"
}

// Expects the list and the spreadsheet to have just the links that `is_wanted`, worst first.
fn expect_listed(query: Str, model: [ModelLink], is_wanted: fn(ModelLink) -> Bool) {
  unraised = Survey.all.flat_map(survey => {
    model.filter(link => link.survey == survey and not link.is_raised)
  })

  wanted = (unraised + model.filter(link => link.is_raised)).filter(link => is_wanted(link))
  reports = wanted.map(link => link.report()).join(",")
  expect anonymous().get("/links{query}").json_at("links") == "[{reports}]"
  expect downloaded(query).map(row => row.join(",")) == wanted.map(link => link.row())
}

type SmallId = Int where 1 <= it <= 4  // so that actions often name the same link

type SmallRevision = Int where 1 <= it <= 3  // so that it's often the link's

// What a write sends as If-Match.
type Named = nothing | star | one(SmallRevision) | two(SmallRevision, SmallRevision) | weak

fn Named.client(self) -> TestClient {
  match self {
    :nothing => anonymous()
    :star => if_at("*")
    :one(revision) => if_at("\"{revision}\"")
    :two(first, second) => if_at("\"{first}\", \"{second}\"")
    :weak => if_at(`W/"1"`)
  }
}

fn Named.matches(self, present: Int) -> Bool {
  match self {
    :nothing | :star => true
    :one(revision) => revision == present
    :two(first, second) => first == present or second == present
    :weak => false
  }
}

type Action =
  | add(Survey, Unit)
  | resurvey(SmallId, Named, Survey, Unit)
  | raise_antennas(SmallId, Named)
  | flag(SmallId, Named, Bool)
  | rename(SmallId, Named)
  | remove(SmallId, Named)
  | lose_power

type Actions = List<Action> where it.size <= 10

// Every answer is read after each action, so there's always a kept one that could go stale.
test "the server agrees with a plain list of links" (
  first: Survey,
  second: Survey,
  actions: Actions,
) {
  with_server(() => {
    var model = List<ModelLink>(), last_id = 0
    start_up: List<Action> = [:add(first, :meters), :add(second, :feet)]
    for action in start_up + actions {
      match action {
        :add(survey, unit) => {
          last_id += 1
          expect add_link(survey.draft(unit)).int_at("id") == last_id
          model.push(ModelLink { id: last_id, survey })
        }
        :resurvey(id, named, survey, unit) => {
          reply = resurvey(id, survey.draft(unit), by: named.client())
          if expect_outcome(model, id, named, reply, 200) is some(at) {
            model[at].survey = survey
            model[at].is_raised = false
            model[at].revision += 1
          }
        }
        :raise_antennas(id, named) => {
          reply = set_antennas(id, "5000", "6000", by: named.client())
          if expect_outcome(model, id, named, reply, 200) is some(at) {
            model[at].is_raised = true
            model[at].revision += 1
          }
        }
        :flag(id, named, is_flagged) => {
          reply = named.client().patch("/links/{id}", "\{\"flagged\":{is_flagged}}")
          if expect_outcome(model, id, named, reply, 200) is some(at) {
            model[at].is_flagged = is_flagged
          }
        }
        :rename(id, named) => {
          reply = named.client().patch("/links/{id}", `{"name":"crest"}`)
          if expect_outcome(model, id, named, reply, 200) is some(at) { model[at].name = "crest" }
        }
        :remove(id, named) => {
          reply = named.client().delete("/links/{id}")
          if expect_outcome(model, id, named, reply, 204) is some(at) { _ = model.remove(at) }
          if not model.any(link => link.id == id) { expect report(id).status() == 404 }
        }
        :lose_power => {
          power_loss()
          start([])
        }
      }

      for link in model {
        (revision, margin, _) = margin_in(ask(link.id, "k=1"))
        expect revision == link.revision and margin == link.margin()
        expect report(link.id).body == link.report()
      }

      expect_listed("", model, _ => true)
      expect_listed("?flagged=true", model, link => link.is_flagged)
      expect_listed("?flagged=false&fades_at=1.13", model, link => {
        not link.is_flagged and not link.is_raised and link.survey is :blocked | :marginal
      })
    }
  })
}

// Expects the server's `reply` to agree with the model on whether a write goes ahead. If it does,
// this returns the link's position in the model.
fn expect_outcome(model: [ModelLink], id: Int, named: Named, reply: Reply, accepted: Int) -> Int? {
  at = model.find_where(link => link.id == id) else {
    expect reply.status() == 404
    return none
  }

  if not named.matches(model[at].revision) {
    expect is_outdated(reply, present: model[at].revision)
    return none
  }

  expect reply.status() == accepted
  at
}

fn set_up_planner(name: Str) -> Customer {
  _ = resurvey(add_link(with_hill(50), name).int_at("id"), with_hill(63))
  Customer { people: [anonymous()] }
}

test "no sequence of requests breaks a rule or gets a 500" (seed: request_search.Seed) {
  request_search.run(with_server, seed, set_up_planner)
}
