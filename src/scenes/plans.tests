// Asking how high a link's antennas have to be.
import tasks
import server/scenarios { Reply, anonymous }
import ../main { with_server }
import ../samples { ridge, with_points }
import ./api {
  add_link, add_ridge, answer_in, answers_at, ask, heights, if_at, is_refused, is_stored, margin_in,
  plans_in, register_paths, rename, report, resurvey, set_antennas,
}

with scenarios

test "a planner is told the margin at a factor, and three ways to clear the link" {
  with_server(() => {
    add_ridge()
    expect ask(1, "k=0.67").body
      == `{"id":1,"name":"Ridge","revision":1,"k":0.67,"margin_m":-10.27,`
        + `"tightest":{"distance_m":20000.00,"ground_m":50.00},`
        + `"raise_a":{"antenna_a_m":50.54,"antenna_b_m":30.00},`
        + `"raise_b":{"antenna_a_m":30.00,"antenna_b_m":50.54},`
        + `"raise_both":{"antenna_a_m":40.27,"antenna_b_m":40.27},"k_at_limits":0.01}`

    expect margin_in(ask(1, "k=0.85")) == (1, "-0.35", "20000.00/50.00")
    expect plans_in(ask(1, "k=0.85")) == "(30.69, 30.00) (30.00, 30.69) (30.35, 30.35)"
    expect margin_in(ask(1, "k=0.86")) == (1, "0.08", "20000.00/50.00")
    expect plans_in(ask(1, "k=0.86")) == "(30.00, 30.00) (30.00, 30.00) (30.00, 30.00)"
  })
}

test "plans are given at each end of the range" {
  with_server(() => {
    add_ridge()
    lowest = ask(1, "k=0.01")
    expect lowest.json_at("margin_m") == "-3102.64" and lowest.json_at("k_at_limits") == "0.01"
    expect plans_in(lowest) == "(6235.28, 30.00) null (3132.64, 3132.64)"
    expect ask(1, "k=10").json_at("margin_m") == "33.44"
  })
}

test "plans keep to the limits that were sent, and asking changes no later answer" {
  with_server(() => {
    add_ridge()
    if each(false, true) { _ = report(1) }  // with and without an answer already kept

    uneven = ask(1, "k=0.67&max_a_m=35&max_b_m=60")
    expect plans_in(uneven) == "null (30.00, 50.54) (35.00, 45.54)"
    expect uneven.json_at("k_at_limits") == "0.59"

    low = ask(1, "k=0.67&max_a_m=35&max_b_m=35")
    expect plans_in(low) == "null null null" and low.json_at("k_at_limits") == "0.76"
    expect margin_in(low) == (1, "-10.27", "20000.00/50.00")

    expect answer_in(report(1)) == (1, "0.86") and is_stored(1, revision: 1, ridge())
    expect register_paths.all(path => answers_at(path) == "1@1=0.86")
    expect plans_in(ask(1, "k=0.67")) == "(50.54, 30.00) (30.00, 50.54) (40.27, 40.27)"
  })
}

test "every point counts toward a plan, and of two that are as tight the nearer is named" {
  with_server(() => {
    two_hills = ask(add_link(with_points([(8_000, 75), (30_000, 68)])).int_at("id"), "k=0.67")
    expect margin_in(two_hills) == (1, "-15.72", "8000.00/75.00")
    expect plans_in(two_hills) == "(89.03, 30.00) (30.00, 108.59) (45.72, 45.72)"

    twins = ask(add_link(with_points([(10_000, 70), (30_000, 70)])).int_at("id"), "k=1")
    expect margin_in(twins) == (1, "-5.16", "10000.00/70.00")
    expect twins.int_at("id") == 2 and twins.json_at("k") == "1.00"
  })
}

test "an obstructed link is answered like any other" {
  with_server(() => {
    _ = add_link(with_points([(2_000, 94), (20_000, 400)]))
    expect margin_in(ask(1, "k=1.33")) == (1, "-337.02", "20000.00/400.00")
    expect ask(1, "k=1.33").json_at("raise_both") == heights("367.02", "367.02")
    low = ask(1, "k=1.33&max_a_m=100&max_b_m=100")
    expect plans_in(low) == "null null null" and low.json_at("k_at_limits") == "null"
    expect report(1).text_at("status") == "obstructed"
    expect report(1).json_at("obstacle") == `{"distance_m":2000.00,"ground_m":94.00}`

    expect plans_in(ask(add_link(with_points([(10, 120)])).int_at("id"), "k=1.33"))
      == "(50.46, 30.00) null (50.45, 50.45)"
  })
}

test "a parameter that's missing, unknown, empty, repeated or out of range is refused by name" {
  with_server(() => {
    add_ridge()
    expect anonymous().get("/links/1/antenna-plans").text_at("field") == "k"
    for query in [
      "", "max_a_m=50", "k", "k=", "k=0", "k=10.01", "k=0.667", "k=x", "k=1&k=1", "k=1&k=",
    ] {
      expect is_refused(ask(1, query), field: "k")
    }

    for name in ["max_a_m", "max_b_m"] {
      for rest in [
        "",
        "=",
        "=+",
        "=29.99",
        "=-1",
        "=10000.01",
        "=50.001",
        "=50&{name}=50",
        "=&{name}=50",
      ] {
        expect is_refused(ask(1, "k=1&{name}{rest}"), field: name)
      }
    }

    for name in ["max_a", "K", "flagged"] {
      expect is_refused(ask(1, "k=1&{name}=50"), field: name)
    }

    for query in ["k=0.01", "k=10", "&%6B=1&"] { expect ask(1, query).status() == 200 }
    expect ask(99, "k=1").status() == 404 and ask(99, "k=1&max_a_m=0").status() == 404
    expect ask(99, "k=0").status() == 400 and ask(99, "k=1&max_a=50").status() == 400
  })
}

test "each limit runs from its own tower's present antenna to 10,000" {
  with_server(() => {
    _ = add_link(samples.downhill())
    expect is_refused(ask(1, "k=1&max_a_m=29.99"), field: "max_a_m")
    expect is_refused(ask(1, "k=1&max_b_m=44.99"), field: "max_b_m")
    expect ask(1, "k=1&max_a_m=30&max_b_m=45").json_at("k_at_limits") == "0.77"
    expect ask(1, "k=0.01&max_a_m=10000&max_b_m=10000").body == ask(1, "k=0.01").body

    _ = set_antennas(1, "10000", "0")
    expect is_refused(ask(1, "k=1&max_a_m=9999.99"), field: "max_a_m")
    expect ask(1, "k=1&max_b_m=0").status() == 200 and ask(1, "k=1").status() == 200
  })
}

test "of two limits that are too low, tower A's is named" {
  with_server(() => {
    add_ridge()
    expect is_refused(ask(1, "k=1&max_b_m=29.99&max_a_m=29.99"), field: "max_a_m")
  })
}

test "a plan can be sent back as it came, and later plans are for the new revision" {
  with_server(() => {
    add_ridge()
    _ = set_antennas(1, "40.26", "40.26", by: if_at(`"1"`))
    expect margin_in(ask(1, "k=0.67")) == (2, "-0.01", "20000.00/50.00")
    plan = ask(1, "k=0.67").json_at("raise_both")
    expect if_at(`"2"`).put("/links/1/antennas", plan).int_at("revision") == 3
    expect margin_in(ask(1, "k=0.67")) == (3, "0.00", "20000.00/50.00")
    expect plans_in(ask(1, "k=0.67")) == "(40.27, 40.27) (40.27, 40.27) (40.27, 40.27)"

    _ = resurvey(1, ridge(hill: 60))
    expect margin_in(ask(1, "k=0.67")) == (4, "-20.27", "20000.00/60.00")
    expect ask(1, "k=0.67").json_at("raise_both") == heights("50.27", "50.27")

    _ = rename(1, "crest")
    expect ask(1, "k=0.67").text_at("name") == "crest"
    _ = anonymous().delete("/links/1")
    expect ask(1, "k=0.67").status() == 404
  })
}

test "plans that race edits are each wholly for one revision, and never go back" {
  with_server(() => {
    add_ridge()
    seen = simulate(only: [], () => tasks.map_index(3, i => {
      if i > 0 { return List.filled_by(4, _ => advice_in(ask_of_ridge())) }
      expect set_antennas(1, "40.27", "40.27").status() == 200
      expect advice_in(ask_of_ridge()) == ridge_moments[1]
      expect resurvey(1, ridge(hill: 60)).status() == 200
      [advice_in(ask_of_ridge())]
    }))

    expect seen[0] == [ridge_moments[2]]
    for answers in seen {
      expect answers.all(answer => ridge_moments.has(answer))
      expect answers.filter_map(answer => ridge_moments.find(answer)).is_sorted()
    }
  })
}

test "a limit is checked against the revision that's answered for" {
  with_server(() => {
    add_ridge()
    replies = simulate(only: [], () => tasks.map_index(3, i => {
      if i == 0 { expect set_antennas(1, "40", "40").status() == 200 }

      List.filled_by(4, _ => ask(1, "k=0.67&max_a_m=35"))
    }))

    expect replies[0].all(reply => reply.status() == 400)
    for reply in replies.flat_map(asked => asked) {
      if reply.status() == 200 {
        expect advice_in(reply) == "1: -10.27 null (30.00, 50.54) (35.00, 45.54) 0.02"
      } else {
        expect reply.status() == 400 and reply.text_at("field") == "max_a_m"
      }
    }
  })
}

test "planners who ask at once each get the answer to their own question" {
  with_server(() => {
    add_ridge()
    queries: List<Text> = ["k=0.67", "k=0.85", "k=0.67&max_a_m=35", "k=0.67&max_b_m=35"]
    answers = simulate(only: [], () => tasks.map(queries, query => plans_in(ask(1, query))))
    expect answers == [
      "(50.54, 30.00) (30.00, 50.54) (40.27, 40.27)",
      "(30.69, 30.00) (30.00, 30.69) (30.35, 30.35)",
      "null (30.00, 50.54) (35.00, 45.54)",
      "(50.54, 30.00) null (45.54, 35.00)",
    ]
  })
}

test "whatever fails while the antennas are set, plans are for the profile that's stored" {
  with_server(() => {
    add_ridge()
    replies = simulate(() => tasks.map_index(2, i => {
      if i == 0 { set_antennas(1, "40.27", "40.27") } else { ask_of_ridge() }
    }))

    stored = if is_stored(1, revision: 1, ridge()) { 0 } else { 1 }
    if replies[0].end is :status(200) { expect stored == 1 }
    if replies[1].end is :status(200) { expect ridge_moments[..=stored].has(advice_in(replies[1])) }
    expect advice_in(ask_of_ridge()) == ridge_moments[stored]
  })
}

// Ridge's revision 1, its revision 2 with higher antennas, and its revision 3 with a higher hill.
const ridge_moments: List<Text> = [
  "1: -10.27 (50.54, 30.00) (30.00, 50.54) (40.27, 40.27) 0.49",
  "2: 0.00 (40.27, 40.27) (40.27, 40.27) (40.27, 40.27) 0.49",
  "3: -20.27 null null (50.27, 50.27) 0.59",
]

fn ask_of_ridge() -> Reply { ask(1, "k=0.67&max_a_m=55&max_b_m=60") }

fn advice_in(reply: Reply) -> Text {
  (revision, margin, _) = margin_in(reply)
  "{revision}: {margin} {plans_in(reply)} " + reply.json_at("k_at_limits")
}
