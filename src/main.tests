// These tests run the real server on a simulated network, disk and clock.
import tasks
import server/access_test { Customer }
import server/request_search
import server/scenarios {
  Reply, TestClient, anonymous, becomes_true, kill, power_loss, set_disk_fault, start,
}
import ./profile { AntennaHeight, Distance, GroundHeight, Profile, Tower }
import ./samples { ridge, with_hill, with_points }
import ./scenes/api {
  add_edited_link, add_link, add_ridge, answer_in, answers_at, answers_in, ask, downloaded,
  expect_bad_survey, heights, if_at, is_outdated, is_refused, is_stored, listed_ids, margin_in,
  plans_in, register_paths, rename, report, resurvey, set_antennas,
}
import ./scenes/drafts { Draft, Unit, draft }

with scenarios

pub fn with_server(scenario: fn()) { scenarios.run(main, scenario) }

test "setting the antennas makes a revision with a new answer, which outlasts a restart" {
  with_server(() => {
    add_ridge()
    expect answer_in(report(1)) == (1, "0.86")
    first = set_antennas(1, "40.26", "40.26", by: if_at(`"1"`))
    expect first.status() == 200
    expect first.body == `{"id":1,"name":"Ridge","revision":2,"flagged":false}`
    expect answer_in(report(1)) == (2, "0.68") and listed_ids("?fades_at=0.67") == [1]

    expect is_outdated(set_antennas(1, "40.27", "40.27", by: if_at(`"1"`)), present: 2)
    expect set_antennas(1, "40.27", "40.27", by: if_at(`"2"`)).int_at("revision") == 3
    expect answer_in(report(1)) == (3, "0.67") and listed_ids("?fades_at=0.67").is_empty()

    power_loss()
    start([])
    expect is_stored(1, revision: 3, samples.with_heights(40.27, 40.27, [
      (5_000, 10),
      (20_000, 50),
    ]))
  })
}

test "antennas may be set to any height, even the same, and the rest of the link stays" {
  with_server(() => {
    _ = add_link(samples.downhill())
    _ = anonymous().patch("/links/1", `{"name":"crest","flagged":true}`)
    same = set_antennas(1, "30", "45")
    expect same.body == `{"id":1,"name":"crest","revision":2,"flagged":true}`
    expect is_stored(1, revision: 2, samples.downhill())

    _ = set_antennas(1, "0", "10000")
    expect is_stored(1, revision: 3, Profile {
      ..samples.downhill(),
      tower_a: Tower { ground_m: 120, antenna_m: 0 },
      tower_b: Tower { ground_m: 15, antenna_m: 10_000 },
    })
  })
}

test "bad heights get 400 and a missing link 404, whichever revision is named" {
  with_server(() => {
    add_ridge()
    for planner in [anonymous(), if_at(`"1"`), if_at(`"2"`)] {
      expect is_refused(
        planner.put("/links/1/antennas", `{"antenna_a_m":40}`),
        field: "antenna_b_m",
      )
      expect is_refused(
        planner.put("/links/1/antennas", `{"antenna_b_m":40}`),
        field: "antenna_a_m",
      )
      for bad in ["-1", "-0.01", "10000.01", "40.275", "null"] {
        expect is_refused(set_antennas(1, bad, "40", by: planner), field: "antenna_a_m")
        expect is_refused(set_antennas(1, "40", bad, by: planner), field: "antenna_b_m")
      }

      expect is_refused(set_antennas(1, "40", `40,"points":[]`, by: planner), field: "points")
      expect planner.put("/links/1/antennas", "null").status() == 400  // a plan that wasn't found
      expect set_antennas(99, "40", "40", by: planner).status() == 404
    }

    expect is_stored(1, revision: 1, ridge())
  })
}

test "whatever fails, antennas that are set again under their key are set once" {
  with_server(() => {
    add_ridge()
    _ = report(1)
    planner = if_at(`"1"`).with_header("idempotency-key", "key")
    reply = simulate(() => set_antennas(1, "40.27", "40.27", by: planner))
    if reply.end is :status(200) { expect answer_in(report(1)) == (2, "0.67") }
    expect set_antennas(1, "40.27", "40.27", by: planner).int_at("revision") == 2
    expect answer_in(report(1)) == (2, "0.67")

    expect resurvey(1, with_hill(63)).int_at("revision") == 3
    expect set_antennas(1, "40.27", "40.27", by: planner).int_at("revision") == 2
    expect set_antennas(1, "50", "50", by: planner).status() == 409
    expect is_stored(1, revision: 3, with_hill(63))
  })
}

// Sends link 1 a survey of one new point, and at the same time sets its antennas to 45 m.
fn race_survey_and_antennas(planner: TestClient) -> (Reply, Reply) {
  survey = with_points([(20_000, 55)])
  survey_at = each(0, 1)
  replies = simulate(only: [], () => tasks.map_index(2, i => {
    if i == survey_at {
      resurvey(1, survey, by: planner)
    } else {
      set_antennas(1, "45", "45", by: planner)
    }
  }))

  (replies[survey_at], replies[1 - survey_at])
}

test "setting the antennas never undoes a survey that arrives at the same time" {
  with_server(() => {
    _ = add_link(with_points([(10_000, 70), (30_000, 70)]))
    (surveyed, set) = race_survey_and_antennas(anonymous())
    expect [surveyed.int_at("revision"), set.int_at("revision")].sorted() == [2, 3]
    height: AntennaHeight = if set.int_at("revision") == 3 { 45 } else { 30 }
    expect is_stored(1, revision: 3, samples.with_heights(height, height, [(20_000, 55)]))
  })
}

test "of a survey and antennas that are sent at once for one revision, just one is accepted" {
  with_server(() => {
    add_ridge()
    (surveyed, set) = race_survey_and_antennas(if_at(`"1"`))
    if surveyed.status() == 200 {
      expect is_outdated(set, present: 2)
      expect is_stored(1, revision: 2, with_points([(20_000, 55)]))
    } else {
      expect is_outdated(surveyed, present: 2) and set.status() == 200
      expect is_stored(1, revision: 2, samples.with_heights(45, 45, [(5_000, 10), (20_000, 50)]))
    }
  })
}

test "a planner is told the margin at a factor, and three ways to clear the link" {
  with_server(() => {
    add_ridge()
    expect ask(1, "k=0.67").body
      == `{"id":1,"name":"Ridge","revision":1,"k":0.67,"margin_m":-10.27,`
        + `"tightest":{"distance_m":20000.00,"ground_m":50.00},`
        + `"raise_a":{"antenna_a_m":50.54,"antenna_b_m":30.00},`
        + `"raise_b":{"antenna_a_m":30.00,"antenna_b_m":50.54},`
        + `"raise_both":{"antenna_a_m":40.27,"antenna_b_m":40.27},"k_at_limits":0.01}`

    expect margin_in(ask(1, "k=0.85")) == (1, "-0.35", "20000.00/50.00")
    expect plans_in(ask(1, "k=0.85")) == "(30.69, 30.00) (30.00, 30.69) (30.35, 30.35)"
    expect margin_in(ask(1, "k=0.86")) == (1, "0.08", "20000.00/50.00")
    expect plans_in(ask(1, "k=0.86")) == "(30.00, 30.00) (30.00, 30.00) (30.00, 30.00)"
  })
}

test "plans keep to the limits that were sent, and asking changes no later answer" {
  with_server(() => {
    add_ridge()
    if each(false, true) { _ = report(1) }  // with and without an answer already kept

    uneven = ask(1, "k=0.67&max_a_m=35&max_b_m=60")
    expect plans_in(uneven) == "null (30.00, 50.54) (35.00, 45.54)"
    expect uneven.json_at("k_at_limits") == "0.59"

    low = ask(1, "k=0.67&max_a_m=35&max_b_m=35")
    expect plans_in(low) == "null null null" and low.json_at("k_at_limits") == "0.76"
    expect margin_in(low) == (1, "-10.27", "20000.00/50.00")

    expect answer_in(report(1)) == (1, "0.86") and is_stored(1, revision: 1, ridge())
    expect register_paths.all(path => answers_at(path) == "1@1=0.86")
    expect plans_in(ask(1, "k=0.67")) == "(50.54, 30.00) (30.00, 50.54) (40.27, 40.27)"
  })
}

test "every point counts toward a plan, and of two that are as tight the nearer is named" {
  with_server(() => {
    two_hills = ask(add_link(with_points([(8_000, 75), (30_000, 68)])).int_at("id"), "k=0.67")
    expect margin_in(two_hills) == (1, "-15.72", "8000.00/75.00")
    expect plans_in(two_hills) == "(89.03, 30.00) (30.00, 108.59) (45.72, 45.72)"

    twins = ask(add_link(with_points([(10_000, 70), (30_000, 70)])).int_at("id"), "k=1")
    expect margin_in(twins) == (1, "-5.16", "10000.00/70.00")
    expect twins.int_at("id") == 2 and twins.json_at("k") == "1.00"
  })
}

test "an obstructed link is answered like any other" {
  with_server(() => {
    _ = add_link(with_points([(2_000, 94), (20_000, 400)]))
    expect margin_in(ask(1, "k=1.33")) == (1, "-337.02", "20000.00/400.00")
    expect ask(1, "k=1.33").json_at("raise_both") == heights("367.02", "367.02")
    low = ask(1, "k=1.33&max_a_m=100&max_b_m=100")
    expect plans_in(low) == "null null null" and low.json_at("k_at_limits") == "null"
    expect report(1).text_at("status") == "obstructed"
    expect report(1).json_at("obstacle") == `{"distance_m":2000.00,"ground_m":94.00}`

    expect plans_in(ask(add_link(with_points([(10, 120)])).int_at("id"), "k=1.33"))
      == "(50.46, 30.00) null (50.45, 50.45)"
  })
}

test "a parameter that's missing, unknown, empty, repeated or out of range is refused by name" {
  with_server(() => {
    add_ridge()
    expect anonymous().get("/links/1/antenna-plans").text_at("field") == "k"
    for query in [
      "", "max_a_m=50", "k", "k=", "k=0", "k=10.01", "k=0.667", "k=x", "k=1&k=1", "k=1&k=",
    ] {
      expect is_refused(ask(1, query), field: "k")
    }

    for name in ["max_a_m", "max_b_m"] {
      for rest in [
        "",
        "=",
        "=+",
        "=29.99",
        "=-1",
        "=10000.01",
        "=50.001",
        "=50&{name}=50",
        "=&{name}=50",
      ] {
        expect is_refused(ask(1, "k=1&{name}{rest}"), field: name)
      }
    }

    for name in ["max_a", "K", "flagged"] {
      expect is_refused(ask(1, "k=1&{name}=50"), field: name)
    }

    for query in ["k=0.01", "k=10", "&%6B=1&"] { expect ask(1, query).status() == 200 }
    expect ask(99, "k=1").status() == 404 and ask(99, "k=1&max_a_m=0").status() == 404
    expect ask(99, "k=0").status() == 400 and ask(99, "k=1&max_a=50").status() == 400
  })
}

test "each limit runs from its own tower's present antenna to 10,000" {
  with_server(() => {
    _ = add_link(samples.downhill())
    expect is_refused(ask(1, "k=1&max_a_m=29.99"), field: "max_a_m")
    expect is_refused(ask(1, "k=1&max_b_m=44.99"), field: "max_b_m")
    expect ask(1, "k=1&max_a_m=30&max_b_m=45").json_at("k_at_limits") == "0.77"
    expect ask(1, "k=0.01&max_a_m=10000&max_b_m=10000").body == ask(1, "k=0.01").body

    _ = set_antennas(1, "10000", "0")
    expect is_refused(ask(1, "k=1&max_a_m=9999.99"), field: "max_a_m")
    expect ask(1, "k=1&max_b_m=0").status() == 200 and ask(1, "k=1").status() == 200
  })
}

test "a plan can be sent back as it came, and later plans are for the new revision" {
  with_server(() => {
    add_ridge()
    _ = set_antennas(1, "40.26", "40.26", by: if_at(`"1"`))
    expect margin_in(ask(1, "k=0.67")) == (2, "-0.01", "20000.00/50.00")
    plan = ask(1, "k=0.67").json_at("raise_both")
    expect if_at(`"2"`).put("/links/1/antennas", plan).int_at("revision") == 3
    expect margin_in(ask(1, "k=0.67")) == (3, "0.00", "20000.00/50.00")
    expect plans_in(ask(1, "k=0.67")) == "(40.27, 40.27) (40.27, 40.27) (40.27, 40.27)"

    _ = resurvey(1, ridge(hill: 60))
    expect margin_in(ask(1, "k=0.67")) == (4, "-20.27", "20000.00/60.00")
    expect ask(1, "k=0.67").json_at("raise_both") == heights("50.27", "50.27")

    _ = rename(1, "crest")
    expect ask(1, "k=0.67").text_at("name") == "crest"
    _ = anonymous().delete("/links/1")
    expect ask(1, "k=0.67").status() == 404
  })
}

// Ridge's revision 1, its revision 2 with higher antennas, and its revision 3 with a higher hill.
const ridge_moments: List<Text> = [
  "1: -10.27 (50.54, 30.00) (30.00, 50.54) (40.27, 40.27) 0.49",
  "2: 0.00 (40.27, 40.27) (40.27, 40.27) (40.27, 40.27) 0.49",
  "3: -20.27 null null (50.27, 50.27) 0.59",
]

fn ask_of_ridge() -> Reply { ask(1, "k=0.67&max_a_m=55&max_b_m=60") }

fn advice_in(reply: Reply) -> Text {
  (revision, margin, _) = margin_in(reply)
  "{revision}: {margin} {plans_in(reply)} " + reply.json_at("k_at_limits")
}

test "plans that race edits are each wholly for one revision, and never go back" {
  with_server(() => {
    add_ridge()
    seen = simulate(only: [], () => tasks.map_index(3, i => {
      if i > 0 { return List.filled_by(4, _ => advice_in(ask_of_ridge())) }
      expect set_antennas(1, "40.27", "40.27").status() == 200
      expect advice_in(ask_of_ridge()) == ridge_moments[1]
      expect resurvey(1, ridge(hill: 60)).status() == 200
      [advice_in(ask_of_ridge())]
    }))

    expect seen[0] == [ridge_moments[2]]
    for answers in seen {
      expect answers.all(answer => ridge_moments.has(answer))
      expect answers.filter_map(answer => ridge_moments.find(answer)).is_sorted()
    }
  })
}

test "a limit is checked against the revision that's answered for" {
  with_server(() => {
    add_ridge()
    replies = simulate(only: [], () => tasks.map_index(3, i => {
      if i == 0 { expect set_antennas(1, "40", "40").status() == 200 }

      List.filled_by(4, _ => ask(1, "k=0.67&max_a_m=35"))
    }))

    expect replies[0].all(reply => reply.status() == 400)
    for reply in replies.flat_map(asked => asked) {
      if reply.status() == 200 {
        expect advice_in(reply) == "1: -10.27 null (30.00, 50.54) (35.00, 45.54) 0.02"
      } else {
        expect reply.status() == 400 and reply.text_at("field") == "max_a_m"
      }
    }
  })
}

test "planners who ask at once each get the answer to their own question" {
  with_server(() => {
    add_ridge()
    queries: List<Text> = ["k=0.67", "k=0.85", "k=0.67&max_a_m=35", "k=0.67&max_b_m=35"]
    answers = simulate(only: [], () => tasks.map(queries, query => plans_in(ask(1, query))))
    expect answers == [
      "(50.54, 30.00) (30.00, 50.54) (40.27, 40.27)",
      "(30.69, 30.00) (30.00, 30.69) (30.35, 30.35)",
      "null (30.00, 50.54) (35.00, 45.54)",
      "(50.54, 30.00) null (45.54, 35.00)",
    ]
  })
}

test "whatever fails while the antennas are set, plans are for the profile that's stored" {
  with_server(() => {
    add_ridge()
    replies = simulate(() => tasks.map_index(2, i => {
      if i == 0 { set_antennas(1, "40.27", "40.27") } else { ask_of_ridge() }
    }))

    stored = if is_stored(1, revision: 1, ridge()) { 0 } else { 1 }
    if replies[0].end is :status(200) { expect stored == 1 }
    if replies[1].end is :status(200) { expect ridge_moments[..=stored].has(advice_in(replies[1])) }
    expect advice_in(ask_of_ridge()) == ridge_moments[stored]
  })
}

// The server wrote this journal at 122e246, when it still took ground down to -10,000 m. Its one
// link is README.md's Ridge, with -9999 for its hill.
const low_ridge_journal: [u8] = embed "old_data/low_ridge.journal"

pub fn with_low_ridge(scenario: fn()) {
  scenarios.run(main, files: [("data/state.1", low_ridge_journal)], scenario)
}

// Profiles whose answers were worked out apart from this program, from the worst to the best. The
// columns are the factor, the obstacle, the first point and the margin at 1.00, as they're shown,
// and then that margin once the antennas are raised to 5,000 m and 6,000 m.
table Survey | factor: Str | obstacle: Spot         | first: Spot           | margin: Str | raised_margin: Str {
  blocked    | ""          | ("20000.00", "120.00") | ("5000.00", "10.00")  | "-64.81"    | "5162.39"
  marginal   | "10.00"     | ("10000.00", "86.03")  | ("10000.00", "86.03") | "-21.19"    | "5198.81"
  uphill     | "1.13"      | ("10000.00", "50.00")  | ("10000.00", "50.00") | "-2.66"     | "5206.09"
  downhill   | "0.77"      | ("30000.00", "40.00")  | ("10000.00", "50.00") | "7.34"      | "5258.59"
}

type Spot = (Str, Str)  // a point's distance and ground

fn Survey.draft(self, unit: Unit) -> Draft {
  unit.draft_of(match self {
    :blocked => with_hill(120)
    :marginal => with_points([(10_000, 86.03)])
    :uphill => samples.uphill()
    :downhill => samples.downhill()
  })
}

data ModelLink {
  id: Int,
  survey: Survey,
  name: Text = "link",
  revision: Int = 1,
  is_flagged: Bool = false,
  is_raised: Bool = false,
}

fn ModelLink.is_blocked(self) -> Bool { @survey is :blocked and not @is_raised }

fn ModelLink.status(self) -> Str {
  if @is_blocked() { "obstructed" } else { "clears" }
}

// Raised antennas clear each of these profiles at the bottom of the range.
fn ModelLink.answer(self) -> (Str, Spot) {
  if @is_raised { ("0.01", @survey.first) } else { (@survey.factor, @survey.obstacle) }
}

fn ModelLink.margin(self) -> Str {
  if @is_raised { @survey.raised_margin } else { @survey.margin }
}

fn ModelLink.report(self) -> Text {
  (shown, (distance, ground)) = @answer()
  factor = if @is_blocked() { "null" } else { shown }
  "\{\"id\":{@id},\"name\":\"{@name}\",\"revision\":{@revision},\"flagged\":{@is_flagged},"
    + "\"status\":\"{@status()}\",\"critical_k\":{factor},"
    + "\"obstacle\":\{\"distance_m\":{distance},\"ground_m\":{ground}}}"
}

fn ModelLink.row(self) -> Text {
  (factor, (distance, ground)) = @answer()
  "{@id},{@name},{@revision},{@is_flagged},40000.00,6000.000,{@status()},{factor},"
    + "{distance},{ground}"
}

// Expects the list and the spreadsheet to have just the links that `is_wanted`, worst first.
fn expect_listed(query: Str, model: [ModelLink], is_wanted: fn(ModelLink) -> Bool) {
  unraised = Survey.all.flat_map(survey => {
    model.filter(link => link.survey == survey and not link.is_raised)
  })

  wanted = (unraised + model.filter(link => link.is_raised)).filter(link => is_wanted(link))
  reports = wanted.map(link => link.report()).join(",")
  expect anonymous().get("/links{query}").json_at("links") == "[{reports}]"
  expect downloaded(query).map(row => row.join(",")) == wanted.map(link => link.row())
}

type SmallId = Int where 1 <= it <= 4  // so that actions often name the same link

type SmallRevision = Int where 1 <= it <= 3  // so that it's often the link's

// What a write sends as If-Match.
type Named = nothing | star | one(SmallRevision) | two(SmallRevision, SmallRevision) | weak

fn Named.client(self) -> TestClient {
  match self {
    :nothing => anonymous()
    :star => if_at("*")
    :one(revision) => if_at("\"{revision}\"")
    :two(first, second) => if_at("\"{first}\", \"{second}\"")
    :weak => if_at(`W/"1"`)
  }
}

fn Named.matches(self, present: Int) -> Bool {
  match self {
    :nothing | :star => true
    :one(revision) => revision == present
    :two(first, second) => first == present or second == present
    :weak => false
  }
}

type Action =
  | add(Survey, Unit)
  | resurvey(SmallId, Named, Survey, Unit)
  | raise_antennas(SmallId, Named)
  | flag(SmallId, Named, Bool)
  | rename(SmallId, Named)
  | remove(SmallId, Named)
  | lose_power

type Actions = List<Action> where it.size <= 10

// Every answer is read after each action, so there's always a kept one that could go stale.
test "the server agrees with a plain list of links" (
  first: Survey,
  second: Survey,
  actions: Actions,
) {
  with_server(() => {
    var model = List<ModelLink>(), last_id = 0
    start_up: List<Action> = [:add(first, :meters), :add(second, :feet)]
    for action in start_up + actions {
      match action {
        :add(survey, unit) => {
          last_id += 1
          expect add_link(survey.draft(unit)).int_at("id") == last_id
          model.push(ModelLink { id: last_id, survey })
        }
        :resurvey(id, named, survey, unit) => {
          reply = resurvey(id, survey.draft(unit), by: named.client())
          if expect_outcome(model, id, named, reply, 200) is some(at) {
            model[at].survey = survey
            model[at].is_raised = false
            model[at].revision += 1
          }
        }
        :raise_antennas(id, named) => {
          reply = set_antennas(id, "5000", "6000", by: named.client())
          if expect_outcome(model, id, named, reply, 200) is some(at) {
            model[at].is_raised = true
            model[at].revision += 1
          }
        }
        :flag(id, named, is_flagged) => {
          reply = named.client().patch("/links/{id}", "\{\"flagged\":{is_flagged}}")
          if expect_outcome(model, id, named, reply, 200) is some(at) {
            model[at].is_flagged = is_flagged
          }
        }
        :rename(id, named) => {
          reply = named.client().patch("/links/{id}", `{"name":"crest"}`)
          if expect_outcome(model, id, named, reply, 200) is some(at) { model[at].name = "crest" }
        }
        :remove(id, named) => {
          reply = named.client().delete("/links/{id}")
          if expect_outcome(model, id, named, reply, 204) is some(at) { _ = model.remove(at) }
          if not model.any(link => link.id == id) { expect report(id).status() == 404 }
        }
        :lose_power => {
          power_loss()
          start([])
        }
      }

      for link in model {
        (revision, margin, _) = margin_in(ask(link.id, "k=1"))
        expect revision == link.revision and margin == link.margin()
        expect report(link.id).body == link.report()
      }

      expect_listed("", model, _ => true)
      expect_listed("?flagged=true", model, link => link.is_flagged)
      expect_listed("?flagged=false&fades_at=1.13", model, link => {
        not link.is_flagged and not link.is_raised and link.survey is :blocked | :marginal
      })
    }
  })
}

// Expects the server's `reply` to agree with the model on whether a write goes ahead. If it does,
// this returns the link's position in the model.
fn expect_outcome(model: [ModelLink], id: Int, named: Named, reply: Reply, accepted: Int) -> Int? {
  at = model.find_where(link => link.id == id) else {
    expect reply.status() == 404
    return none
  }

  if not named.matches(model[at].revision) {
    expect is_outdated(reply, present: model[at].revision)
    return none
  }

  expect reply.status() == accepted
  at
}

fn set_up_planner(name: Str) -> Customer {
  _ = resurvey(add_link(with_hill(50), name).int_at("id"), with_hill(63))
  Customer { people: [anonymous()] }
}

test "no sequence of requests breaks a rule or gets a 500" (seed: request_search.Seed) {
  request_search.run(with_server, seed, set_up_planner)
}
