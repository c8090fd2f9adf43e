// Compares the server with a plain list of links, which shares no code with it.
import server/scenarios { Reply, TestClient, anonymous, power_loss, start }
import ../main { with_server }
import ../samples { with_hill, with_points }
import ./api {
  add_link, ask, downloaded, if_at, is_outdated, margin_in, report, resurvey, set_antennas,
}
import ./drafts { Draft, Unit }

with scenarios

// Every answer is read after each action, so there's always a kept one that could go stale.
test "the server agrees with a plain list of links" (
  first: Survey,
  second: Survey,
  actions: Actions,
) {
  with_server(() => {
    var model = List<ModelLink>(), last_id = 0
    start_up: List<Action> = [:add(first, :meters), :add(second, :feet)]
    for action in start_up + actions {
      match action {
        :add(survey, unit) => {
          last_id += 1
          expect add_link(survey.draft(unit)).int_at("id") == last_id
          model.push(ModelLink { id: last_id, survey })
        }
        :resurvey(id, named, survey, unit) => {
          reply = resurvey(id, survey.draft(unit), by: named.client())
          if expect_outcome(model, id, named, reply, 200) is some(at) {
            model[at].survey = survey
            model[at].is_raised = false
            model[at].revision += 1
          }
        }
        :raise_antennas(id, named) => {
          reply = set_antennas(id, "5000", "6000", by: named.client())
          if expect_outcome(model, id, named, reply, 200) is some(at) {
            model[at].is_raised = true
            model[at].revision += 1
          }
        }
        :flag(id, named, is_flagged) => {
          reply = named.client().patch("/links/{id}", "\{\"flagged\":{is_flagged}}")
          if expect_outcome(model, id, named, reply, 200) is some(at) {
            model[at].is_flagged = is_flagged
          }
        }
        :rename(id, named) => {
          reply = named.client().patch("/links/{id}", `{"name":"crest"}`)
          if expect_outcome(model, id, named, reply, 200) is some(at) { model[at].name = "crest" }
        }
        :remove(id, named) => {
          reply = named.client().delete("/links/{id}")
          if expect_outcome(model, id, named, reply, 204) is some(at) { _ = model.remove(at) }
          if not model.any(link => link.id == id) { expect report(id).status() == 404 }
        }
        :lose_power => {
          power_loss()
          start([])
        }
      }

      for link in model {
        (revision, margin, _) = margin_in(ask(link.id, "k=1"))
        expect revision == link.revision and margin == link.margin()
        expect report(link.id).body == link.report()
      }

      expect_listed("", model, _ => true)
      expect_listed("?flagged=true", model, link => link.is_flagged)
      expect_listed("?flagged=false&fades_at=1.13", model, link => {
        not link.is_flagged and not link.is_raised and link.survey is :blocked | :marginal
      })
    }
  })
}

type Action =
  | add(Survey, Unit)
  | resurvey(SmallId, Named, Survey, Unit)
  | raise_antennas(SmallId, Named)
  | flag(SmallId, Named, Bool)
  | rename(SmallId, Named)
  | remove(SmallId, Named)
  | lose_power

type Actions = List<Action> where it.size <= 10

type SmallId = Int where 1 <= it <= 4  // so that actions often name the same link

type SmallRevision = Int where 1 <= it <= 3  // so that it's often the link's

// What a write sends as If-Match.
type Named = nothing | star | one(SmallRevision) | two(SmallRevision, SmallRevision) | weak

fn Named.client(self) -> TestClient {
  match self {
    :nothing => anonymous()
    :star => if_at("*")
    :one(revision) => if_at("\"{revision}\"")
    :two(first, second) => if_at("\"{first}\", \"{second}\"")
    :weak => if_at(`W/"1"`)
  }
}

fn Named.matches(self, present: Int) -> Bool {
  match self {
    :nothing | :star => true
    :one(revision) => revision == present
    :two(first, second) => first == present or second == present
    :weak => false
  }
}

// Profiles whose answers were worked out apart from this program, from the worst to the best. The
// columns are the factor, the obstacle, the first point and the margin at 1.00, as they're shown,
// and then that margin once the antennas are raised to 5,000 m and 6,000 m.
table Survey | factor: Str | obstacle: Spot         | first: Spot           | margin: Str | raised_margin: Str {
  blocked    | ""          | ("20000.00", "120.00") | ("5000.00", "10.00")  | "-64.81"    | "5162.39"
  marginal   | "10.00"     | ("10000.00", "86.03")  | ("10000.00", "86.03") | "-21.19"    | "5198.81"
  uphill     | "1.13"      | ("10000.00", "50.00")  | ("10000.00", "50.00") | "-2.66"     | "5206.09"
  downhill   | "0.77"      | ("30000.00", "40.00")  | ("10000.00", "50.00") | "7.34"      | "5258.59"
}

type Spot = (Str, Str)  // a point's distance and ground

fn Survey.draft(self, unit: Unit) -> Draft {
  unit.draft_of(match self {
    :blocked => with_hill(120)
    :marginal => with_points([(10_000, 86.03)])
    :uphill => samples.uphill()
    :downhill => samples.downhill()
  })
}

data ModelLink {
  id: Int,
  survey: Survey,
  name: Text = "link",
  revision: Int = 1,
  is_flagged: Bool = false,
  is_raised: Bool = false,
}

fn ModelLink.is_blocked(self) -> Bool { @survey is :blocked and not @is_raised }

fn ModelLink.status(self) -> Str {
  if @is_blocked() { "obstructed" } else { "clears" }
}

// Raised antennas clear each of these profiles at the bottom of the range.
fn ModelLink.answer(self) -> (Str, Spot) {
  if @is_raised { ("0.01", @survey.first) } else { (@survey.factor, @survey.obstacle) }
}

fn ModelLink.margin(self) -> Str {
  if @is_raised { @survey.raised_margin } else { @survey.margin }
}

fn ModelLink.report(self) -> Text {
  (shown, (distance, ground)) = @answer()
  factor = if @is_blocked() { "null" } else { shown }
  "\{\"id\":{@id},\"name\":\"{@name}\",\"revision\":{@revision},\"flagged\":{@is_flagged},"
    + "\"status\":\"{@status()}\",\"critical_k\":{factor},"
    + "\"obstacle\":\{\"distance_m\":{distance},\"ground_m\":{ground}}}"
}

fn ModelLink.row(self) -> Text {
  (factor, (distance, ground)) = @answer()
  "{@id},{@name},{@revision},{@is_flagged},40000.00,6000.000,{@status()},{factor},"
    + "{distance},{ground}"
}

// Expects the list and the spreadsheet to have just the links that `is_wanted`, worst first.
fn expect_listed(query: Str, model: [ModelLink], is_wanted: fn(ModelLink) -> Bool) {
  unraised = Survey.all.flat_map(survey => {
    model.filter(link => link.survey == survey and not link.is_raised)
  })

  wanted = (unraised + model.filter(link => link.is_raised)).filter(link => is_wanted(link))
  reports = wanted.map(link => link.report()).join(",")
  expect anonymous().get("/links{query}").json_at("links") == "[{reports}]"
  expect downloaded(query).map(row => row.join(",")) == wanted.map(link => link.row())
}

// Expects the server's `reply` to agree with the model on whether a write goes ahead. If it does,
// this returns the link's position in the model.
fn expect_outcome(model: [ModelLink], id: Int, named: Named, reply: Reply, accepted: Int) -> Int? {
  at = model.find_where(link => link.id == id) else {
    expect reply.status() == 404
    return none
  }

  if not named.matches(model[at].revision) {
    expect is_outdated(reply, present: model[at].revision)
    return none
  }

  expect reply.status() == accepted
  at
}
