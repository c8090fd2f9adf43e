// The route that says how high a link's antennas have to be.
import error
import json { Json }
import server/http { Anyone, Request }
import server/verbs { Verbs }
import ./clearance { Factor, Margin }
import ./margins
import ./plans
import ./profile { AntennaHeight, Antennas, Point }
import ./queries
import ./rows { Row }

pub fn add_routes(edit router: http.Router<()>) {
  // The largest profile comes too near to the usual CPU limit, which a read can't count on passing.
  router.with(http.Options { cpu: 2s }, group => group.read("GET /links/:id/antenna-plans", show))
}

data Question is http.Query {
  k: Factor,
  max_a_m: AntennaHeight = 10_000,
  max_b_m: AntennaHeight = 10_000,
}

fn Question.limits(self) -> Antennas { Antennas { antenna_a_m: @max_a_m, antenna_b_m: @max_b_m } }

data Advice {
  id: Int,
  name: Text,
  revision: Int,
  k: Factor,
  margin_m: Margin,
  tightest: Point,
  raise_a: Antennas?,
  raise_b: Antennas?,
  raise_both: Antennas?,
  k_at_limits: Factor?,
}

Advice is Json { writes_null = true }

// The link is read once, so the limits are checked against the revision that's answered for.
fn show(_: Anyone, request: Request, id: Int, asked: Question) -> Advice {
  queries.refuse_unknown(request, ["k", "max_a_m", "max_b_m"], "isn't a known parameter")
  row = rows.find(request, id)
  check_limit("max_a_m", asked.max_a_m, present: row.link.profile.tower_a.antenna_m)
  check_limit("max_b_m", asked.max_b_m, present: row.link.profile.tower_b.antenna_m)
  request.compute(() => advise(row, asked))
}

fn check_limit(field: Str, limit: AntennaHeight, present: AntennaHeight) {
  if limit < present {
    refusal = error.bad_request("it must be at least the antenna's present height, {present}")
    fail error.with_field(refusal, field)
  }
}

// Nothing here is cached, since the kept answers are only for profiles that were stored.
fn advise(row: Row, asked: Question) -> Advice {
  (surveyed, limits) = (row.link.profile, asked.limits())
  tightest = margins.tightest(surveyed, asked.k)
  found = plans.of(surveyed, asked.k, limits)
  Advice {
    id: row.id,
    name: row.link.name,
    revision: row.link.revision,
    k: asked.k,
    margin_m: tightest.margin,
    tightest: tightest.point,
    raise_a: found.raise_a,
    raise_b: found.raise_b,
    raise_both: found.raise_both,
    k_at_limits: clearance.critical(surveyed.with_antennas(limits)).factor,
  }
}
