// The route that says how high a link's antennas have to be.
import error
import json { Json }
import server/cached
import server/http { Anyone, Request }
import server/verbs { Verbs }
import ./clearance { Factor, Margin }
import ./critical_k
import ./margins { Tightest }
import ./plans { Plans }
import ./profile { AntennaHeight, Antennas, Point }
import ./queries
import ./rows { Row }
import ./textbook { link_clears }

pub fn add_routes(edit router: http.Router<()>) {
  // The largest profile comes too near to the usual CPU limit, which a read can't count on passing.
  router.with(http.Options { cpu: 2s }, group => group.read("GET /links/:id/antenna-plans", show))
}

data Question is http.Query {
  k: Factor,
  max_a_m: AntennaHeight = 10_000,
  max_b_m: AntennaHeight = 10_000,
}

fn Question.limits(self) -> Antennas { Antennas { antenna_a_m: @max_a_m, antenna_b_m: @max_b_m } }

data Advice {
  id: Int,
  name: Text,
  revision: Int,
  k: Factor,
  margin_m: Margin,
  tightest: Point,
  raise_a: Antennas?,
  raise_b: Antennas?,
  raise_both: Antennas?,
  k_at_limits: Factor?,
}

Advice is Json { writes_null = true }

// Whether every field is true of the stored link and the question, by the textbook's rule.
spec fn Advice.is_true_of(self, row: Row, asked: Question) -> Bool {
  surveyed = row.link.profile
  found = Plans { raise_a: @raise_a, raise_b: @raise_b, raise_both: @raise_both }
  at_limits =
    surveyed.with_antennas(Antennas { antenna_a_m: asked.max_a_m, antenna_b_m: asked.max_b_m })
  (@id, @name, @revision, @k) == (row.id, row.link.name, row.link.revision, asked.k)
    and Tightest { margin: @margin_m, point: @tightest }.is_right_for(surveyed, asked.k)
    and found.are_right_for(surveyed, asked.k, asked.max_a_m.units, asked.max_b_m.units)
    and if @k_at_limits is some(k) {
      link_clears(at_limits, k.units) and not link_clears(at_limits, k.units - 1)
    } else {
      not link_clears(at_limits, 1_000)
    }
}

// The link is read once, so the limits are checked against the revision that's answered for.
fn show(_: Anyone, request: Request, id: Int, asked: Question) -> Advice {
  claim if succeeds {
    any rows.find(_, _) returned row { row.id == id and result.is_true_of(row, asked) }
  }

  claim never uses cached.any_answer

  queries.refuse_unknown(request, ["k", "max_a_m", "max_b_m"], "isn't a known parameter")
  row = rows.find(request, id)
  check_limit("max_a_m", asked.max_a_m, present: row.link.profile.tower_a.antenna_m)
  check_limit("max_b_m", asked.max_b_m, present: row.link.profile.tower_b.antenna_m)
  advice = request.compute(() => advise(row, asked))
  prove advice.is_true_of(row, asked)
  advice
}

fn check_limit(field: Str, limit: AntennaHeight, present: AntennaHeight) {
  claim succeeds == (limit >= present)

  if limit < present {
    refusal = error.bad_request("it must be at least the antenna's present height, {present}")
    fail error.with_field(refusal, field)
  }
}

// Nothing here is cached, since the kept answers are only for profiles that were stored.
fn advise(row: Row, asked: Question) -> Advice {
  proved require row.link.profile.antennas().are_within(asked.limits())
  claim never panics except ["deep recursion"]
  claim terminates
  claim result.is_true_of(row, asked)

  (surveyed, limits) = (row.link.profile, asked.limits())
  tightest = margins.tightest(surveyed, asked.k)
  found = plans.of(surveyed, asked.k, limits)
  Advice {
    id: row.id,
    name: row.link.name,
    revision: row.link.revision,
    k: asked.k,
    margin_m: tightest.margin,
    tightest: tightest.point,
    raise_a: found.raise_a,
    raise_b: found.raise_b,
    raise_both: found.raise_both,
    k_at_limits: critical_k.of(surveyed.with_antennas(limits)).factor,
  }
}
