// The routes that report critical factors.
import error
import json { Json }
import server/http { Anyone, Request }
import server/verbs { Verbs }
import ./clearance { Critical, Factor }
import ./factors
import ./profile { Point }
import ./state { database, Link }

pub fn add_routes(edit router: http.Router<()>) {
  router.read("GET /links/:id/critical-k", show)

  // After a restart, the whole register's factors may have to be worked out.
  router.with(http.Options { time_limit: 5m, slow: :finish }, group => {
    group.read("GET /links", list)
  })
}

type Status = clears | obstructed

data Report {
  id: Int,
  name: Text,
  revision: Int,
  flagged: Bool,
  status: Status,
  critical_k: Factor?,
  obstacle: Point,
}

Report is Json { writes_null = true }

fn Report.new(id: Int, link: Link, critical: Critical) -> Report {
  Report {
    id,
    name: link.name,
    revision: link.revision,
    flagged: link.is_flagged,
    status: if critical.factor is none { :obstructed } else { :clears },
    critical_k: critical.factor,
    obstacle: critical.obstacle,
  }
}

fn show(_: Anyone, request: Request, id: Int) -> Report {
  link = error.found(database.read(request, state => state.links.get(id)))
  Report(id, link, factors.critical_of(request, id, link))
}

data Filter is http.Query { flagged: Bool?, fades_at: Factor? }

// Obstructed links come first, and then those that need the highest factor. Ties are in id order.
fn worst_first(request: Request, filter: Filter) -> List<Report> {
  var reports = List<Report>()
  for (id, link) in database.read(request, state => state.links.all().to_list()) {
    if filter.flagged is some(flagged) and link.is_flagged != flagged { continue }
    critical = factors.critical_of(request, id, link)
    if filter.fades_at is some(k) and not critical.fades_at(k) { continue }
    reports.push(Report(id, link, critical))
  }

  reports.sort_by(report => if report.critical_k is some(k) { (1, -k.units) } else { (0, 0) })
  reports
}

data Range is Json { lowest: Factor, highest: Factor }
data Register is Json { range: Range, links: List<Report> }

fn list(_: Anyone, request: Request, filter: Filter) -> Register {
  range = Range { lowest: clearance.lowest_factor, highest: clearance.highest_factor }
  Register { range, links: worst_first(request, filter) }
}
