// The routes that report critical factors.
import error
import json { Json }
import server/http { Anyone, Request }
import server/verbs { Verbs }
import ./clearance { Factor }
import ./factors
import ./profile { Point }
import ./state { database, Link }

pub fn add_routes(edit router: http.Router<()>) { router.read("GET /links/:id/critical-k", show) }

type Status = clears | obstructed

data Report {
  id: Int,
  name: Text,
  revision: Int,
  flagged: Bool,
  status: Status,
  critical_k: Factor?,
  obstacle: Point,
}

Report is Json { writes_null = true }

fn report_on(request: Request, id: Int, link: Link) -> Report {
  critical = factors.critical_of(request, id, link)
  Report {
    id,
    name: link.name,
    revision: link.revision,
    flagged: link.is_flagged,
    status: if critical.factor is none { :obstructed } else { :clears },
    critical_k: critical.factor,
    obstacle: critical.obstacle,
  }
}

fn show(_: Anyone, request: Request, id: Int) -> Report {
  report_on(request, id, error.found(database.read(request, state => state.links.get(id))))
}
