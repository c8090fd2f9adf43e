// The route that reports one link's critical factor. The list is made of the same reports.
import json { Json }
import server/http { Anyone, Request }
import server/verbs { Verbs }
import ./clearance { Factor }
import ./critical_k { Critical }
import ./factors
import ./profile { Point }
import ./rows { Row }
import ./textbook { is_first_to_fail, link_clears }

pub fn add_routes(edit router: http.Router<()>) { router.read("GET /links/:id/critical-k", show) }

fn show(_: Anyone, request: Request, id: Int) -> Report {
  claim if succeeds and cache_is_right() {
    any rows.find(_, _) returned row { row.id == id and result.is_true_of(row) }
  }

  claim if fails { rows.find failed _ or factors.critical_of failed _ }

  Entry(request, rows.find(request, id)).report()
}

// A link, with the answer for the revision that it's at.
pub type Entry { pub readonly row: Row, pub readonly critical: Critical }

pub fn Entry.new(request: Request, row: Row) -> Entry {
  Entry { row, critical: factors.critical_of(request, row) }
}

pub type Status = clears | obstructed

pub fn Entry.status(self) -> Status {
  if @critical.factor is none { :obstructed } else { :clears }
}

pub data Report {
  id: Int,
  name: Text,
  revision: Int,
  flagged: Bool,
  status: Status,
  critical_k: Factor?,
  obstacle: Point,
}

Report is Json { writes_null = true }

pub fn Entry.report(self) -> Report {
  claim if @critical.is_right_for(@row.link.profile) { result.is_true_of(@row) }

  Report {
    id: @row.id,
    name: @row.link.name,
    revision: @row.link.revision,
    flagged: @row.link.is_flagged,
    status: @status(),
    critical_k: @critical.factor,
    obstacle: @critical.obstacle,
  }
}

// What the claims above mean.

// Whether every field is true of the stored link, by the textbook's rule.
pub spec fn Report.is_true_of(self, row: Row) -> Bool {
  link = row.link
  (@id, @name, @revision, @flagged) == (row.id, link.name, link.revision, link.is_flagged)
    and match (@status, @critical_k) {
      (:clears, some(k)) => 1 <= k.units <= 1_000
        and link_clears(link.profile, k.units)
        and is_first_to_fail(link.profile, @obstacle, k.units - 1)
      (:obstructed, none) => is_first_to_fail(link.profile, @obstacle, 1_000)
      else => false
    }
}

// The claims on replies suppose this. It holds if the cache gives back what was kept under a key
// (see factors.stet), which the library doesn't claim, so that's only tested.
pub spec fn cache_is_right() -> Bool {
  every factors.critical_of(_, row) returned critical { critical.is_right_for(row.link.profile) }
}
