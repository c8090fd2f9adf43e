// The routes that report critical factors: for one link, as a list, and as a spreadsheet.
import csv
import json { Json }
import server/http { Anyone, Request, Response }
import server/sheets
import server/verbs { Verbs }
import ./clearance { Critical, Factor }
import ./factors
import ./profile { Point }
import ./rows { Row }
import ./textbook { is_first_to_fail, link_clears }

pub fn add_routes(edit router: http.Router<()>) {
  router.read("GET /links/:id/critical-k", show)

  // After a restart, the whole register's factors may have to be worked out.
  router.with(http.Options { time_limit: 5m, slow: :finish }, group => {
    group.read("GET /links", list)
    group.read("GET /links.csv", download)
  })
}

// A link, with the answer for the revision that it's at.
data Entry { row: Row, critical: Critical }

fn Entry.new(request: Request, row: Row) -> Entry {
  Entry { row, critical: factors.critical_of(request, row) }
}

type Status = clears | obstructed

fn Entry.status(self) -> Status {
  if @critical.factor is none { :obstructed } else { :clears }
}

data Report {
  id: Int,
  name: Text,
  revision: Int,
  flagged: Bool,
  status: Status,
  critical_k: Factor?,
  obstacle: Point,
}

Report is Json { writes_null = true }

fn Entry.report(self) -> Report {
  claim if @critical.is_right_for(@row.link.profile) { result.is_true_of(@row) }

  Report {
    id: @row.id,
    name: @row.link.name,
    revision: @row.link.revision,
    flagged: @row.link.is_flagged,
    status: @status(),
    critical_k: @critical.factor,
    obstacle: @critical.obstacle,
  }
}

// Whether every field is true of the stored link, by the textbook's rule.
spec fn Report.is_true_of(self, row: Row) -> Bool {
  link = row.link
  (@id, @name, @revision, @flagged) == (row.id, link.name, link.revision, link.is_flagged)
    and match (@status, @critical_k) {
      (:clears, some(k)) => 1 <= k.units <= 1_000
        and link_clears(link.profile, k.units)
        and is_first_to_fail(link.profile, @obstacle, k.units - 1)
      (:obstructed, none) => is_first_to_fail(link.profile, @obstacle, 1_000)
      else => false
    }
}

// The claims on replies suppose this. It holds if the cache gives back what was kept under a key
// (see factors.stet), which the library doesn't claim, so that's only tested.
spec fn cache_is_right() -> Bool {
  every factors.critical_of(_, row) returned critical { critical.is_right_for(row.link.profile) }
}

fn show(_: Anyone, request: Request, id: Int) -> Report {
  claim if succeeds and cache_is_right() {
    any rows.find(_, _) returned row { row.id == id and result.is_true_of(row) }
  }

  claim if fails { rows.find failed _ or factors.critical_of failed _ }

  Entry(request, rows.find(request, id)).report()
}

data Filter is http.Query { flagged: Bool?, fades_at: Factor? }

// Obstructed links come first, and then those that need the highest factor. Ties are in id order.
fn worst_first(request: Request, filter: Filter) -> List<Entry> {
  var entries = List<Entry>()
  for row in rows.all(request) {
    if filter.flagged is some(flagged) and row.link.is_flagged != flagged { continue }
    entry = Entry(request, row)
    if filter.fades_at is some(k) and not entry.critical.fades_at(k) { continue }
    entries.push(entry)
  }

  entries.sort_by(entry => if entry.critical.factor is some(k) { (1, -k.units) } else { (0, 0) })
  entries
}

data Range is Json { lowest: Factor, highest: Factor }
data Register is Json { range: Range, links: List<Report> }

fn list(_: Anyone, request: Request, filter: Filter) -> Register {
  range = Range { lowest: clearance.lowest_factor, highest: clearance.highest_factor }
  Register { range, links: worst_first(request, filter).map(entry => entry.report()) }
}

const headings: List<Text> = [
  "id", "name", "revision", "flagged", "length_m", "frequency_mhz", "status", "critical_k",
  "obstacle_distance_m", "obstacle_ground_m",
]

fn Entry.cells(self) -> List<Text> {
  [
    "{@row.id}",
    @row.link.name,
    "{@row.link.revision}",
    "{@row.link.is_flagged}",
    "{@row.link.profile.length_m}",
    "{@row.link.profile.frequency_mhz}",
    @status().name,
    if @critical.factor is some(k) { "{k}" } else { "" },
    "{@critical.obstacle.distance_m}",
    "{@critical.obstacle.ground_m}",
  ]
}

fn download(_: Anyone, request: Request, filter: Filter) -> Response {
  // Names are :words, so that a spreadsheet doesn't turn one such as 3-12 into a date.
  var sheet = csv.Writer.for_people(',', [:general, :words])
  sheet.write_row(headings)
  for entry in worst_first(request, filter) { sheet.write_row(entry.cells()) }
  sheets.download("links.csv", sheet)
}
