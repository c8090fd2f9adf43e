// The routes that report critical factors: for one link, as a list, and as a spreadsheet.
part proofs/reports

import csv
import json { Json }
import url
import server/http { Anyone, Request, Response }
import server/sheets
import server/verbs { Verbs }
import ./clearance { Factor }
import ./critical_k { Critical }
import ./factors
import ./name_cells
import ./profile { Point }
import ./queries
import ./rows { Row }
import ./state { Link }
import ./textbook { is_first_to_fail, link_clears }

pub fn add_routes(edit router: http.Router<()>) {
  router.read("GET /links/:id/critical-k", show)

  // After a restart, the whole register's factors may have to be worked out. A read can't count on
  // running past its CPU limit, so that's raised too. The factors are worked out off the core.
  router.with(http.Options { time_limit: 5m, cpu: 60s, slow: :finish }, group => {
    group.read("GET /links", list)
    group.read("GET /links.csv", download)
  })
}

// A link, with the answer for the revision that it's at.
data Entry { row: Row, critical: Critical }

fn Entry.new(request: Request, row: Row) -> Entry {
  Entry { row, critical: factors.critical_of(request, row) }
}

type Status = clears | obstructed

fn Entry.status(self) -> Status {
  if @critical.factor is none { :obstructed } else { :clears }
}

data Report {
  id: Int,
  name: Text,
  revision: Int,
  flagged: Bool,
  status: Status,
  critical_k: Factor?,
  obstacle: Point,
}

Report is Json { writes_null = true }

fn Entry.report(self) -> Report {
  claim if @critical.is_right_for(@row.link.profile) { result.is_true_of(@row) }

  Report {
    id: @row.id,
    name: @row.link.name,
    revision: @row.link.revision,
    flagged: @row.link.is_flagged,
    status: @status(),
    critical_k: @critical.factor,
    obstacle: @critical.obstacle,
  }
}

// Whether every field is true of the stored link, by the textbook's rule.
spec fn Report.is_true_of(self, row: Row) -> Bool {
  link = row.link
  (@id, @name, @revision, @flagged) == (row.id, link.name, link.revision, link.is_flagged)
    and match (@status, @critical_k) {
      (:clears, some(k)) => 1 <= k.units <= 1_000
        and link_clears(link.profile, k.units)
        and is_first_to_fail(link.profile, @obstacle, k.units - 1)
      (:obstructed, none) => is_first_to_fail(link.profile, @obstacle, 1_000)
      else => false
    }
}

// The claims on replies suppose this. It holds if the cache gives back what was kept under a key
// (see factors.stet), which the library doesn't claim, so that's only tested.
spec fn cache_is_right() -> Bool {
  every factors.critical_of(_, row) returned critical { critical.is_right_for(row.link.profile) }
}

fn show(_: Anyone, request: Request, id: Int) -> Report {
  claim if succeeds and cache_is_right() {
    any rows.find(_, _) returned row { row.id == id and result.is_true_of(row) }
  }

  claim if fails { rows.find failed _ or factors.critical_of failed _ }

  Entry(request, rows.find(request, id)).report()
}

data Filter { flagged: Bool?, fades_at: Factor? }

Filter is http.Query { null_is_none = false }  // An empty value is refused, and not ignored.

// The library ignores a parameter that Filter has no field for, which would list every link.
fn refuse_unknown_filters(request: Request) {
  claim succeeds == has_only_known_filters(request)

  queries.refuse_unknown(request, ["flagged", "fades_at"], "isn't a known filter")
}

spec fn has_only_known_filters(request: Request) -> Bool {
  every param in url.params_of(queries.text_of(request)) {
    param.name == "flagged" or param.name == "fades_at"
  }
}

spec fn Filter.asks_for(self, link: Link) -> Bool {
  (@flagged is none or @flagged == link.is_flagged)
    and if @fades_at is some(k) { not link_clears(link.profile, k.units) } else { true }
}

// Obstructed links come first, and then those that need the highest factor. Ties are in id order.
spec fn Report.comes_before(self, other: Report) -> Bool {
  match (@critical_k, other.critical_k) {
    (none, some(_)) => true
    (some(_), none) => false
    (none, none) => @id < other.id
    (some(k), some(other_k)) => k > other_k or (k == other_k and @id < other.id)
  }
}

spec fn is_worst_first(reports: [Report]) -> Bool {
  every later in 0..reports.size {
    every i in 0..later { reports[i].comes_before(reports[later]) }
  }
}

// Whether there's a true report for each link that the filter asks for, and no other, worst first.
spec fn is_list_of(reports: [Report], stored: [Row], filter: Filter) -> Bool {
  every report in reports {
    any row in stored { filter.asks_for(row.link) and report.is_true_of(row) }
  }
    and every row in stored {
      if filter.asks_for(row.link) {
        any report in reports { report.is_true_of(row) }
      }
    }
    and is_worst_first(reports)
}

fn worst_first(request: Request, filter: Filter) -> List<Entry> {
  claim if succeeds and cache_is_right() {
    any rows.all(_) returned stored { is_list_of(reports_of(result), stored, filter) }
  }

  refuse_unknown_filters(request)
  stored = rows.all(request)
  var entries = matching(request, stored, filter)
  spec unsorted = entries
  sort_worst_first(edit entries)
  proof if cache_is_right() {
    sorted_matches_are_the_list(entries, unsorted, stored, filter)
  }

  entries
}

// A link's factor is only worked out if its flag matches.
fn matching(request: Request, stored: [Row], filter: Filter) -> List<Entry> {
  claim if succeeds and cache_is_right() { are_entries_for(result, stored, filter) }

  var entries = List<Entry>()
  for at, row in stored {
    // The entries are just the links so far that the filter asks for.
    invariant if cache_is_right() { are_entries_for(entries, stored[..at], filter) }

    if filter.flagged is some(flagged) and row.link.is_flagged != flagged { continue }
    entry = Entry(request, row)
    if filter.fades_at is some(k) {
      proof if cache_is_right() {
        critical_k.fades_just_when_blocked(row.link.profile, entry.critical, k)
      }

      if not entry.critical.fades_at(k) { continue }
    }

    entries.push(entry)
  }

  entries
}

// The sort is stable, so ties stay in id order.
fn sort_worst_first(edit entries: List<Entry>) {
  claim is_permutation(entries, old entries)
  claim if rows.are_in_id_order((old entries).map(entry => entry.row)) {
    is_worst_first(reports_of(entries))
  }

  entries.sort_by(entry => if entry.critical.factor is some(k) { (1, -k.units) } else { (0, 0) })
}

data Range is Json { lowest: Factor, highest: Factor }
data Register is Json { range: Range, links: List<Report> }

fn list(_: Anyone, request: Request, filter: Filter) -> Register {
  claim if succeeds and cache_is_right() {
    any rows.all(_) returned stored { is_list_of(result.links, stored, filter) }
  }

  claim if succeeds { result.range.lowest == 0.01 and result.range.highest == 10 }
  claim if succeeds { has_only_known_filters(request) }
  claim if fails {
    refuse_unknown_filters failed _ or rows.all failed _ or factors.critical_of failed _
  }

  range = Range { lowest: clearance.lowest_factor, highest: clearance.highest_factor }
  Register { range, links: worst_first(request, filter).map(entry => entry.report()) }
}

const headings: List<Text> = [
  "id", "name", "revision", "flagged", "length_m", "frequency_mhz", "status", "critical_k",
  "obstacle_distance_m", "obstacle_ground_m",
]

fn Entry.cells(self) -> List<Text> {
  [
    "{@row.id}",
    @row.link.name,
    "{@row.link.revision}",
    "{@row.link.is_flagged}",
    "{@row.link.profile.length_m}",
    "{@row.link.profile.frequency_mhz}",
    @status().name,
    if @critical.factor is some(k) { "{k}" } else { "" },
    "{@critical.obstacle.distance_m}",
    "{@critical.obstacle.ground_m}",
  ]
}

fn download(_: Anyone, request: Request, filter: Filter) -> Response {
  // After the headings, each row is for the next link of the list that these filters give.
  claim before csv.Writer.write_row_with_nulls(_, cells, _, _) {
    if csv.Writer.write_row_with_nulls.calls.size == 0 {
      cells == headings
    } else {
      any worst_first(_, asked) returned entries {
        asked == filter
          and entries.get(csv.Writer.write_row_with_nulls.calls.size - 1)?.cells() == cells
      }
    }
  }

  claim if succeeds {
    any worst_first(_, _) returned entries {
      csv.Writer.write_row_with_nulls.calls.size == entries.size + 1
    }
  }

  claim if succeeds { has_only_known_filters(request) }
  claim if fails {
    refuse_unknown_filters failed _ or rows.all failed _ or factors.critical_of failed _
  }

  // There are no nulls, but only this method lets each row choose its name's format.
  var sheet = csv.Writer.for_people(',')
  sheet.write_row_with_nulls(headings, [])
  for at, entry in worst_first(request, filter) {
    invariant csv.Writer.write_row_with_nulls.calls.size == at + 1

    sheet.write_row_with_nulls(
      entry.cells(),
      [],
      [:general, name_cells.format_for(entry.row.link.name)],
    )
  }

  sheets.download("links.csv", sheet)
}
