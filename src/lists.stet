// The route that lists the register's reports. The spreadsheet has the same links, in that order.
part proofs/lists

import json { Json }
import server/http { Anyone, Request }
import server/verbs { Verbs }
import ./clearance { Factor }
import ./factors
import ./filters { Filter, are_entries_for, has_only_known_filters, refuse_unknown_filters }
import ./ranking { is_worst_first, reports_of }
import ./reports { Entry, Report, cache_is_right }
import ./rows { Row }

// After a restart, the whole register's factors may have to be worked out. A read can't count on
// running past its CPU limit, so that's raised too. The factors are worked out off the core.
pub const whole_register = http.Options { time_limit: 5m, cpu: 60s, slow: :finish }

pub fn add_routes(edit router: http.Router<()>) {
  router.with(whole_register, group => group.read("GET /links", list))
}

data Range is Json { lowest: Factor, highest: Factor }
data Register is Json { range: Range, links: List<Report> }

fn list(_: Anyone, request: Request, filter: Filter) -> Register {
  claim if succeeds and cache_is_right() {
    any rows.all(_) returned stored { is_list_of(result.links, stored, filter) }
  }

  claim if succeeds { result.range.lowest == 0.01 and result.range.highest == 10 }
  claim if succeeds { has_only_known_filters(request) }
  claim if fails {
    refuse_unknown_filters failed _ or rows.all failed _ or factors.critical_of failed _
  }

  range = Range { lowest: clearance.lowest_factor, highest: clearance.highest_factor }
  Register { range, links: worst_first(request, filter).map(entry => entry.report()) }
}

// Returns the links that the filter asks for, each with its answer.
pub fn worst_first(request: Request, filter: Filter) -> List<Entry> {
  claim if succeeds and cache_is_right() {
    any rows.all(_) returned stored { is_list_of(reports_of(result), stored, filter) }
  }

  refuse_unknown_filters(request)
  stored = rows.all(request)
  var entries = filters.matching(request, stored, filter)
  spec unsorted = entries
  ranking.sort_worst_first(edit entries)
  proof if cache_is_right() {
    sorted_matches_are_the_list(entries, unsorted, stored, filter)
  }

  entries
}

// What the claims above mean.

// Whether there's a true report for each link that the filter asks for, and no other, worst first.
spec fn is_list_of(reports: [Report], stored: [Row], filter: Filter) -> Bool {
  every report in reports {
    any row in stored { filter.asks_for(row.link) and report.is_true_of(row) }
  }
    and every row in stored {
      if filter.asks_for(row.link) {
        any report in reports { report.is_true_of(row) }
      }
    }
    and is_worst_first(reports)
}
