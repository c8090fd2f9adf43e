// Which links a list or a spreadsheet asks for.
import url
import server/http { Request }
import ./clearance { Factor }
import ./critical_k
import ./queries
import ./reports { Entry, cache_is_right }
import ./rows { Row }
import ./state { Link }
import ./textbook { link_clears }

pub data Filter { flagged: Bool?, fades_at: Factor? }

Filter is http.Query { null_is_none = false }  // An empty value is refused, and not ignored.

// The library ignores a parameter that Filter has no field for, which would list every link.
pub fn refuse_unknown_filters(request: Request) {
  claim succeeds == has_only_known_filters(request)

  queries.refuse_unknown(request, ["flagged", "fades_at"], "isn't a known filter")
}

// A link's factor is only worked out if its flag matches.
pub fn matching(request: Request, stored: [Row], filter: Filter) -> List<Entry> {
  claim if succeeds and cache_is_right() { are_entries_for(result, stored, filter) }

  var entries = List<Entry>()
  for at, row in stored {
    // The entries are just the links so far that the filter asks for.
    invariant if cache_is_right() { are_entries_for(entries, stored[..at], filter) }

    if filter.flagged is some(flagged) and row.link.is_flagged != flagged { continue }
    entry = Entry(request, row)
    if filter.fades_at is some(k) {
      proof if cache_is_right() {
        critical_k.fades_just_when_blocked(row.link.profile, entry.critical, k)
      }

      if not entry.critical.fades_at(k) { continue }
    }

    entries.push(entry)
  }

  entries
}

// What the claims above mean.

pub spec fn has_only_known_filters(request: Request) -> Bool {
  every param in url.params_of(queries.text_of(request)) {
    param.name == "flagged" or param.name == "fades_at"
  }
}

pub spec fn Filter.asks_for(self, link: Link) -> Bool {
  (@flagged is none or @flagged == link.is_flagged)
    and if @fades_at is some(k) { not link_clears(link.profile, k.units) } else { true }
}

// The entries are the links that the filter asks for, in the order given, each with a right answer.
pub spec fn are_entries_for(entries: [Entry], stored: [Row], filter: Filter) -> Bool {
  every entry in entries { entry.critical.is_right_for(entry.row.link.profile) }
    and entries.map(entry => entry.row) == stored.filter(row => filter.asks_for(row.link))
}
