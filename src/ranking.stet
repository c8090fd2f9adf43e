// The order of a list or a spreadsheet, which is worst first.
import ./clearance { highest_factor }
import ./reports { Entry, Report }
import ./rows

// The sort is stable, so ties stay in id order.
pub fn sort_worst_first(edit entries: List<Entry>) {
  claim is_permutation(entries, old entries)
  claim if rows.are_in_id_order((old entries).map(entry => entry.row)) {
    is_worst_first(reports_of(entries))
  }

  entries.sort_by(entry => -severity(entry))
}

// A link is worse the higher the factor that it needs, and an obstructed link needs more than any
// in the range. This is in hundredths.
fn severity(entry: Entry) -> Int {
  if entry.critical.factor is some(k) { k.units } else { highest_factor.units + 1 }
}

// What the claims above mean.

pub spec fn reports_of(entries: [Entry]) -> [Report] { entries.map(entry => entry.report()) }

pub spec fn is_worst_first(reports: [Report]) -> Bool {
  every later in 0..reports.size {
    every i in 0..later { comes_before(reports[i], reports[later]) }
  }
}

// Obstructed links come first, and then those that need the highest factor. Ties are in id order.
spec fn comes_before(report: Report, other: Report) -> Bool {
  match (report.critical_k, other.critical_k) {
    (none, some(_)) => true
    (some(_), none) => false
    (none, none) => report.id < other.id
    (some(k), some(other_k)) => k > other_k or (k == other_k and report.id < other.id)
  }
}
