// The steps behind the claims on the list in reports.stet.
part of reports

spec fn reports_of(entries: [Entry]) -> [Report] { entries.map(entry => entry.report()) }

// The entries are the links that the filter asks for, in the order given, each with a right answer.
spec fn are_entries_for(entries: [Entry], stored: [Row], filter: Filter) -> Bool {
  every entry in entries { entry.critical.is_right_for(entry.row.link.profile) }
    and entries.map(entry => entry.row) == stored.filter(row => filter.asks_for(row.link))
}

proof fn sorted_matches_are_the_list(
  entries: [Entry],
  unsorted: [Entry],
  stored: [Row],
  filter: Filter,
) {
  require rows.are_in_id_order(stored), are_entries_for(unsorted, stored, filter)
  require is_permutation(entries, unsorted)
  claim rows.are_in_id_order(unsorted.map(entry => entry.row))
  claim if is_worst_first(reports_of(entries)) { is_list_of(reports_of(entries), stored, filter) }
}
