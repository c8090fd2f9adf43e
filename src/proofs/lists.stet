// The steps behind the claims in lists.stet.
part of lists

proof fn sorted_matches_are_the_list(
  entries: [Entry],
  unsorted: [Entry],
  stored: [Row],
  filter: Filter,
) {
  require rows.are_in_id_order(stored), are_entries_for(unsorted, stored, filter)
  require is_permutation(entries, unsorted)
  claim rows.are_in_id_order(unsorted.map(entry => entry.row))
  claim if is_worst_first(reports_of(entries)) { is_list_of(reports_of(entries), stored, filter) }
}
