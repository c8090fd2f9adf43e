// Starts the real server on a simulated network, disk and clock. The tests that do so are in
// scenes/, with a file for each subject.
import server/access_test { Customer }
import server/request_search
import server/scenarios { anonymous }
import ./samples { with_hill }
import ./scenes/api { add_link, resurvey }

with scenarios

pub fn with_server(scenario: fn()) { scenarios.run(main, scenario) }

// The server wrote this journal at 122e246, when it still took ground down to -10,000 m. Its one
// link is README.md's Ridge, with -9999 for its hill.
const low_ridge_journal: [u8] = embed "old_data/low_ridge.journal"

pub fn with_low_ridge(scenario: fn()) {
  scenarios.run(main, files: [("data/state.1", low_ridge_journal)], scenario)
}

fn set_up_planner(name: Str) -> Customer {
  _ = resurvey(add_link(with_hill(50), name).int_at("id"), with_hill(63))
  Customer { people: [anonymous()] }
}

test "no sequence of requests breaks a rule or gets a 500" (seed: request_search.Seed) {
  request_search.run(with_server, seed, set_up_planner)
}
