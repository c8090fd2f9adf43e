// Each test breaks a rule in `State.rules` on purpose, so that it's noticed if one is weakened.
import ./profile { GroundHeight }
import ./samples

fn is_allowed(before: State, make_edit: fn(edit State)) -> Bool {
  var after = copy before, tx = saved_state.fake_tx("", Moment.epoch())
  make_edit(edit after)
  saved_state.run_rules(before, after, edit tx)
  tx.broken_rule is none
}

fn add_link(edit state: State, id: Int) {
  state.links.insert(id, Link { name: "ridge", profile: Frozen.of(samples.with_hill(50)) })
  state.last_id = max(state.last_id, id)
}

test "an id is never reused" {
  before = State { last_id: 5 }
  expect is_allowed(before, state => add_link(edit state, 6))
  expect not is_allowed(before, state => add_link(edit state, 5))
  expect not is_allowed(before, state => state.last_id = 4)
}

test "the register has at most 10,000 links" {
  expect is_allowed(State {}, state => for id in 1..=10_000 { add_link(edit state, id) })
  expect not is_allowed(State {}, state => for id in 1..=10_001 { add_link(edit state, id) })
}

// Returns whether the rules let a link at revision 2, whose hill is 50 m high, become this one.
fn may_become(revision: Int, hill: GroundHeight) -> Bool {
  var before = State {}
  add_link(edit before, 1)
  expect before.links.update(1, link => link.revision = 2)
  link = Link { name: "renamed", revision, profile: Frozen.of(samples.with_hill(hill)) }
  is_allowed(before, state => state.links.put(1, link))
}

test "an edited profile gets a higher revision" {
  expect may_become(3, 60) and may_become(2, 50)
  expect not may_become(2, 60) and not may_become(1, 60) and not may_become(1, 50)
}
