// Each test breaks a rule in `State.rules` on purpose, so that it's noticed if one is weakened.
import ./profile { StoredGround, Tower }
import ./samples

fn is_allowed(before: State, make_edit: fn(edit State)) -> Bool {
  var after = copy before, tx = saved_state.fake_tx("", Moment.epoch())
  make_edit(edit after)
  saved_state.run_rules(before, after, edit tx)
  tx.broken_rule is none
}

fn add_link(edit state: State, id: Int) {
  state.links.insert(id, Link { name: "link", profile: Frozen.of(samples.with_hill(50)) })
  state.last_id = max(state.last_id, id)
}

test "an id is never reused" {
  before = State { last_id: 5 }
  expect is_allowed(before, state => add_link(edit state, 6))
  expect not is_allowed(before, state => add_link(edit state, 5))
  expect not is_allowed(before, state => state.last_id = 4)
}

test "the register has at most 10,000 links" {
  expect is_allowed(State {}, state => for id in 1..=10_000 { add_link(edit state, id) })
  expect not is_allowed(State {}, state => for id in 1..=10_001 { add_link(edit state, id) })
}

// Returns whether the rules let a link at revision 2, whose hill is 50 m high, become this one.
fn may_become(revision: Int, hill: StoredGround) -> Bool {
  var before = State {}
  add_link(edit before, 1)
  expect before.links.update(1, link => link.revision = 2)
  link = Link { name: "renamed", revision, profile: Frozen.of(samples.with_hill(hill)) }
  is_allowed(before, state => state.links.put(1, link))
}

test "an edited profile gets a higher revision" {
  expect may_become(3, 60) and may_become(2, 50)
  expect not may_become(2, 60) and not may_become(1, 60) and not may_become(1, 50)
}

fn link_with(profile: Profile, revision: Int) -> Link {
  Link { name: "link", revision, profile: Frozen.of(profile) }
}

// Returns whether the rules let a link that has one profile, or a new link, be given another.
fn may_store(was: Profile?, now: Profile) -> Bool {
  var before = State {}
  if was is some(profile) {
    before.links.insert(1, link_with(profile, revision: 1))
    before.last_id = 1
  }

  is_allowed(before, state => {
    state.links.put(1, link_with(now, revision: 2))
    state.last_id = 1
  })
}

test "new terrain has no ground below -500 m" {
  ground_m: StoredGround = each(-500, -500.01)
  tower = Tower { ground_m, antenna_m: 30 }
  low = each(
    samples.ridge(hill: ground_m),
    Profile { ..samples.ridge(), tower_a: tower },
    Profile { ..samples.ridge(), tower_b: tower },
  )

  was: Profile? = each(none, some(samples.ridge()), some(samples.ridge(hill: -9_999)))
  expect may_store(was, low) == (ground_m == -500)
  expect may_store(low, Profile { ..low, tower_a: Tower { ..low.tower_a, antenna_m: 35 } })
}
