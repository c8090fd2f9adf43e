// The routes that add, show, edit and remove links.
import error
import json { Json }
import server/http { Anyone, Body, Created, Later, NoLimit, Reply, Request, Response }
import server/rules
import server/verbs { Verbs }
import ./feet { ProfileInFeet }
import ./if_match { Condition }
import ./meters { ProfileInMeters }
import ./profile { Antennas, Profile }
import ./rows
import ./state { database, Link, Name, State }
import ./surveys { NewLinkInFeet, NewLinkInMeters }

pub fn add_routes(edit router: http.Router<()>) {
  router.read("GET /links/:id", show)
  router.write("PATCH /links/:id", relabel)
  router.write("DELETE /links/:id", remove)

  // This has room for a profile of the most points, even if its JSON is indented.
  router.with(http.Options { max_body: 2_000_000 }, group => {
    group.write("POST /links", add)
    group.write("PUT /links/:id/profile", replace_profile)
    group.write("PUT /links/:id/antennas", set_antennas)  // so that its refusals are a profile's
  })
}

// The reply to a write. It leaves out the profile, which may be large.
data Receipt is Json { id: Int, name: Text, revision: Int, flagged: Bool }

fn receipt(id: Int, link: Link) -> Receipt {
  Receipt { id, name: link.name, revision: link.revision, flagged: link.is_flagged }
}

// A handler that takes a survey has the same body three times: as bytes, and ready to be read in
// each unit. Meters come last, because the tests' request search makes up its bodies for the last.
fn add(
  _: Anyone<NoLimit>,
  request: Request,
  body: Body,
  as_feet: Later<NewLinkInFeet>,
  as_meters: Later<NewLinkInMeters>,
) -> Response {
  new = surveys.read_new_link(body, as_feet, as_meters)
  database.write(request, rules.no_caller(), (state, _) => {
    // The profile that was sent is saved under a new id, and no other link changes.
    claim state.links.differs_only_at(old state.links, state.last_id)
    claim if succeeds {
      (old state).links.row(state.last_id) is none
        and state.links.row(state.last_id) is some(added)
        and added.name == new.name
        and added.profile == new.profile
    }

    state.last_id += 1
    link = Link { name: new.name, profile: Frozen.of(new.profile) }
    state.links.insert(state.last_id, link)
    Created(receipt(state.last_id, link)).respond()
  })
}

data Details is Json { id: Int, name: Text, revision: Int, flagged: Bool, profile: Profile }

fn show(_: Anyone, request: Request, id: Int) -> Details {
  link = rows.find(request, id).link
  Details {
    id,
    name: link.name,
    revision: link.revision,
    flagged: link.is_flagged,
    profile: link.profile,
  }
}

fn replace_profile(
  _: Anyone<NoLimit>,
  request: Request,
  id: Int,
  body: Body,
  as_feet: Later<ProfileInFeet>,
  as_meters: Later<ProfileInMeters>,
) -> Response {
  surveyed = surveys.read_profile(body, as_feet, as_meters)
  condition = if_match.condition_of(request)
  database.write(request, rules.no_caller(), (state, _) => {
    // If the link is at a revision that's allowed, it gets the profile that was sent and the next
    // revision. Nothing else changes.
    claim state.links.differs_only_at(old state.links, id)
    claim if (old state).links.row(id) is some(was) and condition.allows(was.revision) {
      succeeds
        and state.links.row(id) is some(now)
        and now.profile == surveyed
        and now.revision == was.revision + 1
        and (now.name, now.is_flagged) == (was.name, was.is_flagged)
    } else {
      fails
    }

    claim if fails { state.links.row(id) == (old state).links.row(id) }

    // A survey for one revision replaces only that one, and leaves none for a second to replace.
    claim if succeeds and condition is :one_of([named]) {
      (old state).links.row(id)?.revision == named and state.links.row(id)?.revision != named
    }

    revise(edit state, id, condition, _ => surveyed)
  })
}

// The rest of the profile is read inside the write, so a survey that has just been saved stays.
fn set_antennas(_: Anyone<NoLimit>, request: Request, id: Int, antennas: Antennas) -> Response {
  condition = if_match.condition_of(request)
  database.write(request, rules.no_caller(), (state, _) => {
    // If the link is at a revision that's allowed, it gets these heights and the next revision. Its
    // terrain stays as it is in this same write, and nothing else changes.
    claim state.links.differs_only_at(old state.links, id)
    claim if (old state).links.row(id) is some(was) and condition.allows(was.revision) {
      succeeds
        and state.links.row(id) is some(now)
        and now.profile.tower_a.antenna_m == antennas.antenna_a_m
        and now.profile.tower_b.antenna_m == antennas.antenna_b_m
        and now.profile.has_terrain_of(was.profile)
        and now.revision == was.revision + 1
        and (now.name, now.is_flagged) == (was.name, was.is_flagged)
    } else {
      fails
    }

    claim if fails { state.links.row(id) == (old state).links.row(id) }

    revise(edit state, id, condition, present => present.with_antennas(antennas))
  })
}

// Gives a link its next revision, whose profile is made from the present one.
fn revise(
  edit state: State,
  id: Int,
  condition: Condition,
  next_profile: fn(Profile) -> Profile,
) -> Response {
  var link = error.found(state.links.get(id))
  condition.check(link.revision)
  link.profile = Frozen.of(next_profile(link.profile))
  link.revision += 1
  state.links.put(id, link)
  http.json_of(200, receipt(id, link))
}

data Labels is Json { name: Name, flagged: Bool }

// The factor doesn't depend on these, so the revision and its answer stay.
fn relabel(_: Anyone<NoLimit>, request: Request, id: Int, patch: http.Patch<Labels>) -> Response {
  condition = if_match.condition_of(request)
  database.write(request, rules.no_caller(), (state, _) => {
    claim state.links.differs_only_at(old state.links, id)
    claim state.links.row(id)?.revision == (old state).links.row(id)?.revision
    claim if succeeds {
      (old state).links.row(id) is some(was) and condition.allows(was.revision)
    }

    claim if fails { state.links.row(id) == (old state).links.row(id) }

    var link = error.found(state.links.get(id))
    labels = patch.applied_to(Labels { name: link.name, flagged: link.is_flagged })
    condition.check(link.revision)  // This comes after the body is read, so a bad one gets 400.
    link.name = labels.name
    link.is_flagged = labels.flagged
    state.links.put(id, link)
    http.json_of(200, receipt(id, link))
  })
}

fn remove(_: Anyone<NoLimit>, request: Request, id: Int) -> Response {
  condition = if_match.condition_of(request)
  database.write(request, rules.no_caller(), (state, _) => {
    // The link is removed just if it's at a revision that's allowed.
    claim state.links.differs_only_at(old state.links, id)
    claim if (old state).links.row(id) is some(was) and condition.allows(was.revision) {
      succeeds and state.links.row(id) is none
    } else {
      fails
    }

    claim if fails { state.links.row(id) == (old state).links.row(id) }

    condition.check(error.found(state.links.get(id)).revision)
    state.links.remove(id)
    http.empty(204)
  })
}
