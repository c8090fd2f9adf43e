// The stored data, and the rules that every change to it follows.
import server/saved_state { Tx }
import server/store
import ./profile { Profile }

pub type Name = Text where 1 <= it.char_count() <= 200

// The profile is Frozen so that a request can keep it without copying its points.
pub data Link { name: Name, revision: Int = 1, is_flagged: Bool = false, profile: Frozen<Profile> }

// A link as the store writes it.
pub data SavedLink {
  name: Name,
  revision: Int = 1,
  is_flagged: Bool = false,
  profile: Frozen<Profile>,
}

// The store's reader leaves a list with up to twice the room that it needs, so a register that fit
// in memory might not fit after a restart. Each link keeps a copy, which has no room to spare.
pub Link is StandIn {
  fn stand_in(self) -> SavedLink {
    SavedLink { name: @name, revision: @revision, is_flagged: @is_flagged, profile: @profile }
  }

  fn from_stand_in(take saved: SavedLink) -> Link? {
    SavedLink { name, revision, is_flagged, profile } = take saved
    Link { name, revision, is_flagged, profile: Frozen.of(copy profile.value) }
  }
}

// Those conversions lose nothing, so this fails if Link gets a field that isn't saved.
pub proof fn link_reads_back(link: Link) { claim Link.from_stand_in(link.stand_in()) == link }

pub type State {
  pub links: store.Table<Int, Link> = store.Table(),  // by id
  pub last_id: Int = 0,
}

pub State is store.Tables

pub const database = saved_state.Database<State>.new()

pub const max_links = 10_000

pub State is saved_state.Stored {
  fn rules(before: State, after: State, edit tx: Tx) {
    // A new table won't compile until it's listed here.
    State { links, last_id: _ } = after

    has_room = links.size() <= max_links
    tx.guard_rule(
      "the register has at most 10,000 links",
      has_room,
      message: "The register is full.",
    )

    new_ids = links.all_changes(before.links, (id, old_link, _) => {
      old_link is not none or before.last_id < id <= after.last_id
    })

    kept_ids = tx.keeps_rule("an id is never reused", new_ids and before.last_id <= after.last_id)

    // A new link never gets an id that another link has had.
    proved require kept_ids

    revised = links.all_changes(before.links, (_, old_link, new_link) => {
      (some(was), some(now)) = (old_link, new_link) else return true
      now.revision > was.revision or (now.revision == was.revision and now.profile == was.profile)
    })

    kept_revisions = tx.keeps_rule("an edited profile gets a higher revision", revised)

    // A link never has two different profiles under one revision.
    proved require kept_revisions

    plausible = links.all_changes(before.links, (_, old_link, new_link) => {
      now = new_link else return true
      now.profile.has_plausible_ground()
        or (old_link is some(was) and now.profile.has_terrain_of(was.profile))
    })

    kept_ground = tx.keeps_rule("new terrain has no ground below -500 m", plausible)

    // A link has ground below -500 m only if it keeps the terrain that it already had.
    proved require kept_ground

    // No change makes an answer wrong for the id and revision that it's kept under.
    if not tx.skips_proof {
      proved require every id: Int, revision: Int, profile: Profile {
        if before.reserves(id, revision, profile) { after.reserves(id, revision, profile) }
      }

      proved require if before.is_valid() { after.is_valid() }
    }
  }
}

// Whether this id and revision are set aside for this profile. Either the link has that profile at
// that revision, or it has moved past the revision, or it's gone and its id is used up.
spec fn State.reserves(self, id: Int, revision: Int, profile: Profile) -> Bool {
  id <= @last_id
    and if @links.row(id) is some(link) {
      link.revision > revision or (link.revision == revision and link.profile == profile)
    } else {
      true
    }
}

// Every link's id and revision are set aside for its profile, from the moment that it's saved.
spec fn State.is_valid(self) -> Bool {
  every id: Int {
    if @links.row(id) is some(link) { @reserves(id, link.revision, link.profile) }
  }
}

pub proof fn new_state_is_valid() { claim State {}.is_valid() }
