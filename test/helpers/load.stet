// Puts a load on the built server, in the memory that README.md advises for it.
import io
import json
import tasks
import web
import ./built
import ./calls { downloaded_count, listed, write }
import ./profiles { Point, forty_km, new_link }

// Every link has the same name and profile. If `has_keys`, each is added with an Idempotency-Key.
pub data Load {
  link_count: Int = 10_000,
  point_count: Int,
  name: Text = "a link",
  has_keys: Bool = false,
  flag_count: Int = 0,  // how many times link 1 is then flagged, each with a key
}

// JSON writes each of these characters in six bytes, in a list and in a key's stored reply.
pub const costliest_name = "\u{1}".repeat(200)

const readme: Str = embed "../../README.md"

// The keys of the edits in `check` are left out, so this is a little under the advice.
pub fn Load.advised_mb(self) -> Int {
  if not readme.contains("100 + links / 25 + points / 15,000 + keys / 125") {
    panic("README.md's sum isn't the one that's tested")
  }

  key_count = @flag_count + if @has_keys { @link_count } else { 0 }
  100 + @link_count / 25 + @link_count * @point_count / 15_000 + key_count / 125
}

// It has a point every 3 m.
fn Load.profile_json(self) -> Text {
  points = List.filled_by(@point_count, i => Point { distance_m: F64(3 * (i + 1)), ground_m: 50 })
  json.encode(forty_km(points))
}

pub fn Load.fill(self, api: web.Client, caller_count: Int) {
  body = new_link(@name, @profile_json())
  _ = tasks.map_index(@link_count, max_tasks: caller_count, i => {
    _ = write(api, "POST", "/links", body, if @has_keys { "add-{i}" } else { none })
  })

  _ = tasks.map_index(@flag_count, max_tasks: caller_count, i => {
    _ = write(api, "PATCH", "/links/1", `{"flagged":true}`, key: "flag-{i}")
  })
}

fn Load.check_lists(self, api: web.Client) {
  patient = web.Client { ..api, timeout: 5m }
  if listed(patient).count(link => link.name == @name) != @link_count {
    panic("the list isn't whole")
  }

  if downloaded_count(patient) != @link_count { panic("the spreadsheet isn't whole") }
}

// Fills the register. Then, before and after a crash, the callers all work at once. In a round,
// each sends a survey with a new key, and asks for the list and the spreadsheet.
pub fn Load.check(self, caller_count: Int, round_count: Int) {
  Log.line("{@link_count} links of {@point_count} points, in {@advised_mb()} MB")
  (api, survey) = (calls.client(), @profile_json())
  for run in 0..2 {
    server = built.start(memory_mb: @advised_mb())
    if run == 0 { @fill(api, caller_count) }
    _ = tasks.map_index(caller_count, max_tasks: caller_count, caller => {
      for round in 0..round_count {
        _ = write(api, "PUT", "/links/1/profile", survey, key: "edit-{run}-{caller}-{round}")
        @check_lists(api)
      }
    })

    built.kill(server)
  }

  io.remove_tree("data")
}
