// Runs a register in the memory that README.md advises for it.
import exec
import io
import json { Json }
import settings
import tasks
import web
import ./built { start }

// Every link has the same name and profile. If `has_keys`, each is added with an Idempotency-Key.
pub data Register {
  link_count: Int = 10_000,
  point_count: Int,
  name: Text = "Ridge",
  has_keys: Bool = false,
  flag_count: Int = 0,  // how many times link 1 is then flagged, each with a key
}

const readme: Str = embed "../README.md"

// The keys of the edits in `check` are left out, so this is a little under the advice.
fn Register.advised_mb(self) -> Int {
  if not readme.contains("100 + links / 25 + points / 15,000 + keys / 125") {
    panic("README.md's sum isn't the one that's tested")
  }

  key_count = @flag_count + if @has_keys { @link_count } else { 0 }
  100 + @link_count / 25 + @link_count * @point_count / 15_000 + key_count / 125
}

pub fn Register.start(self) -> exec.Child {
  start([
    exec.any_env("STET_MEMORY", "{@advised_mb()}M"),
    exec.EnvVar { name: "DATA", value: "data" },
  ])
}

// A 40 km link, with a point every 3 m.
fn Register.profile_json(self) -> Text {
  tower = `{"ground_m":70,"antenna_m":30}`
  points = List.filled_by(@point_count, i => "\{\"distance_m\":{3 * (i + 1)},\"ground_m\":50}")
  "\{\"length_m\":40000,\"frequency_mhz\":6000,\"tower_a\":{tower},\"tower_b\":{tower},"
    + "\"points\":[{points.join(",")}]}"
}

// Fails unless the write gets a 2xx.
fn write(api: web.Client, method: Str, path: Url, body: Str, key: Text?) {
  var headers = List<(Str, Str)>()
  if key is some(text) { headers.push(("idempotency-key", text)) }
  _ = api.request(path, web.Request {
    method,
    headers,
    body: :bytes("application/json", body.bytes),
  })
}

pub fn Register.fill(self, api: web.Client, caller_count: Int) {
  body = json.object().put("name", @name).raw("profile", @profile_json()).finish()
  _ = tasks.map_index(@link_count, max_tasks: caller_count, i => {
    write(api, "POST", "/links", body, if @has_keys { "add-{i}" } else { none })
  })

  _ = tasks.map_index(@flag_count, max_tasks: caller_count, i => {
    write(api, "PATCH", "/links/1", `{"flagged":true}`, key: "flag-{i}")
  })
}

data Report is Json { name: Text }
data Listed is Json { links: List<Report> }

fn Register.check_lists(self, api: web.Client) {
  patient = web.Request { timeout: 5m }
  links = json.decode<Listed>(api.request("/links", patient).body).links
  if links.count(link => link.name == @name) != @link_count { panic("the list isn't whole") }
  rows = api.request("/links.csv", patient).body.count(byte => byte == '\n')
  if rows != @link_count + 1 { panic("the spreadsheet isn't whole") }
}

// Fills the register. Then, before and after a crash, the callers all work at once. In a round,
// each sends a survey with a new key, and asks for the list and the spreadsheet.
pub fn Register.check(self, caller_count: Int, round_count: Int) {
  Log.line("{@link_count} links of {@point_count} points, in {@advised_mb()} MB")
  url = settings.url("URL") else panic("URL isn't set")
  api = web.Client { site: web.site(url) }
  for run in 0..2 {
    server = @start()
    if run == 0 { @fill(api, caller_count) }
    _ = tasks.map_index(caller_count, max_tasks: caller_count, caller => {
      for round in 0..round_count {
        write(api, "PUT", "/links/1/profile", @profile_json(), key: "edit-{run}-{caller}-{round}")
        @check_lists(api)
      }
    })

    _ = exec.stop(server, :kill, 0s)
  }

  io.remove_tree("data")
}
