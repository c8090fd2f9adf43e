// Fills the built server's register, with several planners racing for the last places.
import exec
import json { Json }
import settings
import tasks
import web
import ./built { start }

const max_links = 10_000

const profile = """
  \{"length_m": 1000, "frequency_mhz": 6000,
  "tower_a": \{"ground_m": 0, "antenna_m": 30}, "tower_b": \{"ground_m": 0, "antenna_m": 30},
  "points": [\{"distance_m": 500, "ground_m": 0}]}
  """

data Report is Json { id: Int }
data Register is Json { links: List<Report> }

fn status_of(api: web.Client, method: Str, path: Url, body: Str) -> Int {
  request = web.Request { method, body: :bytes("application/json", body.bytes) }
  api.send(path, request).status() else panic("a request got no reply")
}

fn add_link(api: web.Client) -> Int {
  status_of(api, "POST", "/links", `{"name": "ridge", "profile": ` + profile + "}")
}

// The links' factors are all the same, so this is in order of id.
fn listed_ids(api: web.Client) -> List<Int> {
  api.get_json<Register>("/links").links.map(link => link.id)
}

fn main() {
  url = settings.url("URL") else panic("URL isn't set")
  api = web.Client { site: web.site(url) }
  var server = start()

  statuses = tasks.map_index(max_links + 20, max_tasks: 40, _ => add_link(api))
  if statuses.count(status => status == 201) != max_links { panic("the limit isn't 10,000") }
  if statuses.count(status => status == 409) != 20 { panic("a link too many didn't get 409") }

  _ = exec.stop(server, :kill, 0s)
  server = start()
  if add_link(api) != 409 { panic("a restart made room") }
  if listed_ids(api) != List.filled_by(max_links, i => i + 1) { panic("the list is wrong") }

  rows = api.get("/links.csv").body.count(byte => byte == '\n')
  if rows != max_links + 1 { panic("the spreadsheet is incomplete") }

  // A full register can still be edited, and removing a link makes room for just one.
  if status_of(api, "PUT", "/links/1/profile", profile) != 200 { panic("an edit was refused") }
  if status_of(api, "PATCH", "/links/1", `{"flagged": true}`) != 200 { panic("a flag was refused") }
  if status_of(api, "DELETE", "/links/1", "") != 204 { panic("a removal was refused") }
  if add_link(api) != 201 or add_link(api) != 409 { panic("a removal didn't free one place") }
  if listed_ids(api) != List.filled_by(max_links, i => i + 2) { panic("a refusal used up an id") }

  if exec.stop(server, :term, 10s) is not :exited(0) { panic("the server didn't stop cleanly") }
}
