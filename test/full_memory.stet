// Fills the built server's memory with links, and expects it to go on reporting them, even after a
// restart.
import csv
import exec
import io
import json { Json }
import settings
import web
import ./built { start }

data Report is Json { id: Int }
data Register is Json { links: List<Report> }

fn start_in_64_mb() -> exec.Child {
  start([
    exec.EnvVar { name: "STET_MEMORY", value: "64M" },
    exec.EnvVar { name: "DATA", value: "data" },
  ])
}

// A 40 km link over the sea, with a point every 2 m.
fn new_link(point_count: Int) -> Text {
  tower = `{"ground_m":70,"antenna_m":30}`
  points = List.filled_by(point_count, i => "\{\"distance_m\":{10_000 + 2 * i},\"ground_m\":0}")
  "\{\"name\":\"ridge\",\"profile\":\{\"length_m\":40000,\"frequency_mhz\":6000,"
    + "\"tower_a\":{tower},\"tower_b\":{tower},\"points\":[{points.join(",")}]}}"
}

// Adds links until one is refused for lack of memory, and returns how many were accepted.
fn fill(api: web.Client, point_count: Int) -> Int {
  body = new_link(point_count)
  request = web.Request { method: "POST", body: :bytes("application/json", body.bytes) }
  var link_count = 0
  loop {
    match api.send("/links", request).status() {
      some(201) => link_count += 1
      // Which it is depends on whether the request or the store runs short first.
      some(503) | some(507) if link_count > 200 => return link_count
      else => panic("a link was refused before memory was full")
    }
  }
}

fn listed_ids(api: web.Client) -> List<Int> {
  api.get_json<Register>("/links").links.map(link => link.id)
}

fn downloaded_ids(api: web.Client) -> List<Int> {
  sheet = api.get("/links.csv").body.utf8() else panic("the spreadsheet isn't text")
  csv.rows(sheet, ',')[1..].map(row => row[0].to_int() else panic("a row has no id"))
}

// The links' factors are all the same, so they're listed in order of id.
fn check_full_register(api: web.Client, point_count: Int) {
  var server = start_in_64_mb()
  ids = List.filled_by(fill(api, point_count), i => i + 1)
  if listed_ids(api) != ids { panic("the list is incomplete") }

  // Whatever was accepted has to fit again. A restart also leaves every factor to be worked out.
  _ = exec.stop(server, :kill, 0s)
  server = start_in_64_mb()
  if downloaded_ids(api) != ids { panic("the spreadsheet is incomplete") }
  _ = api.request("/links/1", web.Request { method: "DELETE" })
  if listed_ids(api) != ids[1..] { panic("the list is wrong after a removal") }

  if exec.stop(server, :term, 10s) is not :exited(0) { panic("the server didn't stop cleanly") }
  io.remove_tree("data")
}

fn main() {
  url = settings.url("URL") else panic("URL isn't set")
  api = web.Client { site: web.site(url) }

  // A list that grows by doubling has the most room to spare just past a power of two.
  for point_count in [3_000, 4_097, 10_000] { check_full_register(api, point_count) }
}
