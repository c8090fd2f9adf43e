// Fills the built server's memory with links, and expects it to go on reporting them.
import csv
import exec
import io
import json { Json }
import settings
import web
import ./built { start }

data Report is Json { id: Int }
data Register is Json { links: List<Report> }

fn start_in_64_mb() -> exec.Child {
  start([
    exec.EnvVar { name: "STET_MEMORY", value: "64M" },
    exec.EnvVar { name: "DATA", value: "data" },
  ])
}

// A 40 km link over the sea, with a point every 2 m.
fn new_link(point_count: Int) -> Text {
  tower = `{"ground_m":70,"antenna_m":30}`
  points = List.filled_by(point_count, i => "\{\"distance_m\":{10_000 + 2 * i},\"ground_m\":0}")
  "\{\"name\":\"ridge\",\"profile\":\{\"length_m\":40000,\"frequency_mhz\":6000,"
    + "\"tower_a\":{tower},\"tower_b\":{tower},\"points\":[{points.join(",")}]}}"
}

// Adds links until one is refused for lack of memory, and returns how many were accepted.
fn fill(api: web.Client, point_count: Int) -> Int {
  body = new_link(point_count)
  request = web.Request { method: "POST", body: :bytes("application/json", body.bytes) }
  var link_count = 0
  loop {
    match api.send("/links", request).status() {
      some(201) => link_count += 1
      // Which it is depends on whether the request or the store runs short first.
      some(503) | some(507) if link_count > 200 => return link_count
      else => panic("a link was refused before memory was full")
    }
  }
}

fn listed_ids(api: web.Client) -> List<Int> {
  api.get_json<Register>("/links").links.map(link => link.id)
}

fn downloaded_ids(api: web.Client) -> List<Int> {
  sheet = api.get("/links.csv").body.utf8() else panic("the spreadsheet isn't text")
  csv.rows(sheet, ',')[1..].map(row => row[0].to_int() else panic("a row has no id"))
}

// The routes that may have to work out every link's factor.
type Listing = list | spreadsheet

// The links' factors are all the same, so they're in order of id.
fn expect_every_link(api: web.Client, listing: Listing, link_count: Int) {
  ids = match listing {
    :list => listed_ids(api)
    :spreadsheet => downloaded_ids(api)
  }

  if ids != List.filled_by(link_count, i => i + 1) { panic("a link isn't reported") }
}

// Each run has a new register, so no answer has been worked out when it's first read.
fn check_full_register(api: web.Client, listing: Listing, point_count: Int) {
  server = start_in_64_mb()
  link_count = fill(api, point_count)
  expect_every_link(api, listing, link_count)
  if exec.stop(server, :term, 10s) is not :exited(0) { panic("the server didn't stop cleanly") }
  io.remove_tree("data")
}

// These links' points take less than half of the memory limit.
fn check_restart(api: web.Client) {
  var server = start_in_64_mb()
  body = new_link(4_097)
  for _ in 0..490 { _ = api.post_json<Report>("/links", body) }
  _ = exec.stop(server, :kill, 0s)
  server = start_in_64_mb()
  expect_every_link(api, :list, 490)
  if exec.stop(server, :term, 10s) is not :exited(0) { panic("the server didn't stop cleanly") }
  io.remove_tree("data")
}

fn main() {
  url = settings.url("URL") else panic("URL isn't set")
  api = web.Client { site: web.site(url) }
  check_restart(api)
  for listing in Listing.all {
    for point_count in [3_000, 10_000] { check_full_register(api, listing, point_count) }
  }
}
