// Fills the built server's memory with links, and expects it to go on reporting them, even after a
// restart.
import csv
import io
import json
import web
import ./helpers/built
import ./helpers/calls { listed_ids, status_of }
import ./helpers/profiles { new_link, over_sea }

// Adds links until one is refused for lack of memory, and returns how many were accepted.
fn fill(api: web.Client, point_count: Int) -> Int {
  body = new_link("link", json.encode(over_sea(point_count)))
  var link_count = 0
  loop {
    match status_of(api, "POST", "/links", body) {
      201 => link_count += 1
      // Which it is depends on whether the request or the store runs short first.
      503 | 507 if link_count > 200 => return link_count
      else => panic("a link was refused before memory was full")
    }
  }
}

fn downloaded_ids(api: web.Client) -> List<Int> {
  sheet = api.get("/links.csv").body.utf8() else panic("the spreadsheet isn't text")
  csv.rows(sheet, ',')[1..].map(row => row[0].to_int() else panic("a row has no id"))
}

// The links' factors are all the same, so they're listed in order of id.
fn check_full_register(api: web.Client, point_count: Int) {
  var server = built.start(memory_mb: 64)
  ids = List.filled_by(fill(api, point_count), i => i + 1)
  if listed_ids(api) != ids { panic("the list is incomplete") }

  // Whatever was accepted has to fit again. A restart also leaves every factor to be worked out.
  built.kill(server)
  server = built.start(memory_mb: 64)
  if downloaded_ids(api) != ids { panic("the spreadsheet is incomplete") }
  _ = api.request("/links/1", web.Request { method: "DELETE" })
  if listed_ids(api) != ids[1..] { panic("the list is wrong after a removal") }

  built.stop(server)
  io.remove_tree("data")
}

fn main() {
  api = calls.client()

  // A list that grows by doubling has the most room to spare just past a power of two.
  for point_count in [3_000, 4_097, 10_000] { check_full_register(api, point_count) }
}
