// Fills the built server's memory with links, and expects it to go on reporting them.
import exec
import json { Json }
import settings
import web
import ./built { start }

data Report is Json { id: Int }
data Register is Json { links: List<Report> }

// A 40 km link over the sea, with a point every 2 m.
fn new_link(point_count: Int) -> Text {
  tower = `{"ground_m":70,"antenna_m":30}`
  points = List.filled_by(point_count, i => "\{\"distance_m\":{10_000 + 2 * i},\"ground_m\":0}")
  "\{\"name\":\"ridge\",\"profile\":\{\"length_m\":40000,\"frequency_mhz\":6000,"
    + "\"tower_a\":{tower},\"tower_b\":{tower},\"points\":[{points.join(",")}]}}"
}

// Adds links until one is refused for lack of memory, and returns how many were accepted.
fn fill(api: web.Client, point_count: Int) -> Int {
  body = new_link(point_count)
  request = web.Request { method: "POST", body: :bytes("application/json", body.bytes) }
  var link_count = 0
  loop {
    match api.send("/links", request).status() {
      some(201) => link_count += 1
      // Which it is depends on whether the request or the store runs short first.
      some(503) | some(507) if link_count > 400 => return link_count
      else => panic("a link was refused before memory was full")
    }
  }
}

fn main() {
  url = settings.url("URL") else panic("URL isn't set")
  api = web.Client { site: web.site(url) }
  server = start([exec.EnvVar { name: "STET_MEMORY", value: "128M" }])

  link_count = fill(api, 10_000)
  if api.get_json<Register>("/links").links.size != link_count { panic("the list is incomplete") }

  if exec.stop(server, :term, 10s) is not :exited(0) { panic("the server didn't stop cleanly") }
}
