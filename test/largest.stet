// Sends the largest profiles through the built server, on real sockets and files.
import json { Json }
import tasks
import web
import ./helpers/built
import ./helpers/calls { Report, downloaded_count, listed, status_of, write }
import ./helpers/profiles { Point, Profile, new_link, over_sea }

const max_points = 10_000
const max_body = 2_000_000
const link_count = 200

data Details is Json { profile: Profile }
data Antennas is Json { antenna_a_m: F64, antenna_b_m: F64 }
data Advice is Json { margin_m: F64, raise_a: Antennas, raise_b: Antennas, raise_both: Antennas }

fn status_of_edit(api: web.Client, profile: Profile) -> Int {
  status_of(api, "PUT", "/links/1/profile", json.pretty(json.encode(profile)))
}

// The body is padded with spaces to the limit, and then to one byte more.
fn check_body_limit(api: web.Client, method: Str, path: Url, body: Str, accepted: Int) {
  padded = body.pad_end(max_body)
  if status_of(api, method, path, padded) != accepted { panic("a body of 2 MB was refused") }
  if status_of(api, method, path, padded + " ") != 413 { panic("no limit on a body") }
}

// Twenty of the largest surveys race for link 2, each with a long list that ends in its revision.
fn check_racing_surveys(api: web.Client) {
  revisions = List.filled_by(3_000, i => "\"{i + 100}\", ").join("") + `"1"`
  statuses = tasks.map_index(20, max_tasks: 20, i => {
    body = json.encode(over_sea(max_points, hill: F64(i)))
    status_of(api, "PUT", "/links/2/profile", body, [("if-match", revisions)])
  })

  accepted = statuses.find(200) else panic("no survey was accepted")
  if statuses.count(status => status == 412) != 19 { panic("an outdated survey didn't get 412") }
  if api.get_json<Details>("/links/2").profile != over_sea(max_points, hill: F64(accepted)) {
    panic("the accepted survey wasn't the one stored")
  }
}

// Only the last point is in the way, so each height that's tried has to look at every point.
fn check_plans(api: web.Client) {
  var profile = over_sea(max_points)
  profile.points[max_points - 1].ground_m = 900
  if status_of(api, "PUT", "/links/3/profile", json.encode(profile)) != 200 {
    panic("the edit was refused")
  }

  started = Clock.monotonic()
  advice = api.get_json<Advice>("/links/3/antenna-plans?k=0.67")
  if Clock.monotonic() - started > 2s { panic("the plans took over two seconds") }
  expected = Advice {
    margin_m: -846.77,
    raise_a: Antennas { antenna_a_m: 3_416.37, antenna_b_m: 30 },
    raise_b: Antennas { antenna_a_m: 30, antenna_b_m: 1_159.09 },
    raise_both: Antennas { antenna_a_m: 876.77, antenna_b_m: 876.77 },
  }

  if advice != expected { panic("the plans are wrong") }
  check_body_limit(api, "PUT", "/links/3/antennas", json.encode(advice.raise_b), accepted: 200)
  profile.tower_b.antenna_m = advice.raise_b.antenna_b_m
  if api.get_json<Details>("/links/3").profile != profile { panic("more than an antenna changed") }
  if api.get_json<Report>("/links/3/critical-k").critical_k != 0.67 {
    panic("the link still fades")
  }
}

// A 131,000 ft link that has a point every 13 ft, each with 164 ft of ground.
fn mesa_in_feet(point_count: Int) -> Text {
  tower = `{"ground_ft":230,"antenna_ft":100}`
  points = List.filled_by(point_count, i => "\{\"distance_ft\":{13 * (i + 1)},\"ground_ft\":164}")
  "\{\"length_ft\":131000,\"frequency_mhz\":6000,\"tower_a\":{tower},\"tower_b\":{tower},"
    + "\"points\":[{points.join(",")}]}"
}

fn check_feet(api: web.Client) {
  mesa = json.pretty(mesa_in_feet(max_points))
  check_body_limit(api, "POST", "/links", new_link("Mesa", mesa), accepted: 201)
  check_body_limit(api, "PUT", "/links/4/profile", mesa, accepted: 200)
  if status_of(api, "PUT", "/links/4/profile", mesa_in_feet(max_points + 1)) != 400 {
    panic("no limit on points in feet")
  }

  // 13 ft is 396.24 cm, and adding half a centimeter before dividing rounds to the nearest.
  expected = List.filled_by(max_points, i => {
    Point { distance_m: F64((39_624 * (i + 1) + 50) / 100) / 100, ground_m: 49.99 }
  })

  if api.get_json<Details>("/links/4").profile.points != expected {
    panic("the feet weren't stored as their nearest centimeters")
  }

  report = api.get_json<Report>("/links/4/critical-k")
  if report.revision != 2 or report.critical_k != 0.85 {
    panic("the factor of a survey in feet is wrong")
  }
}

fn time_list(api: web.Client, worst: Report) -> Duration {
  started = Clock.monotonic()
  links = listed(api)
  if links.size != link_count or links[0] != worst { panic("the list is wrong") }
  Clock.monotonic() - started
}

fn main() {
  api = calls.client()
  var server = built.start()

  largest = new_link("link", json.encode(over_sea(max_points, hill: 50)))
  for _ in 0..link_count { _ = write(api, "POST", "/links", largest) }
  if api.get_json<Details>("/links/1").profile != over_sea(max_points, hill: 50) {
    panic("the profile didn't read back")
  }

  if api.get_json<Report>("/links/1/critical-k").critical_k != 0.86 { panic("the factor is wrong") }
  if status_of_edit(api, over_sea(max_points + 1, hill: 63)) != 400 { panic("no limit on points") }

  if status_of_edit(api, over_sea(max_points, hill: 63)) != 200 { panic("the edit was refused") }
  edited = Report { id: 1, name: "link", revision: 2, critical_k: 1.34 }
  if api.get_json<Report>("/links/1/critical-k") != edited { panic("the old answer was kept") }

  // After a restart, the first list has to work out every factor, and the later ones don't.
  built.kill(server)
  server = built.start()
  first = time_list(api, edited)
  later = min(time_list(api, edited), min(time_list(api, edited), time_list(api, edited)))
  if later * 3 > first { panic("the answers weren't kept") }
  if downloaded_count(api) != link_count { panic("the spreadsheet is incomplete") }

  check_racing_surveys(api)
  check_plans(api)
  check_feet(api)
  check_body_limit(api, "POST", "/links", largest, accepted: 201)
  surveyed = json.encode(over_sea(max_points, hill: 63))
  check_body_limit(api, "PUT", "/links/1/profile", surveyed, accepted: 200)
  built.stop(server)
}
