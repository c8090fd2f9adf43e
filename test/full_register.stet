// Fills the built server's register, with several planners racing for the last places.
import tasks
import web
import ./helpers/built
import ./helpers/calls { downloaded_count, listed_ids, status_of }
import ./helpers/profiles { new_link, one_km }

const max_links = 10_000

fn add_link(api: web.Client) -> Int { status_of(api, "POST", "/links", new_link("link", one_km)) }

fn main() {
  api = calls.client()
  var server = built.start()

  statuses = tasks.map_index(max_links + 20, max_tasks: 40, _ => add_link(api))
  if statuses.count(status => status == 201) != max_links { panic("the limit isn't 10,000") }
  if statuses.count(status => status == 409) != 20 { panic("a link too many didn't get 409") }

  built.kill(server)
  server = built.start()
  if add_link(api) != 409 { panic("a restart made room") }
  if listed_ids(api) != List.filled_by(max_links, i => i + 1) { panic("the list is wrong") }
  if downloaded_count(api) != max_links { panic("the spreadsheet is incomplete") }

  // A full register can still be edited, and removing a link makes room for just one.
  if status_of(api, "PUT", "/links/1/profile", one_km) != 200 { panic("an edit was refused") }
  if status_of(api, "PATCH", "/links/1", `{"flagged": true}`) != 200 { panic("a flag was refused") }
  if status_of(api, "DELETE", "/links/1", "") != 204 { panic("a removal was refused") }
  if add_link(api) != 201 or add_link(api) != 409 { panic("a removal didn't free one place") }
  if listed_ids(api) != List.filled_by(max_links, i => i + 2) { panic("a refusal used up an id") }

  built.stop(server)
}
