// Takes and restores a copy of the data as README.md says, and expects what it warns of.
import exec
import io
import json { Json }
import settings
import web
import ./built

const profile = """
  \{"length_m": 1000, "frequency_mhz": 6000,
  "tower_a": \{"ground_m": 0, "antenna_m": 30}, "tower_b": \{"ground_m": 0, "antenna_m": 30},
  "points": [\{"distance_m": 500, "ground_m": 0}]}
  """

data Saved is Json { id: Int, name: Text, revision: Int }
data Register is Json { links: List<Saved> }

fn add_link(api: web.Client, name: Str) -> Saved {
  body = json.object().put("name", name).raw("profile", profile).finish()
  request = web.Request {
    method: "POST",
    headers: [("idempotency-key", name)],
    body: :bytes("application/json", body.bytes),
  }

  json.decode<Saved>(api.request("/links", request).body)
}

fn while_running<E>(work: fn() fails E) {
  server = built.start([exec.EnvVar { name: "DATA", value: "data" }])
  work()
  if exec.stop(server, :term, 10s) is not :exited(0) { panic("the server didn't stop cleanly") }
}

fn copy_folder(from: Path, to: Path) {
  io.make_folders(to)
  for name in io.list_names(from) { io.copy_file("{from}/{name}", "{to}/{name}") }
}

fn main() {
  url = settings.url("URL") else panic("URL isn't set")
  api = web.Client { site: web.site(url) }
  while_running(() => { _ = add_link(api, "first") })
  copy_folder("data", "data-copy")
  while_running(() => if add_link(api, "lost").id != 2 { panic("the second link isn't link 2") })

  io.rename("data", "data-replaced")
  copy_folder("data-copy", "data")
  while_running(() => {
    if api.get_json<Register>("/links").links != [Saved { id: 1, name: "first", revision: 1 }] {
      panic("the register isn't as it was copied")
    }

    if add_link(api, "other") != (Saved { id: 2, name: "other", revision: 1 }) {
      panic("README.md says that ids are given out again")
    }

    if add_link(api, "first").id != 1 { panic("a key from before the copy was forgotten") }
    if add_link(api, "lost").id != 3 { panic("README.md says that later keys are forgotten") }
  })
}
