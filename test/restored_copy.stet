// Takes and restores a copy of the data as README.md says, and expects what it warns of.
import io
import web
import ./helpers/built
import ./helpers/calls { Receipt, listed, write }
import ./helpers/profiles { new_link, one_km }

// The link's name is its key too.
fn add_link(api: web.Client, name: Str) -> Receipt {
  write(api, "POST", "/links", new_link(name, one_km), key: name)
}

fn while_running<E>(work: fn() fails E) {
  server = built.start()
  work()
  built.stop(server)
}

fn copy_folder(from: Path, to: Path) {
  io.make_folders(to)
  for name in io.list_names(from) { io.copy_file("{from}/{name}", "{to}/{name}") }
}

fn main() {
  api = calls.client()
  while_running(() => { _ = add_link(api, "first") })
  copy_folder("data", "data-copy")
  while_running(() => if add_link(api, "lost").id != 2 { panic("the second link isn't link 2") })

  io.rename("data", "data-replaced")
  copy_folder("data-copy", "data")
  while_running(() => {
    if listed(api).map(link => (link.id, link.name[..], link.revision)) != [(1, "first", 1)] {
      panic("the register isn't as it was copied")
    }

    if add_link(api, "other") != (Receipt { id: 2, name: "other", revision: 1 }) {
      panic("README.md says that ids are given out again")
    }

    if add_link(api, "first").id != 1 { panic("a key from before the copy was forgotten") }
    if add_link(api, "lost").id != 3 { panic("README.md says that later keys are forgotten") }
  })
}
