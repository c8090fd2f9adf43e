// The critical k-factor register: an HTTP service that stores the terrain profiles of microwave
// links. NOTES.md lists the rules that must always hold.

import cores
import settings
import system
import server/auth
import server/cached
import server/config
import server/http
import server/saved_state
import ./advice
import ./factors
import ./links
import ./lists
import ./reports
import ./spreadsheet
import ./state { database }

// Nothing else can put an answer in the cache.
claim never uses cached.any_answer except [factors.critical_of]

fn add_routes(edit router: http.Router<()>) {
  links.add_routes(edit router)
  reports.add_routes(edit router)
  lists.add_routes(edit router)
  spreadsheet.add_routes(edit router)
  advice.add_routes(edit router)
  router.health("/healthz", () => true)
}

// HOSTS lists the names that the server answers to, and DATA is the folder for its data.
fn main() {
  system.private_file_modes()  // so that this machine's other users can't read what it saves
  host = settings.host("HOST") else "127.0.0.1"
  port = settings.port("PORT") else 8080
  http_config = http.Config { max_body: 65_536 }

  // Check the settings first, since opening the data may upgrade it, and that can't be undone.
  http_config.validate(host)
  with saved_state.Store = database.open() {
    cores.each(config.core_count(port), _ => {
      http.serve(
        host,
        port,
        http_config,
        auth.no_sign_in,
        http.coded_errors,
        add_routes,
        store: database.upkeep(),
      )
    })
  }
}
