// A service that traces proofreaders' braille findings to their likely causes. NOTES.md lists the
// rules that must always hold.

import cores
import settings
import system
import server/config
import server/http
import server/saved_state
import ./access
import ./checks
import ./dismissals
import ./repairs
import ./reports
import ./runs
import ./state { database }

fn add_routes(edit router: http.Router<Text>) {
  runs.add_routes(edit router)
  checks.add_routes(edit router)
  repairs.add_routes(edit router)
  dismissals.add_routes(edit router)
  reports.add_routes(edit router)
  router.health("/healthz", () => true)
}

fn main() {
  system.private_file_modes()
  host = settings.host("HOST") else "127.0.0.1"
  port = settings.port("PORT") else 8080
  tokens = access.tokens_from_env()
  http_config = http.Config { max_body: 65_536 }

  // Check the settings first, since opening the data may upgrade it, and that can't be undone.
  http_config.validate(host)
  with saved_state.Store = database.open() {
    cores.each(config.core_count(port), _ => {
      http.serve(
        host,
        port,
        http_config,
        request => access.sign_in(tokens, request),
        http.coded_errors,
        add_routes,
        store: database.upkeep(),
      )
    })
  }
}
