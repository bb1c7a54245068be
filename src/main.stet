// A service that compares sugar boilings. NOTES.md lists the rules that must always hold, and
// README.md says what checks each of them.

import cores
import settings
import system
import server/config
import server/http
import server/saved_state
import server/saved_state_disk
import ./batches
import ./callers
import ./comparisons
import ./departure_routes
import ./freezes
import ./readings
import ./references
import ./reports
import ./state { database }
import ./watching

fn add_routes(edit router: http.Router<Text>) {
  // Every route but the health check needs a token.
  claim before http.Router.adds(_, route, _) {
    route.entry is :credential or route.text == "GET /healthz"
  }

  batches.add_routes(edit router)
  readings.add_routes(edit router)
  references.add_routes(edit router)
  comparisons.add_routes(edit router)

  // A freeze may have to align a band's hundred batches twice, if the band changes meanwhile.
  router.with(http.Options { cpu: 1s }, group => freezes.add_routes(edit group))

  // These align up to thousands of batches, so they run long, behind the pans' requests.
  router.with(http.Options { slow: :cut }, group => {
    reports.add_routes(edit group)
    departure_routes.add_routes(edit group)
    watching.add_routes(edit group)
  })

  router.health("/healthz", () => true)
}

fn main() {
  system.private_file_modes()
  host = settings.host("HOST") else "127.0.0.1"
  port = settings.port("PORT") else 8080
  tokens = callers.tokens_from_env()
  http_config = http.Config { max_body: 65_536, logged_params: ["id"] }

  // The settings are checked first, since opening the data may upgrade it.
  http_config.validate(host)
  with saved_state.Store = saved_state_disk.open(database) {
    cores.each(config.core_count(port), _ => {
      http.serve(
        host,
        port,
        http_config,
        request => callers.sign_in(tokens, request),
        http.coded_errors,
        add_routes,
        store: database.upkeep(),
      )
    })
  }
}
