// A service that coordinates the work on aircraft between arrival and departure. NOTES.md lists the
// rules that must always hold, and rules.stet enforces them on every change.
import cores
import semaphore
import settings
import system
import server/config
import server/http
import server/saved_state
import server/saved_state_disk
import ./access
import ./agendas
import ./bookings
import ./certifications
import ./clearance
import ./disruptions
import ./equipment
import ./forecast_turns
import ./forecasts
import ./history
import ./holds
import ./people
import ./plans
import ./state { database }
import ./tokens
import ./turnarounds
import ./work

// The store's writes get slower with more cores than this. There's a forecast's turn for each core,
// so README.md's advice on memory depends on it too.
const max_cores = 4

fn add_routes(edit router: http.Router<Text>) {
  people.add_routes(edit router)
  history.add_routes(edit router)
  certifications.add_routes(edit router)
  equipment.add_routes(edit router)
  turnarounds.add_routes(edit router)
  plans.add_routes(edit router)
  bookings.add_routes(edit router)
  work.add_routes(edit router)
  agendas.add_routes(edit router)
  holds.add_routes(edit router)
  clearance.add_routes(edit router)
  disruptions.add_routes(edit router)
  forecasts.add_routes(edit router)
  router.health("/healthz", () => true)
}

fn main() {
  system.private_file_modes()  // so that this machine's other users can't read what it saves
  host = settings.host("HOST") else "127.0.0.1"
  port = settings.port("PORT") else 8080
  admin_key = access.admin_key()
  fingerprint = tokens.fingerprint_of(admin_key)
  http_config = http.Config { max_body: 65_536, logged_params: ["id"] }

  // Check the settings first, since opening the data may upgrade it, and that can't be undone.
  http_config.validate(host)
  core_count = config.core_count(port, at_most: max_cores)
  with saved_state.Store = saved_state_disk.open(database),
      settings.Given = settings.give(fingerprint),
      forecast_turns.Turns = semaphore.Semaphore.new(core_count) {
    cores.each(core_count, _ => {
      http.serve(
        host,
        port,
        http_config,
        request => access.sign_in(admin_key, request),
        http.coded_errors,
        add_routes,
        store: database.upkeep(),
      )
    })
  }
}
