// A service that keeps a buoy network's readings, and rates them by its data managers' recipes.
// NOTES.md lists the rules that must always hold, and README.md says what checks each one.

import cores
import settings
import system
import server/config
import server/http
import server/saved_state
import server/saved_state_disk
import ./routes/api_keys
import ./routes/sensor_types
import ./routes/sensors
import ./routes/readings
import ./routes/series
import ./routes/rulings
import ./routes/advisories
import ./routes/wire
import ./state { database }

// A route that doesn't write never succeeds without having checked the names in its query.
claim before http.route_answers(_, _, answer) inside http.run_route {
  answer is :refused(_) or saved_state.Database.write called or wire.refuse_unknown_names returned _
}

fn add_routes(edit router: http.Router<Text>) {
  api_keys.add_routes(edit router)
  sensor_types.add_routes(edit router)
  sensors.add_routes(edit router)
  readings.add_routes(edit router)
  series.add_routes(edit router)
  rulings.add_routes(edit router)
  advisories.add_routes(edit router)
  router.health("/healthz", () => true)
}

pub fn main() {
  system.private_file_modes()  // so that this machine's other users can't read what it saves
  host = settings.host("HOST") else "127.0.0.1"
  port = settings.port("PORT") else 8080
  admins = config.tokens_from_env("ADMIN_TOKENS")
  http_config = http.Config { max_body: 65_536 }

  // Check the settings first, since opening the data may upgrade it, and that can't be undone.
  http_config.validate(host)
  with saved_state.Store = saved_state_disk.open(database) {
    cores.each(config.core_count(port), _ => {
      http.serve(
        host,
        port,
        http_config,
        request => api_keys.sign_in(admins, request),
        http.coded_errors,
        add_routes,
        store: database.upkeep(),
      )
    })
  }
}
