// Reserves a stop-motion studio's puppets, sets and faces for its shots, and keeps their
// continuity. NOTES.md lists what must always hold, and `State.rules` in state.stet enforces it.
import cores
import keys { Keys }
import settings
import system
import tzdata
import zone { Zone }
import server/config
import server/http
import server/saved_state
import ./access
import ./frames
import ./people
import ./retakes
import ./shots
import ./state { database }
import ./stock

fn add_routes(edit router: http.Router<Text>) {
  people.add_routes(edit router)
  stock.add_routes(edit router)
  shots.add_routes(edit router)
  frames.add_routes(edit router)
  retakes.add_routes(edit router)
  router.health("/healthz", () => true)
}

fn read_admin_token() -> keys.Key {
  token = Keys.get("ADMIN_TOKEN") else fail settings.invalid("ADMIN_TOKEN", "is required")
  if not keys.has_min_size(token, 16) {
    fail settings.invalid("ADMIN_TOKEN", "must have at least 16 bytes")
  }

  token
}

fn main() {
  system.private_file_modes()  // so that this machine's other users can't read what it saves
  host = settings.host("HOST") else "127.0.0.1"
  port = settings.port("PORT") else 8080
  admin_token = read_admin_token()
  studio_zone = settings.parsed(
    "TIME_ZONE",
    name => tzdata.load(name),
    "a zone such as Europe/London",
  ) else Zone.new_utc()
  http_config = http.Config { max_body: 65_536 }

  // Check the settings first, since opening the data may upgrade it, and that can't be undone.
  http_config.validate(host)
  with saved_state.Store = database.open(), settings.Given = settings.give(studio_zone) {
    cores.each(config.core_count(port), _ => {
      http.serve(
        host,
        port,
        http_config,
        request => access.sign_in(admin_token, request),
        http.coded_errors,
        add_routes,
        store: database.upkeep(),
      )
    })
  }
}
