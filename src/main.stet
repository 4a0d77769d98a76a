// Reserves a stop-motion studio's puppets, sets and faces for its shots, and keeps their
// continuity. NOTES.md lists what must always hold, and `State.rules` in state.stet enforces it.
import cores
import settings
import system
import tzdata
import unicode
import zone { Zone }
import server/config
import server/http
import server/saved_state
import ./access
import ./approvals
import ./bookings
import ./frames
import ./holds
import ./people
import ./retakes
import ./shots
import ./state { admin_id, database }
import ./stock

fn add_routes(edit router: http.Router<Text>) {
  people.add_routes(edit router)
  stock.add_routes(edit router)
  shots.add_routes(edit router)
  bookings.add_routes(edit router)
  frames.add_routes(edit router)
  holds.add_routes(edit router)
  approvals.add_routes(edit router)
  retakes.add_routes(edit router)
  router.health("/healthz", () => true)
}

// A token that can't be sent in a header, just as it's written, would lock the admin out.
fn read_admin_token() -> config.Tokens {
  secret = settings.secret("ADMIN_TOKEN") else fail settings.invalid("ADMIN_TOKEN", "is required")
  token = secret.expose()
  if token.size < 16 {
    fail settings.invalid("ADMIN_TOKEN", "must have at least 16 bytes")
  }

  if unicode.trim(token).size != token.size {
    fail settings.invalid("ADMIN_TOKEN", "can't begin or end with white space, such as a newline")
  }

  if token.chars.any(is_control_or_line_break) {
    fail settings.invalid("ADMIN_TOKEN", "can't hold a line break or a control character")
  }

  config.token_from_env("ADMIN_TOKEN", "{admin_id}")
}

fn is_control_or_line_break(char: Char) -> Bool {
  Int(char) is 0..=0x1f | 0x7f..=0x9f | 0x2028 | 0x2029
}

fn main() {
  system.private_file_modes()  // so that this machine's other users can't read what it saves
  host = settings.host("HOST") else "127.0.0.1"
  port = settings.port("PORT") else 8080
  admin_token = read_admin_token()
  studio_zone = settings.parsed(
    "TIME_ZONE",
    name => tzdata.load(name),
    "a zone such as Europe/London",
  ) else Zone.new_utc()
  http_config = http.Config { max_body: 65_536 }

  // Check the settings first, since opening the data may upgrade it, and that can't be undone.
  http_config.validate(host)
  with saved_state.Store = database.open(), settings.Given = settings.give(studio_zone) {
    cores.each(config.core_count(port), _ => {
      http.serve(
        host,
        port,
        http_config,
        request => access.sign_in(admin_token, request),
        http.coded_errors,
        add_routes,
        store: database.upkeep(),
      )
    })
  }
}
