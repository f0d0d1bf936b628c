// Aquarium Sitter Rota: owners schedule feedings and doses, and sitters log each before doing it.
//
// NOTES.md lists what must always hold. rules.stet enforces that on every change, and access.stet
// says who may see what.

import cores
import settings
import system
import server/auth
import server/config
import server/http
import server/members
import server/private_rows
import server/saved_state
import ./access
import ./accounts
import ./additives
import ./join_code
import ./logbook
import ./logs
import ./rota
import ./schedule
import ./spacing
import ./state { database }
import ./tanks
import ./visits

// A tank's rows can only be read by someone whom `access.admit` has let in, or by the store's
// rules. That doesn't hide keys, counts or what's in an index.
claim never uses private_rows.read_as except [access.admit, state.State.rules]
claim never uses logbook.Logbook.all_new_entries except [state.State.rules]
claim never uses logbook.Logbook.all_new_totals except [state.State.rules]

// `join` claims that the join code let the caller in. package.stet bans the other ways to sign up.
claim never uses members.sign_up_by_name except [accounts.join]

fn add_routes(edit router: http.Router<Text>) {
  accounts.add_routes(edit router)
  tanks.add_routes(edit router)
  visits.add_routes(edit router)
  additives.add_routes(edit router)
  spacing.add_routes(edit router)
  schedule.add_routes(edit router)
  rota.add_routes(edit router)
  logs.add_routes(edit router)
  router.health("/healthz", () => true)
}

fn sign_in(request: http.SignInRequest) -> auth.SignIn<Text> {
  members.identify_caller(request, database.members())
}

// HOSTS lists the names that the server answers to, and DATA is the folder for its data. If
// JOIN_CODE is set, signing up needs it.
fn main() {
  system.private_file_modes()  // so that this machine's other users can't read what it saves
  host = settings.host("HOST") else "127.0.0.1"
  port = settings.port("PORT") else 8080
  code = join_code.from_settings()

  http_config = http.Config { max_body: 65_536, logged_params: ["tank_id"] }

  // Check the settings first, since opening the data may upgrade it, and that can't be undone.
  http_config.validate(host)
  with settings.Given = settings.give(code), saved_state.Store = database.open() {
    // Up to four cores serve requests. They share what's provided above, and each has its own
    // copy of anything that's created inside this call.
    cores.each(config.core_count(port), _ => {
      http.serve(
        host,
        port,
        http_config,
        sign_in,
        http.coded_errors,
        add_routes,
        store: database.upkeep(),
      )
    })
  }
}
