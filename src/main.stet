// A service that builds cleaning crews' days from their companies' bookings. NOTES.md lists the
// rules that must always hold, and README.md says what checks each of them.

import cores
import settings
import system
import server/account
import server/auth
import server/config
import server/http
import server/members
import server/private_rows
import server/saved_state
import ./access
import ./accounts
import ./bookings
import ./buildings
import ./company_settings
import ./crews
import ./days
import ./join_code
import ./pages
import ./rebuild
import ./sending
import ./sheet
import ./state { database }
import ./turns { Turns }

// A company's rows can only be read for that company. This claim lists the ways to get a Reader,
// and each of them has a claim about whose rows it reads.
claim never uses private_rows.read_as except [
  access.viewer_for,
  access.page_viewer_for,
  access.writer_for,
  access.rebuilder_for,
]

// Only accounts.join signs a company up, and it has a claim about the join code.
claim never uses account.sign_up_with_rules except [accounts.join]

fn add_routes(edit router: http.Router<Text>) {
  accounts.add_routes(edit router)
  company_settings.add_routes(edit router)
  crews.add_routes(edit router)
  buildings.add_routes(edit router)
  bookings.add_routes(edit router)
  days.add_routes(edit router)
  sending.add_routes(edit router)
  sheet.add_routes(edit router)
  pages.add_routes(edit router)
  rebuild.add_tasks(edit router)
  router.health("/healthz", () => true)
}

fn sign_in(request: http.SignInRequest) -> auth.SignIn<Text> {
  members.identify_caller(request, database.members())
}

// HOSTS lists the names that the server answers to, DATA is the folder for its data, and
// JOIN_CODE is what a company needs in order to join.
fn main() {
  system.private_file_modes()  // so that this machine's other users can't read what it saves
  host = settings.host("HOST") else "127.0.0.1"
  port = settings.port("PORT") else 8080

  http_config = http.Config {
    max_body: 65_536,
    calls_per_tenant: 256,  // so that one company can't fill the server
    logged_params: ["id"],  // The log shows each write's :id, so it mustn't be a secret.
  }

  // Sessions are cookies, since a page's event stream and its links can't send a bearer token. A
  // company's dispatchers share its account, so it may have many sessions.
  sessions = members.Options { token_transport: :cookie, max_sessions_per_member: 200 }

  // Check the settings first, since opening the data may upgrade it, and that can't be undone.
  http_config.validate(host)
  code = join_code.from_settings()
  with saved_state.Store = database.open(saved_state.Options { members: sessions }),
      Turns = turns.new_queue(),
      settings.Given = settings.give(code) {
    // Up to four cores serve requests. They share what's provided above, and each has its own
    // copy of anything that's created inside this call.
    cores.each(config.core_count(port), _ => {
      http.serve(
        host,
        port,
        http_config,
        sign_in,
        http.coded_errors,
        add_routes,
        store: database.upkeep(),
      )
    })
  }
}
