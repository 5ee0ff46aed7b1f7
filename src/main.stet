// A service that dates a family's photographs from its relatives' clues, and chooses whom to ask
// next. NOTES.md lists the rules that must always hold.

import cores
import settings
import system
import server/account
import server/auth
import server/config
import server/http
import server/members
import server/private_rows
import server/saved_state
import ./access
import ./accounts
import ./album
import ./asks
import ./clues
import ./corrections
import ./families
import ./lives
import ./passes
import ./people
import ./picks
import ./pictures
import ./places
import ./state { database }

// These are the only ways to look inside a family's rows.
claim never uses private_rows.read_as except [
  access.viewer_for,
  access.writer_for,
  access.membership,
  access.writers_membership,
  state.State.rules,
]

// Weighing a clue goes over all of a family's others. A change has about a second, and every
// family's writes wait for it, so only a new clue is weighed in one.
claim before album.Album.weigh(_, _, _) inside saved_state.Database.read, clues.create { true }

// Only the route that asks for the code makes an account.
claim never uses account.sign_up_with_rules except [accounts.join]

fn add_routes(edit router: http.Router<Text>) {
  accounts.add_routes(edit router)
  families.add_routes(edit router)
  pictures.add_routes(edit router)
  people.add_routes(edit router)
  places.add_routes(edit router)
  corrections.add_routes(edit router)
  lives.add_routes(edit router)
  clues.add_routes(edit router)
  asks.add_routes(edit router)
  passes.add_routes(edit router)
  picks.add_routes(edit router)
  router.health("/healthz", () => true)
}

fn sign_in(request: http.SignInRequest) -> auth.SignIn<Text> {
  members.identify_caller(request, database.members())
}

fn main() {
  system.private_file_modes()  // so that this machine's other users can't read what it saves
  host = settings.host("HOST") else "127.0.0.1"
  port = settings.port("PORT") else 8080
  http_config = http.Config { max_body: 65_536, logged_params: ["family"] }

  // Check the settings first, since opening the data may upgrade it, and that can't be undone.
  http_config.validate(host)
  sign_up = accounts.sign_up_from_settings()
  with saved_state.Store = database.open(), settings.Given = settings.give(sign_up) {
    cores.each(config.core_count(port), _ => {
      http.serve(
        host,
        port,
        http_config,
        sign_in,
        http.coded_errors,
        add_routes,
        store: database.upkeep(),
      )
    })
  }
}
