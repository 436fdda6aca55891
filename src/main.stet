// A thesis repository that compares each deposit's text with its holdings. NOTES.md lists the rules
// that must always hold.

import cores
import settings
import system
import server/attachments
import server/auth
import server/config
import server/http
import server/members
import server/saved_state
import server/saved_state_disk
import ./accounts
import ./declarations
import ./drafts
import ./head
import ./history
import ./lists
import ./privacy
import ./reading
import ./review
import ./roles
import ./screening
import ./state { database }

fn add_routes(edit router: http.Router<Text>) {
  accounts.add_routes(edit router)
  declarations.add_routes(edit router)
  drafts.add_routes(edit router)
  history.add_routes(edit router)
  lists.add_routes(edit router)
  reading.add_routes(edit router)
  review.add_routes(edit router)
  screening.add_workers(edit router)
  router.health("/healthz", () => true)
}

fn sign_in(request: http.SignInRequest) -> auth.SignIn<Text> {
  members.identify_caller(request, database.members())
}

fn main() {
  system.private_file_modes()  // so that this machine's other users can't read what it saves
  host = settings.host("HOST") else "127.0.0.1"
  port = settings.port("PORT") else 8080
  http_config = http.Config { max_body: 65_536, staff_role: roles.librarian, logged_params: ["id"] }

  // Check the settings first, since opening the data may upgrade it, and that can't be undone.
  http_config.validate(host)
  given_head = head.read_settings()

  options = saved_state.Options {
    files: attachments.Options { max_bytes_per_owner: drafts.upload_quota_bytes },
  }

  with saved_state.Store = saved_state_disk.open(database, options) {
    if given_head is some(given) { head.install(given) }
    cores.each(config.core_count(port), _ => {
      http.serve(
        host,
        port,
        http_config,
        sign_in,
        http.coded_errors,
        add_routes,
        store: database.upkeep(),
      )
    })
  }
}
