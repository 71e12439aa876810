// Starts the server, which embeds the built page. Its settings are HOST, PORT, HOSTS, DATA,
// STET_BEHIND_PROXY, ADMIN_EMAIL, ADMIN_PASSWORD and those in mail_settings.stet.

import cores
import settings
import system
import server/backend
import server/built_page
import server/compression
import server/config
import server/earlier_pages
import server/http
import server/members
import server/password_reset
import server/private_rows
import server/saved_state
import ./access
import ./changes
import ./people
import ./privacy
import ./routes
import ./state { database }

// Only its owner, an editor or the store's rules can look inside a private row. This doesn't cover
// a copy of one.
claim never uses private_rows.read_as except [
  access.own,
  access.as_editor,
  changes.answers_one_use,
  changes.has_same_name,
  changes.is_new_no,
]

// Only the function that looks for a standing yes disables an account, and nothing removes one
// that has been used.
claim never uses members.disable except [people.lock_out]
claim never uses members.remove_account

// Whoever could set a performer's password or address, or be handed their link, could answer for
// them.
claim never uses members.set_password
claim never uses members.set_name
claim never uses password_reset.invite_by_hand

fn main() {
  system.private_file_modes()  // so that this machine's other users can't read what it saves
  host = settings.host("HOST") else "127.0.0.1"
  port = settings.port("PORT") else 8080
  routes.config().validate(host)  // so that a bad setting stops it before it upgrades the data
  var page = built_page.load()
  with saved_state.Store = database.open(state.store_options) {
    // After a deploy, a returning visitor then downloads only what has changed in the scripts.
    earlier_pages.remember(edit page, database.upload_folder().path)
    people.add_first_admin()

    // Up to four cores serve requests. They share what's provided above, and each has its own
    // copy of anything that's created inside this call (stet doc SERVICE.cores).
    cores.each(config.core_count(port), _ => {
      http.serve(
        host,
        port,
        routes.config(),
        routes.identify,
        backend.error_response,
        store: database.upkeep(),
        router => {
          routes.add(edit router)

          router.public_page("GET /*", page)
          router.health("/healthz", () => true)
        },
        order: compression.Gzipped(),
      )
    })
  }
}
