// Starts the server, which embeds the built page. Its settings are HOST, PORT, HOSTS, DATA,
// STET_BEHIND_PROXY, ADMIN_EMAIL, ADMIN_PASSWORD and those in mail_settings.stet.

import cores
import settings
import system
import server/backend
import server/built_page
import server/compression
import server/config
import server/earlier_pages
import server/http
import server/members
import server/password_reset
import server/private_rows
import server/saved_state
import ./access
import ./closing
import ./people
import ./privacy
import ./rankings
import ./routes
import ./state { database }

// Nothing else can look inside a saved ranking.
claim never uses private_rows.read_as except [access.own_ranking, access.ballots, state.State.rules]
claim never uses private_rows.Private.read_for_index

// Any code can compare two rows, so no other can make one to test a guess with.
claim never uses private_rows.Private.new except [rankings.save]

// There's no running total for anyone to see. The rankings are only counted as a vote closes.
claim never uses access.ballots except [closing.close]

// `State.rules` can't see an account being disabled, so it's only done where it's put on the
// record.
claim never uses members.disable except [people.set_disabled]
claim never uses members.enable except [people.set_disabled]

// Nor is there any other way to shut someone out.
claim never uses members.remove_account
claim never uses members.end_sessions
claim never uses members.end_session

// Whoever could set someone's password or address could sign in as them, and read their ranking.
claim never uses members.set_password
claim never uses members.set_name
claim never uses password_reset.invite_by_hand

fn main() {
  system.private_file_modes()  // so that this machine's other users can't read what it saves
  host = settings.host("HOST") else "127.0.0.1"
  port = settings.port("PORT") else 8080
  routes.config().validate(host)  // so that a bad setting stops it before it upgrades the data
  var page = built_page.load()
  with saved_state.Store = database.open(state.store_options) {
    // After a deploy, a returning visitor then downloads only what has changed in the scripts.
    earlier_pages.remember(edit page, database.upload_folder().path)
    people.add_first_admin()

    // Up to four cores serve requests. They share what's provided above, and each has its own
    // copy of anything that's created inside this call (stet doc SERVICE.cores).
    cores.each(config.core_count(port), _ => {
      http.serve(
        host,
        port,
        routes.config(),
        routes.identify,
        backend.error_response,
        store: database.upkeep(),
        router => {
          routes.add(edit router)

          router.public_page("GET /*", page)
          router.health("/healthz", () => true)
        },
        order: compression.Gzipped(),
      )
    })
  }
}
