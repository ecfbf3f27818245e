// Starts the server, which embeds the built page. Its settings are HOST, PORT, HOSTS, DATA,
// STET_BEHIND_PROXY, ADMIN_EMAIL, ADMIN_PASSWORD and those in mail_settings.stet.

import calls { Seen }
import cores
import settings
import system
import server/backend
import server/built_page
import server/compression
import server/config
import server/earlier_pages
import server/http
import server/saved_state
import ./access
import ./negotiation { Deal }
import ./people
import ./routes
import ./state { database, State }

// `State.rules` can't see a request, so these hold every mutation to checking the screen's version.
// A step can't be left out of the history, so the first covers it however the deal was changed.
claim before State.log(_, _, id, event, _, _) {
  if event is :recorded(_) | :reviewed(_, _, _) | :agreed(_) | :closed | :reopened {
    any access.deal_as_seen(_, _, seen, _) returned _ { seen.value.deal_id == id }
  }
}

claim never uses Seen.of  // The server can't make up what a screen showed.
claim before Deal.approve(_, _, _) { access.deal_as_seen returned _ }
claim before Deal.agree(_, _) { access.deal_as_seen returned _ }

fn main() { serve(state.store_options) }

fn serve(options: saved_state.Options) {
  system.private_file_modes()  // so that this machine's other users can't read what it saves
  host = settings.host("HOST") else "127.0.0.1"
  port = settings.port("PORT") else 8080
  routes.config().validate(host)  // so that a bad setting stops it before it upgrades the data
  var page = built_page.load()
  with saved_state.Store = database.open(options) {
    // After a deploy, a returning visitor then downloads only what has changed in the scripts.
    earlier_pages.remember(edit page, database.upload_folder().path)
    people.add_first_admin()

    // Up to four cores serve requests. They share what's provided above, and each has its own
    // copy of anything that's created inside this call (stet doc SERVICE.cores).
    cores.each(config.core_count(port), _ => {
      http.serve(
        host,
        port,
        routes.config(),
        routes.identify,
        backend.error_response,
        store: database.upkeep(),
        router => {
          routes.add(edit router)

          router.public_page("GET /*", page)
          router.health("/healthz", () => true)
        },
        order: compression.Gzipped(),
      )
    })
  }
}
