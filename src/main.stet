// Starts the server, which embeds the built page. Its settings are HOST, PORT, HOSTS, DATA,
// STET_BEHIND_PROXY, ADMIN_EMAIL, ADMIN_PASSWORD and those in mail_settings.stet.

import cores
import settings
import system
import server/backend
import server/built_page
import server/compression
import server/config
import server/earlier_pages
import server/http
import server/members
import server/private_rows
import server/saved_state
import ./access
import ./courses
import ./history
import ./never_stuck  // This and secrecy are imported so that they're proved.
import ./people
import ./progress
import ./reports
import ./routes
import ./runs
import ./searches
import ./secrecy
import ./state { database }

// No other code can look inside a saved layout or call.
claim never uses private_rows.read_as except [access.layout, access.call]

// Nor can an index, which any query could then search.
claim never uses private_rows.Private.read_for_index

// Only these queries open one, and secrecy.stet proves that they give nothing away. A mutation
// shouldn't call them, since it could save what it read where others would see it.
claim never uses access.layout except [
  searches.layout,
  reports.for_session,
  reports.for_dog,
  history.of_dog,
  history.courses_of_dog,
  courses.report,
]

claim never uses access.call except [
  progress.list,
  reports.for_session,
  reports.for_dog,
  history.of_dog,
  history.courses_of_dog,
  courses.report,
]

// Only the draw makes a layout, and only `make_call` a call. Other code can't make one up, either
// to save it or to test a guess with `==`.
claim never uses private_rows.Private.new except [
  searches.NewSearch.save,
  runs.make_call,
  state.State.rules,
]

// No other code can lock someone out or let them back in, and this only does so for an admin.
claim never uses members.disable except [people.set_disabled]
claim never uses members.enable except [people.set_disabled]

fn main() {
  system.private_file_modes()  // so that this machine's other users can't read what it saves
  host = settings.host("HOST") else "127.0.0.1"
  port = settings.port("PORT") else 8080
  routes.config().validate(host)  // so that a bad setting stops it before it upgrades the data
  var page = built_page.load()
  with saved_state.Store = database.open(state.store_options) {
    // After a deploy, a returning visitor then downloads only what has changed in the scripts.
    earlier_pages.remember(edit page, database.upload_folder().path)
    people.add_first_admin()

    // Up to four cores serve requests. They share what's provided above, and each has its own
    // copy of anything that's created inside this call (stet doc SERVICE.cores).
    cores.each(config.core_count(port), _ => {
      http.serve(
        host,
        port,
        routes.config(),
        routes.identify,
        backend.error_response,
        store: database.upkeep(),
        router => {
          routes.add(edit router)

          router.public_page("GET /*", page)
          router.health("/healthz", () => true)
        },
        order: compression.Gzipped(),
      )
    })
  }
}
