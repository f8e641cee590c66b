// Starts the server, which embeds the built page. Its settings are HOST, PORT, HOSTS, DATA,
// STET_BEHIND_PROXY, ADMIN_EMAIL, ADMIN_PASSWORD and those in mail_settings.stet.

import cores
import settings
import system
import server/backend
import server/built_page
import server/compression
import server/config
import server/earlier_pages
import server/http
import server/members
import server/password_reset
import server/private_rows
import server/saved_state
import ./access
import ./apprenticeships
import ./coverage
import ./people
import ./privacy
import ./routes
import ./state { database }

// Nothing else can look inside a report.
claim never uses private_rows.read_as except [
  access.open_own,
  access.bar,
  state.State.hours_at,
  state.State.rules,
]

claim never uses private_rows.Private.read_for_index except [state.ReportIndexes.add_keys]

// Nothing else can search the reports by their days.
claim never uses state.State.reports_on except [access.own_hours_on, state.State.rules]
claim never uses state.State.report_count_on except [access.own_report_count_on, state.State.rules]
claim never uses state.State.reports_during except [access.own_reports]
claim never uses state.State.reports_in_weeks except [access.bar]

// A bar for one day would tell who worked then. privacy.stet proves what these two queries tell.
claim never uses access.bar except [coverage.chart, coverage.detail]

// So would one member's total, if a caller could choose its period.
claim never uses state.State.hours_at except [access.is_on_bar, access.progress, state.State.rules]
claim never uses access.is_on_bar except [apprenticeships.propose]
claim never uses access.progress except [coverage.chart, coverage.detail, apprenticeships.sign_off]

// The rules go by who is signed in. So whoever could set another's address or password, or see the
// code that's mailed to them, could change their hours without breaking one.
claim never uses members.set_name
claim never uses members.set_password
claim never uses password_reset.invite_by_hand
claim never uses password_reset.send_codes

fn main() {
  system.private_file_modes()  // so that this machine's other users can't read what it saves
  host = settings.host("HOST") else "127.0.0.1"
  port = settings.port("PORT") else 8080
  routes.config().validate(host)  // so that a bad setting stops it before it upgrades the data
  var page = built_page.load()
  with saved_state.Store = database.open(state.store_options) {
    // After a deploy, a returning visitor then downloads only what has changed in the scripts.
    earlier_pages.remember(edit page, database.upload_folder().path)
    people.add_first_admin()

    // Up to four cores serve requests. They share what's provided above, and each has its own
    // copy of anything that's created inside this call (stet doc SERVICE.cores).
    cores.each(config.core_count(port), _ => {
      http.serve(
        host,
        port,
        routes.config(),
        routes.identify,
        backend.error_response,
        store: database.upkeep(),
        router => {
          routes.add(edit router)

          router.public_page("GET /*", page)
          router.health("/healthz", () => true)
        },
        order: compression.Gzipped(),
      )
    })
  }
}
