// Turns approved volunteer hours into claims on employers, and matches the payments that arrive.
// Any number of copies can share the database. database/today.sql shows the tables, and access.stet
// says who may reach which rows.

import cores
import keys
import settings
import system
import server/config
import server/db { Db, Tx }
import server/http
import ./access { Role }
import ./accounts
import ./balances
import ./calendar
import ./claims
import ./database
import ./employers
import ./employments
import ./filings
import ./gathering
import ./hosts
import ./match_report
import ./matching
import ./payments
import ./payouts
import ./prospects
import ./rematching
import ./sheet
import ./shifts
import ./submissions
import ./withdrawals

fn add_routes(edit router: http.Router<Text>) {
  // Every route but the health check needs a token.
  claim before http.Router.adds(_, route, _) {
    route.entry is :credential | :staff or route.text == "GET /healthz"
  }

  hosts.add_routes(edit router)
  accounts.add_routes(edit router)
  employers.add_routes(edit router)
  employments.add_routes(edit router)
  shifts.add_routes(edit router)
  gathering.add_routes(edit router)
  claims.add_routes(edit router)
  filings.add_routes(edit router)
  withdrawals.add_routes(edit router)
  submissions.add_routes(edit router)
  sheet.add_routes(edit router)
  prospects.add_routes(edit router)
  payments.add_routes(edit router)
  matching.add_routes(edit router)
  rematching.add_routes(edit router)
  match_report.add_routes(edit router)
  balances.add_routes(edit router)
  payouts.add_routes(edit router)
  router.health("/healthz", () => true)
}

// HOSTS lists the names that the server answers to, and DATABASE_URL names the database.
fn main() {
  system.private_file_modes()  // so that this machine's other users can't read what it saves
  host = settings.host("HOST") else "127.0.0.1"
  port = settings.port("PORT") else 8080
  admin_token = Keys.get("ADMIN_TOKEN") else fail config.invalid("ADMIN_TOKEN", "it isn't set")
  if not keys.has_min_size(admin_token, 16) {
    fail config.invalid("ADMIN_TOKEN", "it's under 16 bytes, so it could be guessed")
  }

  time_zone = calendar.zone_from_settings()
  http_config = http.Config { max_body: 65_536, staff_role: Int(Role.coordinator) }

  // Check the settings first, since a migration can't be undone.
  http_config.validate(host)

  // Transactions behave as if they ran one at a time, across all copies of the server. So what a
  // handler has checked is still true when it commits.
  var opened = db.open_from_settings(db.all_serializable())
  opened.max_write_pause = database.longest_try
  opened.migrate<database.Migrations>()

  // Up to four cores serve requests. They share what's created above, and the database's
  // connections. Each has its own copy of anything that's created inside this call.
  cores.each(config.core_count(port), _ => {
    with Db = opened, settings.Given = settings.give(time_zone) {
      http.serve(
        host,
        port,
        http_config,
        request => access.sign_in(request, admin_token),
        http.json_errors,
        add_routes,
      )
    }
  })
}
