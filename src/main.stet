// A town clerk's record of cemetery plots and their deeds, as an HTTP service on Postgres.
// NOTES.md lists the rules that must always hold.
import cores
import keys
import settings
import server/config
import server/db { Db }
import server/http
import ./access
import ./database
import ./deed_routes
import ./notices
import ./plots
import ./records
import ./search

// A plot's deeds, owners and addresses are only written by `change_book` and `refresh_stale`, whose
// rules are proved.
claim never uses Db.write except [records.change_book, records.refresh_stale, plots.add_plot]

// Nor do those two write in any way that their claims about what's saved wouldn't see.
claim never uses Db.write except [records.update_book, plots.add_plot]

fn add_routes(edit router: http.Router<Text>) {
  // The public can only search, and ask whether the service is up.
  claim before http.Router.adds(_, route, _) {
    route.entry is :staff
      or (not route.writes and (route.text == "GET /plots" or route.text == "GET /healthz"))
  }

  plots.add_routes(edit router)
  deed_routes.add_routes(edit router)
  search.add_routes(edit router)
  notices.add_routes(edit router)
  router.health("/healthz", () => true)
}

fn main() {
  host = settings.host("HOST") else "127.0.0.1"
  port = settings.port("PORT") else 8080
  clerk_token = Keys.get("CLERK_TOKEN") else fail config.invalid("CLERK_TOKEN", "it isn't set")
  if not keys.has_min_size(clerk_token, 16) {
    fail config.invalid("CLERK_TOKEN", "it's under 16 bytes, so it could be guessed")
  }

  http_config = http.Config { max_body: 65_536, staff_role: access.clerk_role }

  // Check the settings first, since a migration can't be undone.
  http_config.validate(host)

  var opened = db.open_from_settings(db.all_serializable())
  opened.migrate<database.Migrations>()
  with Db = opened { records.refresh_stale() }

  cores.each(config.core_count(port), _ => {
    with Db = opened {
      http.serve(
        host,
        port,
        http_config,
        request => access.sign_in(request, clerk_token),
        http.json_errors,
        add_routes,
      )
    }
  })
}
