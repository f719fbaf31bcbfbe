// An HTTP service on Postgres, where teams record their spending against objectives, and explore
// it. Any number of copies can share the database. NOTES.md lists the rules that must always hold.

import cores
import keys
import settings
import sql
import system
import tasks
import server/config
import server/db { Db }
import server/db_query
import server/http
import server/slots { SlotTable, Slots }
import server/tables
import ./access { Bearer, Role }
import ./balances
import ./budgets
import ./database
import ./events
import ./objectives
import ./routes
import ./search
import ./spreadsheet
import ./teams
import ./totals
import ./turns
import ./views

// Every way to a table's rows goes through `sql.any_owned`, and only these are used.
claim never uses sql.any_owned except [
  // These need a team, and only `Member.admit` can get one.
  tables.OfTenant.readable,
  tables.OfTenant.writable,
  tables.OfAuthor.mine,
  // These find out who is calling.
  access.sign_in,
  access.Member.admit,
  // The admin reaches teams and members, and so no spending.
  access.all_teams,
  access.all_members,
  // These only name the column that has a table's ids.
  access.Teams.column,
  access.Members.column,
  access.Objectives.column,
  access.Events.column,
  access.Views.column,
]

// A new event or view gets its number in the transaction that admitted the member, and so holds
// their team's lock.
claim before events.last_number(_, member) inside db.change {
  any access.Member.admit(_, _, _) returned admitted { identical(admitted, member) }
}

// A route that's added in any other way would ignore the query parameters that it doesn't take.
claim never uses http.Router.adds except [
  routes.read,
  routes.query,
  routes.change,
  routes.stream,
  http.Router.health,
]

// Only a view that's already saved can run a filter that would now be refused.
claim never uses search.Search.saved_query except [views.View.query]

claim never uses search.Search.build except [
  search.Search.query,
  search.Search.trial_query,
  search.Search.saved_query,
]

// These choose their plans first. A search that's run without that can take minutes.
claim never uses db_query.Query.page_in except [search.read_page, totals.read_page, views.save_view]
claim never uses db_query.Query.rows except [totals.find_spending]
claim never uses db_query.Query.select except [spreadsheet.find_matches, totals.all_lines]

fn add_routes(edit router: http.Router<Bearer>) {
  teams.add_routes(edit router)
  objectives.add_routes(edit router)
  events.add_routes(edit router)
  search.add_routes(edit router)
  views.add_routes(edit router)
  totals.add_routes(edit router)
  budgets.add_routes(edit router)
  balances.add_routes(edit router)
  spreadsheet.add_routes(edit router)
  router.health("/healthz", () => true)
}

// Postgres's JIT can spend seconds compiling a search that runs in a tenth of one, so each session
// starts with it off. Poolers refuse that setting, each in its own way, so if it can't be used for
// any reason, the address is used as it was given.
fn open_database() -> db.Database {
  url = settings.postgres("DATABASE_URL") else fail config.invalid("DATABASE_URL", "it isn't set")
  var as_given = connect(url)
  as_given.migrate<database.Migrations>()

  without_jit = connect(url.with_setting("jit", "off"))
  with Db = without_jit {
    _ = tasks.limit_waits(10s, () => db.one<Int>("select 1")) catch _ {
      Log.line("couldn't turn off the JIT, so going on with the database's setting (see README.md)")
      return as_given
    }
  }

  without_jit
}

fn connect(url: settings.Postgres) -> db.Database {
  var opened = db.open(url, db.all_read_committed())
  if settings.int("SQL_POOL", min: 1, max: 256) is some(size) { opened.set_max_connections(size) }
  opened
}

// HOSTS lists the names that the server answers to, and DATABASE_URL names the database.
pub fn main() {
  system.private_file_modes()  // so that this machine's other users can't read what it saves
  host = settings.host("HOST") else "127.0.0.1"
  port = settings.port("PORT") else 8080
  admin_token = Keys.get("ADMIN_TOKEN") else fail config.invalid("ADMIN_TOKEN", "it isn't set")
  if not keys.has_min_size(admin_token, 16) {
    fail config.invalid("ADMIN_TOKEN", "it's under 16 bytes, so it could be guessed")
  }

  http_config = http.Config { max_body: turns.max_body, staff_role: Int(Role.admin) }

  // Check the settings first, since a migration can't be undone.
  http_config.validate(host)

  opened = open_database()

  // Up to four cores serve requests. They share what's created above, and the database's
  // connections. Each has its own copy of anything that's created inside this call.
  with Slots = SlotTable.new() {
    cores.each(config.core_count(port), _ => {
      with Db = opened {
        http.serve(
          host,
          port,
          http_config,
          request => access.sign_in(request, admin_token),
          http.json_errors,
          add_routes,
          order: turns.ByTeam {},
        )
      }
    })
  }
}
