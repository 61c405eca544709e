// A service that keeps light traps' nightly moth counts, and estimates how many species each site
// holds. Any number of copies can share the database. NOTES.md lists the rules that must always
// hold, and README.md says what checks each of them.

import cores
import error
import settings
import system
import server/account
import server/config
import server/db { Db }
import server/http
import server/members
import server/session
import server/session_sql
import server/slots
import ./access { Role }
import ./accounts
import ./corrections
import ./database
import ./names
import ./reports
import ./results
import ./sites
import ./surveying
import ./traps
import ./turns
import ./uploads

// **Every route needs a session or a key,** apart from the login and the health check.
claim before http.Router.adds(_, route, _) {
  route.entry is :credential | :staff or route.text is "POST /login" | "GET /healthz"
}

// **Only these functions write, and only an upload reaches a trap's own reports.** A new function
// that writes has to be listed here.
claim never uses Db.write except [
  uploads.save,
  sites.add_site,
  traps.add_trap,
  corrections.add_correction,
  corrections.remove_correction,
]

claim never uses access.own_reports except [uploads.save]
claim never uses uploads.save except [uploads.receive]

// **Corrections are only changed under their lock,** by a commit that ends all cached results.
claim never uses access.editable_corrections except [corrections.begin_change]

// **Only a removal sets aside the library's rule about who outranks whom.**
claim never uses members.allowed_by_app except [accounts.remove_member]

// **Only the list of traps looks up who made a key.**
claim never uses access.member_names except [traps.list_traps]

// **A range is only added up in its turn,** so that results can't take every connection.
claim never uses surveying.survey_of except [turns.read_in_turn]

fn add_routes(edit router: http.Router<Text>) {
  accounts.add_routes(edit router)
  sites.add_routes(edit router)
  traps.add_routes(edit router)
  uploads.add_routes(edit router)
  reports.add_routes(edit router)
  corrections.add_routes(edit router)
  results.add_routes(edit router)
  router.health("/healthz", () => true)
}

fn error_reply(request: http.Request, e: error.Error) -> http.Response {
  names.quoting_reply(e) else http.json_errors(request, e)
}

pub fn main() {
  system.private_file_modes()
  account.reserve_hash_memory()
  session.bearer_only()
  host = settings.host("HOST") else "127.0.0.1"
  port = settings.port("PORT") else 8080
  connections = settings.int("SQL_POOL", 1, 256) else 16
  http_config = http.Config { max_body: 65_536, staff_role: Int(Role.admin) }

  // Check the settings first, since a migration can't be undone.
  http_config.validate(host)

  // A site's traps all upload at dawn, and at this level they take turns instead of conflicting.
  // So each rule about rows has to be kept by a constraint or a lock.
  var opened = db.open_from_settings(db.all_read_committed())
  opened.set_max_connections(connections)
  opened.migrate<database.Migrations>()
  opened.track_changes()  // for cache.stet

  with Db = opened,
      session.Sessions = session_sql.in_db(),
      slots.Slots = slots.SlotTable.new(),
      settings.Given = settings.give(turns.Turns(connections)) {
    members.add_admin_from_env("ADMIN_NAME", "ADMIN_PASSWORD", access.accounts, Int(Role.owner))
    cores.each(config.core_count(port), _ => {
      http.serve(host, port, http_config, access.sign_in, error_reply, add_routes)
    })
  }
}
