// A field trial service that repairs weights recorded against the wrong plots. NOTES.md lists the
// rules that must always hold. Any number of copies can share the database.

import cores
import keys
import settings
import system
import server/config
import server/db { Db, Tx }
import server/http
import ./access { Bearer, Role }
import ./accounts
import ./annotations
import ./correction_views
import ./database
import ./decisions
import ./dismissals
import ./harvests
import ./proposals
import ./sample_keys
import ./trials
import ./weighings

// Nothing else calls `reattach`, so the claims on `approve` cover every call of it.
claim never uses access.attachments_to_replace except [decisions.reattach]
claim never uses decisions.reattach except [decisions.approve]

fn add_routes(edit router: http.Router<Bearer>) {
  accounts.add_routes(edit router)
  trials.add_routes(edit router)
  harvests.add_routes(edit router)
  weighings.add_routes(edit router)
  annotations.add_routes(edit router)
  proposals.add_routes(edit router)
  correction_views.add_routes(edit router)
  decisions.add_routes(edit router)
  dismissals.add_routes(edit router)
  router.health("/healthz", () => true)
}

// HOSTS lists the names that the server answers to, and DATABASE_URL names the database.
pub fn main() {
  system.private_file_modes()  // so that this machine's other users can't read what it saves
  host = settings.host("HOST") else "127.0.0.1"
  port = settings.port("PORT") else 8080
  admin_token = Keys.get("ADMIN_TOKEN") else fail config.invalid("ADMIN_TOKEN", "it isn't set")
  if not keys.has_min_size(admin_token, 16) {
    fail config.invalid("ADMIN_TOKEN", "it's under 16 bytes, so it could be guessed")
  }

  // The largest preview comes too close to the default limit on CPU time.
  http_config = http.Config { max_body: 65_536, cpu: 2s, staff_role: Int(Role.admin) }

  // Check the settings first, since a migration can't be undone.
  http_config.validate(host)

  // Transactions behave as if they ran one at a time, across all copies of the server. So what a
  // handler has checked is still true when it commits.
  var opened = db.open_from_settings(db.all_serializable())
  opened.migrate<database.Migrations>()
  with Db = opened { sample_keys.add_missing() }

  cores.each(config.core_count(port), _ => {
    with Db = opened {
      http.serve(
        host,
        port,
        http_config,
        request => access.sign_in(request, admin_token),
        http.json_errors,
        add_routes,
      )
    }
  })
}
