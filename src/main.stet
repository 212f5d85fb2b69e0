// Copied Folder Finder: a file store that finds copied folders and retires the redundant ones.
// NOTES.md lists the rules that must always hold, and README.md says what checks each.

import cores
import error
import settings
import system
import server/attachments
import server/auth
import server/config
import server/http
import server/members
import server/saved_state
import ./accounts
import ./archive_routes
import ./file_routes
import ./master_routes
import ./match_routes
import ./plan_routes
import ./retire_routes
import ./roles { Role }
import ./shut_out
import ./state { database }

fn store_options(max_files: Int) -> saved_state.Options {
  saved_state.Options {
    files: attachments.Options {
      max_bytes_per_owner: system.no_limit,
      max_files_per_owner: max_files,
    },
    max_change_bytes: system.no_limit,  // One retirement may move nearly every file.
  }
}

fn add_routes(edit router: http.Router<Text>) {
  // A route with more memory has the CPU time to free it, as `route_limits.whole_store` explains.
  claim before http.Router.with(_, options, _) { options.memory is none or options.cpu == 60s }

  accounts.add_routes(edit router)
  file_routes.add_routes(edit router)
  master_routes.add_routes(edit router)
  match_routes.add_routes(edit router)
  plan_routes.add_routes(edit router)
  retire_routes.add_routes(edit router)
  archive_routes.add_routes(edit router)
  router.health("/healthz", () => true)
}

fn sign_in(request: http.SignInRequest) -> auth.SignIn<Text> {
  members.identify_caller(request, database.members())
}

// One failure is reworded. A restore takes no body at all, but the server refuses one that's over
// the size limit before the route can, and so gives the wrong reason.
fn error_reply(request: http.Request, failure: error.Error) -> http.Response {
  if archive_routes.is_oversized_restore(request, failure) {
    return http.coded_errors(request, archive_routes.misplaced_option())
  }

  http.coded_errors(request, failure)
}

fn main() { serve(max_files: 200_000) }

fn serve(max_files: Int) {
  system.private_file_modes()  // so that this machine's other users can't read what it saves
  host = settings.host("HOST") else "127.0.0.1"
  port = settings.port("PORT") else 8080
  leaver = settings.text("SHUT_OUT") else ""
  http_config = http.Config {
    max_body: 65_536,
    logged_params: ["id"],
    staff_role: Role.manager.rank,
  }

  // Check the settings first, since opening the data may upgrade it, and that can't be undone.
  http_config.validate(host)
  with saved_state.Store = database.open(store_options(max_files)) {
    members.add_admin_from_env("ADMIN_NAME", "ADMIN_PASSWORD", database, Role.admin.rank)
    shut_out.apply(leaver)  // This comes second, so that one start can replace the only admin.
    cores.each(config.core_count(port), _ => {
      http.serve(
        host,
        port,
        http_config,
        sign_in,
        error_reply,
        add_routes,
        store: database.upkeep(),
      )
    })
  }
}
