// An HTTP store for huge files that are mostly holes. NOTES.md lists the rules that must always
// hold, and README.md says what checks each of them.
import cores
import settings
import system
import server/auth
import server/config
import server/http
import server/members
import server/saved_state
import server/saved_state_disk
import ./accounts
import ./download
import ./files
import ./join_code
import ./parameters
import ./privacy
import ./quota
import ./reading
import ./request_limits
import ./sharing
import ./snapshots
import ./state { database }
import ./sweeper
import ./writing

// An account is only made by a join whose own code has passed the check. package.stet rules out
// the other ways that server/members has to make one.
claim before members.sign_up_and_log_in(request, _, _, _) inside accounts.join {
  any accounts.code_in(source) returned sent {
    identical(source, request) and join_code.JoinCode.check(_, sent) returned _
  }
}

fn add_routes(edit router: http.Router<Text>) {
  accounts.add_routes(edit router)
  download.add_routes(edit router)
  files.add_routes(edit router)
  reading.add_routes(edit router)
  sharing.add_routes(edit router)
  snapshots.add_routes(edit router)
  writing.add_routes(edit router)
  sweeper.start(edit router)
  router.health("/healthz", () => true)
}

fn sign_in(request: http.SignInRequest) -> auth.SignIn<Text> {
  members.identify_caller(request, database.members())
}

fn main() {
  system.private_file_modes()  // so that this machine's other users can't read what it saves
  host = settings.host("HOST") else "127.0.0.1"
  port = settings.port("PORT") else 8080
  allowed = quota.from_settings()
  code = join_code.from_settings()
  http_config = http.Config { ..request_limits.usual, logged_params: ["id"] }

  // Check the settings first, since opening the data may upgrade it, and that can't be undone.
  http_config.validate(host)
  with saved_state.Store = saved_state_disk.open(database, request_limits.store),
      settings.Given = settings.give(allowed),
      settings.Given = settings.give(code) {
    cores.each(config.core_count(port), _ => {
      http.serve(
        host,
        port,
        http_config,
        sign_in,
        http.coded_errors,
        add_routes,
        store: database.upkeep(),
        order: parameters.KnownOnly {},
      )
    })
  }
}
