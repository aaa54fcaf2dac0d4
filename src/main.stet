// A store for research files and the runs that made them, which finds where a reproduction departs
// from its original. NOTES.md lists the rules that must always hold, and README.md what checks
// them.
import cores
import io
import settings
import system
import server/auth
import server/config
import server/http
import server/members
import server/saved_state
import ./accounts
import ./comparisons
import ./files
import ./kits
import ./runs
import ./shelf { Shelf }
import ./state { database }

// Contents are erased only after the store has said that no upload holds them.
claim before io.remove(path, _) {
  any shelf.is_loose(id) returned true { shelf.path_of(id) returned path }
}

fn add_routes(edit router: http.Router<Text>) {
  accounts.add_routes(edit router)
  files.add_routes(edit router)
  runs.add_routes(edit router)
  comparisons.add_routes(edit router)
  kits.add_routes(edit router)
  router.health("/healthz", () => true)
}

fn sign_in(request: http.SignInRequest) -> auth.SignIn<Text> {
  members.identify_caller(request, database.members())
}

fn main() {
  system.private_file_modes()  // so that this machine's other users can't read what it saves
  host = settings.host("HOST") else "127.0.0.1"
  port = settings.port("PORT") else 8080
  http_config = http.Config { max_body: 65_536, calls_per_tenant: 32, logged_params: ["id"] }

  // Check the settings first, since opening the data may upgrade it, and that can't be undone.
  http_config.validate(host)
  data_folder = settings.path("DATA") else "data"
  with saved_state.Store = database.open(),
      settings.Given = settings.give(Shelf { folder: "{data_folder}/files" }) {
    shelf.prepare()
    cores.each(config.core_count(port), _ => {
      http.serve(
        host,
        port,
        http_config,
        sign_in,
        http.coded_errors,
        add_routes,
        store: database.upkeep(),
      )
    })
  }
}
