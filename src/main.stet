// A file store that moves idle files to cheaper storage classes, and compares its bill with the
// cheapest one possible. NOTES.md lists the rules that must always hold.
import cores
import settings
import system
import server/auth
import server/config
import server/http
import server/saved_state
import ./downloads
import ./files
import ./long_reads
import ./pricing
import ./queries
import ./reports
import ./ruling
import ./skipping
import ./state { database }

fn add_routes(edit router: http.Router<Text>) {
  // Only the owner can sign in, and every route but the health check needs that.
  claim before http.Router.adds(_, route, _) {
    route.entry is :credential or route.text == "GET /healthz"
  }

  files.add_routes(edit router)
  downloads.add_routes(edit router)
  pricing.add_routes(edit router)
  reports.add_routes(edit router)
  ruling.add_routes(edit router)
  skipping.add_routes(edit router)
  router.health("/healthz", () => true)
}

fn main() {
  system.private_file_modes()  // so that this machine's other users can't read what it saves
  host = settings.host("HOST") else "127.0.0.1"
  port = settings.port("PORT") else 8080
  tokens = config.token_from_env("OWNER_TOKEN", "owner")
  may_skip = skipping.Permission { is_given: settings.bool("ALLOW_SKIP") else false }
  http_config = http.Config { max_body: 65_536, logged_params: ["id"] }

  // Check the settings first, since opening the data may upgrade it, and that can't be undone.
  http_config.validate(host)
  with saved_state.Store = database.open(options: state.options),
      settings.Given = settings.give(may_skip),
      long_reads.Turns = long_reads.new_turns() {
    cores.each(config.core_count(port), _ => {
      http.serve(
        host,
        port,
        http_config,
        request => auth.by_token(request.bearer(), tokens),
        http.coded_errors,
        add_routes,
        store: database.upkeep(),
        order: queries.KnownNamesOnly {},
      )
    })
  }
}
