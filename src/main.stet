// An exchange that routes acoustic tag detections to the projects that tagged the animals.
// NOTES.md lists the rules that must always hold, and README.md says what is proved.

import codec
import cores
import error
import settings
import system
import server/auth
import server/config
import server/http
import server/saved_state
import ./deployments
import ./held
import ./logs
import ./overlaps
import ./projects
import ./receivers
import ./state { admin_rank, database, user_rank }
import ./summaries
import ./tracks
import ./users
import ./visits

// A read judges embargoes by a time that came from the clock. That it's fresh is only tested.
claim before state.State.viewer(_, _, now) {
  any Clock.now returned read { read == now }
}

fn add_routes(edit router: http.Router<Text>) {
  // With `slow`, a route's CPU limit is a total that only `database.read` may pass. A read that
  // ended just short of it would be stopped as it replied, whatever the limit.
  claim before http.Router.with(_, options, _) { options.slow is none }

  users.add_routes(edit router)
  projects.add_routes(edit router)
  receivers.add_routes(edit router)
  logs.add_routes(edit router)
  deployments.add_routes(edit router)
  overlaps.add_routes(edit router)
  tracks.add_routes(edit router)
  visits.add_routes(edit router)
  held.add_routes(edit router)
  summaries.add_routes(edit router)
  router.health("/healthz", () => true)
}

fn sign_in(admins: config.Tokens, request: http.SignInRequest) -> auth.SignIn<Text> {
  if auth.verify_token(request.bearer(), admins) is some(proof) {
    return auth.by_proof(proof, admin_rank)
  }

  var is_first = false
  outcome = auth.by_hash(request.bearer(), hash => {
    token = database.state().live_token(codec.hex(hash)) else return :unknown
    is_first = token.is_first
    :found(token.user, user_rank)
  })

  if is_first { auth.restrict_to_routes_of_kind("first", outcome) } else { outcome }
}

// The library refuses a first token with 401, which would tell its user that it had been exchanged.
fn error_response(request: http.Request, failure: error.Error) -> http.Response {
  if failure.cause is :sign_in_refused(reason) and reason == "kind" {
    refusal = error.forbidden("Exchange that token by POST /me/tokens.", code: "first_token")
    return http.coded_errors(request, refusal)
  }

  http.coded_errors(request, failure)
}

fn main() {
  system.private_file_modes()  // so that this machine's other users can't read what it saves
  host = settings.host("HOST") else "127.0.0.1"
  port = settings.port("PORT") else 8080
  admins = config.tokens_from_env("ADMIN_TOKENS")
  http_config = http.Config {
    max_body: 65_536,
    staff_role: admin_rank,
    logged_params: ["id", "user", "serial", "start"],
  }

  // Check the settings first, since opening the data may upgrade it, and that can't be undone.
  http_config.validate(host)
  with saved_state.Store = database.open() {
    cores.each(config.core_count(port), _ => {
      http.serve(
        host,
        port,
        http_config,
        request => sign_in(admins, request),
        error_response,
        add_routes,
        store: database.upkeep(),
      )
    })
  }
}
