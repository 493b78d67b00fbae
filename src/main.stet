// A service that staggers the renewal and expiry of an airport's kiosk credentials. NOTES.md lists
// the rules that must always hold.

import cores
import settings
import system
import server/auth
import server/config
import server/http
import server/saved_state
import ./kiosk_routes
import ./renewal_routes
import ./report_routes
import ./roles { agent_role, operator_role, reader_role }
import ./schedule
import ./setup_routes
import ./state { database }
import ./withdrawal_routes

fn add_routes(edit router: http.Router<Text>) {
  setup_routes.add_routes(edit router)
  kiosk_routes.add_routes(edit router)
  renewal_routes.add_routes(edit router)
  withdrawal_routes.add_routes(edit router)
  report_routes.add_routes(edit router)
  schedule.add_jobs(edit router)
  router.health("/healthz", () => true)
}

fn sign_in(
  operators: config.Tokens,
  agents: config.Tokens,
  readers: config.Tokens,
  request: http.SignInRequest,
) -> auth.SignIn<Text> {
  // Readers come first, so that a token that was given out for reading can never do more.
  if auth.verify_token(request.bearer(), readers) is some(reader) {
    return auth.by_proof(reader, reader_role)
  }

  if auth.verify_token(request.bearer(), operators) is some(operator) {
    return auth.by_proof(operator, operator_role)
  }

  auth.by_proof(auth.verify_token(request.bearer(), agents), agent_role)
}

fn main() {
  system.private_file_modes()  // so that this machine's other users can't read what it saves
  host = settings.host("HOST") else "127.0.0.1"
  port = settings.port("PORT") else 8080
  operators = config.tokens_from_env("OPERATOR_TOKENS")
  agents = config.tokens_from_env("AGENT_TOKENS")
  readers = if settings.has("READER_TOKENS") {
    config.tokens_from_env("READER_TOKENS")
  } else {
    config.empty_tokens()
  }

  http_config = http.Config {
    max_body: 65_536,
    cpu: 2s,  // Replanning the largest airport can take longer than the default.
    staff_role: operator_role,
    logged_params: ["id"],
  }

  // Check the settings first, since opening the data may upgrade it, and that can't be undone.
  http_config.validate(host)
  with saved_state.Store = database.open() {
    schedule.replan_at_startup()
    cores.each(config.core_count(port), _ => {
      http.serve(
        host,
        port,
        http_config,
        request => sign_in(operators, agents, readers, request),
        http.coded_errors,
        add_routes,
        store: database.upkeep(),
      )
    })
  }
}
