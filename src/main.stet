// Bid Drop Explainer: finds the few segments of an ad exchange's traffic that explain a change in
// its revenue. NOTES.md lists the rules that must always hold.

import codec
import cores
import settings
import system
import server/auth
import server/config
import server/http
import server/private_rows
import server/saved_state
import server/saved_state_disk
import ./access
import ./api_keys
import ./cleanup
import ./investigations
import ./reports
import ./servers
import ./state { database, key_holder_role, operator_role }

// Stored traffic can only be read through a Viewer, whichever route tries.
claim never uses private_rows.read_as except [access.open]

fn add_routes(edit router: http.Router<Text>) {
  servers.add_routes(edit router)
  api_keys.add_routes(edit router)
  reports.add_routes(edit router)
  investigations.add_routes(edit router)
  cleanup.add_routes(edit router)
  router.health("/healthz", () => true)
}

fn sign_in(operators: config.Tokens, request: http.SignInRequest) -> auth.SignIn<Text> {
  if auth.verify_token(request.bearer(), operators) is some(proof) {
    return auth.by_proof(proof, operator_role)
  }

  auth.by_hash(request.bearer(), hash => {
    (id, _) = database.state().keys.find(it => it.hash, codec.hex(hash)) else return :unknown
    :found(id, key_holder_role)
  })
}

fn main() {
  system.private_file_modes()  // so that this machine's other users can't read what it saves
  host = settings.host("HOST") else "127.0.0.1"
  port = settings.port("PORT") else 8080
  operators = config.tokens_from_env("OPERATOR_TOKENS")
  http_config = http.Config {
    max_body: 65_536,
    calls_per_tenant: 16,  // so that one buyer's investigations can't fill the server
    staff_role: operator_role,
    logged_params: ["name", "id"],
  }

  // Check the settings first, since opening the data may upgrade it, and that can't be undone.
  http_config.validate(host)
  with saved_state.Store = saved_state_disk.open(database) {
    cores.each(config.core_count(port), _ => {
      http.serve(
        host,
        port,
        http_config,
        request => sign_in(operators, request),
        http.coded_errors,
        add_routes,
        store: database.upkeep(),
      )
    })
  }
}
