// The routes by which an operator issues and revokes keys.
import codec
import error
import json { Json }
import server/auth
import server/http { Request, Response, Staff }
import server/verbs { Verbs }
import ./state { ApiKey, database, Role }
import ./traffic { Label }

pub fn add_routes(edit router: http.Router<Text>) {
  router.read("GET /keys", list)
  router.write("POST /keys", issue)
  router.write("DELETE /keys/:id", revoke)
}

data NewKey is Json { role: Role, name: Label }
data KeyReply is Json { id: Text, role: Role, name: Text }
data KeysReply is Json { keys: List<KeyReply> }

fn list(_: Staff<Text>, request: Request) -> KeysReply {
  database.read(request, state => {
    keys = state.keys.all().to_list()
    KeysReply { keys: keys.map(((id, key)) => KeyReply { id, role: key.role, name: key.name }) }
  })
}

fn issue(caller: Staff<Text>, request: Request, new: NewKey) -> Response {
  NewKey { role, name } = new
  token = auth.new_token()

  database.write(request, caller, (state, tx) => {
    if role is :server and not state.servers.has(name) {
      fail error.conflict("Put that server in service first.", code: "unknown_server")
    }

    id = tx.new_id()
    state.keys.insert(id, ApiKey { role, name, hash: codec.hex(token.hash) })
    http.json_of(201, KeyReply { id, role, name }).with_token("token", token)
  })
}

fn revoke(caller: Staff<Text>, request: Request, id: Str) -> Response {
  database.write(request, caller, (state, _) => {
    if not state.keys.has(id) { fail error.not_found() }
    state.keys.remove(id)
    http.empty(204)
  })
}
