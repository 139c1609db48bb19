// The routes by which an operator says which auction servers owe reports.
import error
import json { Json }
import server/http { Request, Response, Staff }
import server/verbs { Verbs }
import ./minutes { Minute }
import ./state { database, Server, ServerName, State }

pub fn add_routes(edit router: http.Router<Text>) {
  router.read("GET /servers", list)
  router.write("PUT /servers/:name", set_service)
}

data Service is Json { from: Minute, until: Minute? }

data ServerReply { name: Text, from: Minute, until: Minute? }
ServerReply is Json { writes_null = true }

data ServersReply is Json { servers: List<ServerReply> }

fn list(_: Staff<Text>, request: Request) -> ServersReply {
  database.read(request, state => {
    servers = state.servers.all()
      .to_list()
      .map(((name, server)) => { ServerReply { name, from: server.from, until: server.until } })

    ServersReply { servers }
  })
}

fn set_service(
  caller: Staff<Text>,
  request: Request,
  name: ServerName,
  service: Service,
) -> Response {
  Service { from, until } = service
  if until is some(end) { error.check(from <= end, "until can't be before from") }

  database.write(request, caller, (state, _) => {
    server = Server { from, until }
    if not covers_its_reports(state, name, server) {
      fail error.conflict("This server has reports outside that time.", code: "has_reports")
    }

    state.servers.put(name, server)
    http.json_of(200, ServerReply { name, from, until })
  })
}

// Without this, registering a server again as it restarts would hide the minutes that it missed.
fn covers_its_reports(state: State, name: Str, server: Server) -> Bool {
  first = state.receipts.all_by(it => it.server).under(name).limit(1).keys()
  last = state.receipts.all_by(it => it.server).under(name).reversed().limit(1).keys()
  (first + last).all(((minute, _)) => server.owes(minute))
}
