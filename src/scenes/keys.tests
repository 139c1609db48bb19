// Issuing and revoking keys, and what each kind may do.
import server/scenarios { anonymous, kill, start }
import /src/main { with_server }
import ./helpers { add_server, ask, holder_of, issue_key, nine, operator, report, usual }

with scenarios

test "a key signs in until it's revoked, and never as an operator" {
  with_server(() => {
    key = issue_key(each("engineer", "buyer"), "olga")
    kill()
    start([])
    expect holder_of(key).get("/keys").status() == 403

    listed = operator().get("/keys")
    expect listed.text_at("keys.0.id") == key.text_at("id")
    expect not listed.contains(key.text_at("token"))

    expect operator().delete("/keys/{key.text_at("id")}").status() == 204
    expect operator().delete("/keys/{key.text_at("id")}").status() == 404
    expect holder_of(key).get("/keys").status() == 401
  })
}

test "a server's key needs a server" {
  with_server(() => {
    expect issue_key("server", "a").text_at("error") == "unknown_server"
    _ = operator().put("/servers/a", `{"from":"2026-12-14T09:00:00Z"}`)
    expect operator().get("/servers").text_at("servers.0.name") == "a"
    expect issue_key("server", "a").status() == 201
  })
}

test "only a server reports, whatever another key is named" {
  with_server(() => {
    _ = add_server("a")
    for client in [
      operator(),
      holder_of(issue_key("buyer", "a")),
      holder_of(issue_key("engineer", "a")),
    ] {
      expect client.post("/reports", report(nine, [])).status() == 403
    }
  })
}

test "a revoked key can't investigate or report" {
  with_server(() => {
    _ = add_server("a")
    (buyer, server) = (issue_key("buyer", "acme"), issue_key("server", "a"))
    expect holder_of(buyer).get(ask()).status() == 200
    expect holder_of(server).put("/reports", report(nine, usual)).status() == 201

    for key in [buyer, server] { _ = operator().delete("/keys/{key.text_at("id")}") }
    expect holder_of(buyer).get(ask()).status() == 401
    expect holder_of(server).put("/reports", report(nine, usual)).status() == 401
  })
}

test "the health check needs no key" {
  with_server(() => { expect anonymous().get("/healthz").status() == 200 })
}
