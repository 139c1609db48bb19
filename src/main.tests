// These tests run the real server on a simulated network, disk and clock, which starts just after
// 2027-03-01T09:00:00Z.
import json
import server/scenarios { Reply, TestClient, anonymous, as_user, kill, start }

with scenarios

const operator_token = "a-long-token-for-the-tests"

fn with_server(scene: fn()) {
  scenarios.run(main, settings: ["OPERATOR_TOKENS=olga:{operator_token}"], scene)
}

fn operator() -> TestClient {
  as_user("olga").with_header("authorization", "Bearer {operator_token}")
}

fn issue_key(role: Str, name: Str) -> Reply {
  operator().post("/keys", json.object().put("role", role).put("name", name).finish())
}

fn holder_of(key: Reply) -> TestClient { as_user(key.text_at("name")).with_login(key) }

test "only an operator puts a server in service" {
  with_server(() => {
    service = `{"from":"2027-03-01T08:00:00Z"}`
    expect anonymous().put("/servers/a", service).status() == 401
    expect operator().put("/servers/a", service).body
      == `{"name":"a","from":"2027-03-01T08:00:00Z","until":null}`
  })
}

test "a server's service is whole minutes, in order" {
  with_server(() => {
    for service in [
      `{}`,
      `{"from":"2027-03-01T08:00:30Z"}`,
      `{"from":"2027-03-01T08:00:00Z","until":"2027-03-01T07:59:00Z"}`,
    ] {
      expect operator().put("/servers/a", service).status() == 400
    }
  })
}

test "a key signs in until it's revoked, and never as an operator" {
  with_server(() => {
    key = issue_key(each("engineer", "buyer"), "olga")
    kill()
    start([])
    expect holder_of(key).get("/keys").status() == 403

    listed = operator().get("/keys")
    expect listed.text_at("keys.0.id") == key.text_at("id")
    expect not listed.contains(key.text_at("token"))

    expect operator().delete("/keys/{key.text_at("id")}").status() == 204
    expect operator().delete("/keys/{key.text_at("id")}").status() == 404
    expect holder_of(key).get("/keys").status() == 401
  })
}

test "a server's key needs a server" {
  with_server(() => {
    expect issue_key("server", "a").text_at("error") == "unknown_server"
    _ = operator().put("/servers/a", `{"from":"2027-03-01T08:00:00Z"}`)
    expect operator().get("/servers").text_at("servers.0.name") == "a"
    expect issue_key("server", "a").status() == 201
  })
}
