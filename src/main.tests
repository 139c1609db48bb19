// These tests run the real server on a simulated network, disk and clock, which starts just after
// 2027-03-01T09:00:00Z.
import server/scenarios { Reply, TestClient, anonymous, as_user, kill, start }

with scenarios

const operator_token = "a-long-token-for-the-tests"

fn with_server(scene: fn()) {
  scenarios.run(main, settings: ["OPERATOR_TOKENS=olga:{operator_token}"], scene)
}

fn operator() -> TestClient {
  as_user("olga").with_header("authorization", "Bearer {operator_token}")
}

test "only an operator puts a server in service" {
  with_server(() => {
    service = `{"from":"2027-03-01T08:00:00Z"}`
    expect anonymous().put("/servers/a", service).status() == 401
    expect operator().put("/servers/a", service).body
      == `{"name":"a","from":"2027-03-01T08:00:00Z","until":null}`
  })
}

test "a server's service is whole minutes, in order" {
  with_server(() => {
    for service in [
      `{}`,
      `{"from":"2027-03-01T08:00:30Z"}`,
      `{"from":"2027-03-01T08:00:00Z","until":"2027-03-01T07:59:00Z"}`,
    ] {
      expect operator().put("/servers/a", service).status() == 400
    }
  })
}
