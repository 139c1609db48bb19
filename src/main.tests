// These tests run the real server on a simulated network, disk and clock, which starts just after
// 2027-03-01T09:00:00Z.
import json
import tasks
import server/scenarios { Reply, TestClient, anonymous, as_user, kill, start }
import ./traffic { Row }

with scenarios

const operator_token = "a-long-token-for-the-tests"

fn with_server(scene: fn()) {
  scenarios.run(main, settings: ["OPERATOR_TOKENS=olga:{operator_token}"], scene)
}

fn operator() -> TestClient {
  as_user("olga").with_header("authorization", "Bearer {operator_token}")
}

fn issue_key(role: Str, name: Str) -> Reply {
  operator().post("/keys", json.object().put("role", role).put("name", name).finish())
}

fn holder_of(key: Reply) -> TestClient { as_user(key.text_at("name")).with_login(key) }

test "only an operator puts a server in service" {
  with_server(() => {
    service = `{"from":"2027-03-01T08:00:00Z"}`
    expect anonymous().put("/servers/a", service).status() == 401
    expect operator().put("/servers/a", service).body
      == `{"name":"a","from":"2027-03-01T08:00:00Z","until":null}`
  })
}

test "a server's service is whole minutes, in order" {
  with_server(() => {
    for service in [
      `{}`,
      `{"from":"2027-03-01T08:00:30Z"}`,
      `{"from":"2027-03-01T08:00:00Z","until":"2027-03-01T07:59:00Z"}`,
    ] {
      expect operator().put("/servers/a", service).status() == 400
    }
  })
}

test "a key signs in until it's revoked, and never as an operator" {
  with_server(() => {
    key = issue_key(each("engineer", "buyer"), "olga")
    kill()
    start([])
    expect holder_of(key).get("/keys").status() == 403

    listed = operator().get("/keys")
    expect listed.text_at("keys.0.id") == key.text_at("id")
    expect not listed.contains(key.text_at("token"))

    expect operator().delete("/keys/{key.text_at("id")}").status() == 204
    expect operator().delete("/keys/{key.text_at("id")}").status() == 404
    expect holder_of(key).get("/keys").status() == 401
  })
}

test "a server's key needs a server" {
  with_server(() => {
    expect issue_key("server", "a").text_at("error") == "unknown_server"
    _ = operator().put("/servers/a", `{"from":"2027-03-01T08:00:00Z"}`)
    expect operator().get("/servers").text_at("servers.0.name") == "a"
    expect issue_key("server", "a").status() == 201
  })
}

// Puts a server in service for the last eight weeks, and returns its client.
fn add_server(name: Str) -> TestClient {
  expect operator().put("/servers/{name}", `{"from":"2027-01-04T00:00:00Z"}`).status() == 200
  holder_of(issue_key("server", name))
}

const eight = "2027-03-01T08:00:00Z"

fn row(region: Str, buyer: Str, requests: Int = 1000, wins: Int = 100, price: Int = 2000) -> Row {
  Row {
    region,
    device: "phone",
    format: "video",
    buyer,
    requests,
    bids: wins * 2,
    wins,
    spend_micros: wins * price,
  }
}

fn report(minute: Str, rows: List<Row>) -> Text {
  json.object().put("minute", minute).put("rows", rows).finish()
}

test "a report can be repeated in any order, but only PUT changes it" {
  with_server(() => {
    server = add_server("a")
    (eu, us) = (row("eu", "acme"), row("us", "bolt"))
    expect server.post("/reports", report(eight, [eu, us])).status() == 201
    expect server.post("/reports", report(eight, [us, eu])).status() == 200
    expect server.post("/reports", report(eight, [eu])).text_at("error") == "already_reported"
    expect server.put("/reports", report(eight, [eu])).status() == 200
    expect server.post("/reports", report(eight, [eu])).status() == 200
  })
}

test "only a server reports, whatever another key is named" {
  with_server(() => {
    _ = add_server("a")
    for client in [
      operator(),
      holder_of(issue_key("buyer", "a")),
      holder_of(issue_key("engineer", "a")),
    ] {
      expect client.post("/reports", report(eight, [])).status() == 403
    }
  })
}

test "impossible totals are refused" {
  with_server(() => {
    server = add_server("a")
    good = report(eight, [row("eu", "acme"), row("us", "acme")])
    for (right, wrong) in [
      (`"requests":1000`, `"requests":0`),
      (`"requests":1000`, `"requests":-1`),
      (`"requests":1000`, `"requests":1000000001`),
      (`"wins":100`, `"wins":201`),
      (`"wins":100`, `"wins":0`),
      (`"eu"`, `""`),
      (`"eu"`, `"e\nu"`),
      (`"eu"`, `"us"`),
      ("08:00", "09:00"),
    ] {
      expect server.post("/reports", good.replace(right, wrong)).status() == 400
    }

    expect server.post("/reports", good).status() == 201
  })
}

test "a server's reports stay inside its time in service" {
  with_server(() => {
    server = add_server("a")
    _ = server.post("/reports", report(eight, []))
    for service in [
      `{"from":"2027-03-01T08:01:00Z"}`,
      `{"from":"2027-03-01T07:00:00Z","until":"2027-03-01T08:00:00Z"}`,
    ] {
      expect operator().put("/servers/a", service).text_at("error") == "has_reports"
    }

    one_minute = `{"from":"2027-03-01T08:00:00Z","until":"2027-03-01T08:01:00Z"}`
    expect operator().put("/servers/a", one_minute).status() == 200
    for minute in ["2027-03-01T07:59:00Z", "2027-03-01T08:01:00Z"] {
      expect server.post("/reports", report(minute, [])).text_at("error") == "not_in_service"
    }
  })
}

test "of two different reports that race for a minute, one is saved" {
  with_server(() => {
    server = add_server("a")
    statuses = simulate(only: [], () => tasks.map_index(2, i => {
      server.post("/reports", report(eight, [row("eu", "buyer-{i}")])).status()
    }))

    expect statuses.sorted() == [201, 409]
  })
}

test "whatever fails, a report is kept whole if it was acknowledged, and otherwise can be sent again" {
  set_time_limit(5m)
  with_server(() => {
    senders = [add_server("a"), add_server("b")]
    body = report(eight, [row("eu", "acme"), row("us", "bolt")])
    replies = simulate(() => tasks.map_index(2, i => senders[i].post("/reports", body)))
    for i, reply in replies {
      repeat = senders[i].post("/reports", body).status()
      if reply.end is :status(201) { expect repeat == 200 } else { expect repeat is 200 | 201 }
    }
  })
}
