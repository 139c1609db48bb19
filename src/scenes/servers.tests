// Putting auction servers in service, and retiring them.
import server/scenarios { anonymous }
import /src/main { with_server }
import ./helpers { add_server, nine, operator, past_nine, report }

with scenarios

test "only an operator puts a server in service" {
  with_server(() => {
    service = `{"from":"2026-12-14T09:00:00Z"}`
    expect anonymous().put("/servers/a", service).status() == 401
    expect operator().put("/servers/a", service).body
      == `{"name":"a","from":"2026-12-14T09:00:00Z","until":null}`
  })
}

test "a server's service is whole minutes, in order" {
  with_server(() => {
    for service in [
      `{}`,
      `{"from":"2026-12-14T09:00:30Z"}`,
      `{"from":"2026-12-14T09:00:00Z","until":"2026-12-14T08:59:00Z"}`,
    ] {
      expect operator().put("/servers/a", service).status() == 400
    }
  })
}

test "a server's reports stay inside its time in service" {
  with_server(() => {
    server = add_server("a")
    _ = server.post("/reports", report(nine, []))
    for service in [
      `{"from":"2026-12-14T09:01:00Z"}`,
      `{"from":"2026-12-14T08:00:00Z","until":"2026-12-14T09:00:00Z"}`,
    ] {
      expect operator().put("/servers/a", service).text_at("error") == "has_reports"
    }

    one_minute = `{"from":"2026-12-14T09:00:00Z","until":"2026-12-14T09:01:00Z"}`
    expect operator().put("/servers/a", one_minute).status() == 200
    for minute in [past_nine(-1), past_nine(1)] {
      expect server.post("/reports", report(minute, [])).text_at("error") == "not_in_service"
    }
  })
}

test "a server's name is up to 64 letters, digits, dots, hyphens or underscores" {
  with_server(() => {
    names: List<(Text, Int)> = [
      ("A.b_c-1", 200),
      ("a".repeat(64), 200),
      ("a".repeat(65), 404),
      ("a%20b", 404),
    ]
    for (name, status) in names {
      expect operator().put("/servers/{name}", `{"from":"2026-12-14T09:00:00Z"}`).status() == status
    }
  })
}

test "the list of servers ignores a query" {
  with_server(() => {
    _ = add_server("a")
    listed = operator().get("/servers?x=1")
    expect listed.status() == 200 and listed.body == operator().get("/servers").body
  })
}
