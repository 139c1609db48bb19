// Removing old reports.
import server/scenarios { Reply }
import /src/main { with_server }
import ./helpers {
  Name, add_server_with, add_steady_server, ask, engineer, nine, operator, present, queries_with,
  report, troubled, usual, week_ago,
}

with scenarios

// Returns the refusal, once it's sure that nothing was removed.
fn refused_cleanup(query: Str) -> Reply {
  answer = operator().get(ask()).body
  reply = operator().delete("/reports?{query}")
  expect reply.status() == 400
  expect operator().get(ask()).body == answer
  reply
}

test "an operator removes old reports, which are then missing data" {
  with_server(() => {
    server = add_server_with("a", usual, troubled)
    expect server.delete("/reports?before={nine}").status() == 403
    expect operator().delete("/reports?before=").status() == 400
    expect operator().delete("/reports?before={nine}").body == `{"reports":1}`

    answer = engineer().get(ask(periods: 1))
    expect answer.json_at("explanation") == "null"
    expect answer.int_at("missing_data.size") == 1
    expect answer.text_at("missing_data.0.first") == "{week_ago}"
    expect server.post("/reports", report(nine, troubled)).status() == 200
  })
}

test "a cleanup with a mistyped year removes nothing" {
  with_server(() => {
    add_steady_server()
    _ = refused_cleanup("before=2062-12-01T00:00:00Z")
  })
}

test "a cleanup that's meant for one server doesn't remove every server's reports" {
  with_server(() => {
    add_steady_server()
    expect refused_cleanup("before={nine}&server=b").text_at("message").starts_with("server: ")
  })
}

test "a cleanup's cutoff may be the present minute, and no later" (distance: u16) {
  with_server(() => {
    add_steady_server()
    cutoff = present()
    for minutes in [1, 1 + Int(distance)] { _ = refused_cleanup("before={cutoff.plus(minutes)}") }
    expect operator().delete("/reports?before={cutoff}").int_at("reports") == 2
  })
}

test "a cleanup with any other parameter is refused by its name" (name: Name) {
  if name == "before" { return }
  with_server(() => {
    add_steady_server()
    for query in queries_with(name, "before={nine}") {
      expect refused_cleanup(query).text_at("message").starts_with("{name}: ")
    }
  })
}
