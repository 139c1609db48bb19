// Which questions are accepted, and what traffic they match.
import server/scenarios
import /src/main { with_server }
import /src/minutes { Minute }
import /src/traffic { Row }
import ./helpers {
  Money, Name, add_server, add_server_with, add_steady_server, ask, change_seen_by, engineer,
  holder_of, issue_key, nine, no_traffic, operator, past_nine, present, queries_with, report, row,
  sees_no_traffic, summary_of, troubled, usual, week_ago,
}

with scenarios

type Presence = absent | all_zeros | busy

test "a period has to have ended, and can't overlap the earlier ones" {
  with_server(() => {
    client = engineer()
    from = present().plus(-120)
    for (minutes, query, status) in [
      (60, "&step=hour&periods=8", 200),
      (61, "&step=hour", 400),
      (120, "", 200),
      (121, "", 400),
      (0, "", 400),
      (60, "&periods=0", 400),
      (60, "&periods=9", 400),
    ] {
      expect client.get("/explanation?from={from}&until={from.plus(minutes)}{query}").status()
        == status
    }
  })
}

test "a period from before 1970 is refused, since its earlier ones might have no date" {
  with_server(() => {
    expect engineer()
        .get("/explanation?from=0000-01-01T00:00:00Z&until=0000-01-01T00:01:00Z")
        .status()
      == 400
  })
}

test "a question with a mistyped parameter is refused" {
  with_server(() => {
    add_steady_server()
    reply = operator().get(ask("&regoin=eu", periods: 1))
    expect reply.status() == 400 and reply.text_at("message") == "regoin: isn't a known parameter"
  })
}

test "only the first unknown parameter is named, before any that's missing" {
  with_server(() => {
    reply = operator().get("/explanation?x=1&y=2")
    expect reply.status() == 400 and reply.text_at("message") == "x: isn't a known parameter"
  })
}

test "a question with any unknown parameter is refused by its name" (name: Name) {
  if name is "from" | "until" | "step" | "periods" | "interval" | "by" { return }
  if name is "region" | "device" | "format" | "buyer" { return }

  with_server(() => {
    for query in queries_with(name, ask().trim_prefix("/explanation?")) {
      reply = operator().get("/explanation?{query}")
      expect reply.status() == 400 and reply.text_at("message").starts_with("{name}: ")
    }
  })
}

test "a known parameter still narrows the traffic if its name is escaped" {
  with_server(() => {
    _ = add_server_with("a", usual, troubled)
    expect change_seen_by(engineer(), "&%62uyer=bolt&") == -0.1
  })
}

test "the baseline is the mean of the matching minutes" {
  with_server(() => {
    server = add_server("a")
    spending: List<(Minute, Money)> = [
      (nine, 1),
      (past_nine(1), 5000),
      (past_nine(-60), 2),
      (past_nine(-24 * 60), 3),
      (week_ago, 11),
      (past_nine(0, weeks_back: 2), 31),
    ]
    for (minute, spend) in spending { _ = server.post("/reports", report(minute, [row(spend)])) }

    client = engineer()
    expect change_seen_by(client, "&step=hour") == -1
    expect change_seen_by(client, "&step=day") == -2
    expect change_seen_by(client, "&periods=1") == -10
    expect change_seen_by(client) == -20
  })
}

test "an investigation can be narrowed by any label" {
  with_server(() => {
    _ = add_server_with("a", usual, troubled)
    client = if each(true, false) { engineer() } else { operator() }
    expect change_seen_by(client, "&region=eu&device=tv&format=video") == -0.3
    expect change_seen_by(client, "&buyer=bolt") == -0.1
    expect sees_no_traffic(client, "&device=phone")
    expect sees_no_traffic(client, "&format=banner")
  })
}

test "a mistyped label matches no traffic, and nor does another buyer's" {
  with_server(() => {
    add_steady_server()
    expect operator()
      .get(ask("&region=eu", periods: 1))
      .text_at("summary.0")
      .contains("didn't change")

    answer = operator().get(ask("&region=EU", periods: 1))
    expect answer.status() == 200 and summary_of(answer) == [no_traffic]
    expect answer.json_at("explanation") == "null"
    expect answer.int_at("coverage.minutes_compared") == 1

    acme = holder_of(issue_key("buyer", "acme"))
    for region in ["us", "mars"] {
      expect acme.get(ask("&region={region}", periods: 1)).body == answer.body
    }
  })
}

test "a question is explained just when a compared row matches it, on either side" {
  with_server(() => {
    (earlier, now) = (each(Presence.all), each(Presence.all))
    rare = row(0.2, "rare", "rare", "rare", "rare")
    rows = [earlier, now].map(presence => match presence {
      :absent => usual
      :all_zeros => usual + [Row { ..rare, requests: 0, bids: 0, wins: 0, spend_micros: 0 }]
      :busy => usual + [rare]
    })

    _ = add_server_with("a", rows[0], rows[1])
    _ = add_server_with("silent", [rare], none)  // Its row matches, but isn't compared.
    whole = operator().get(ask())
    for label in ["region", "device", "format", "buyer"] {
      answer = operator().get(ask("&{label}=rare"))
      for field in ["missing_data", "coverage"] {
        expect answer.json_at(field) == whole.json_at(field)
      }

      if earlier is :absent and now is :absent {
        expect answer.json_at("explanation") == "null"
        expect summary_of(answer) == [
          "Missing data from silent. It's left out, and isn't counted as a fall.",
          "Earlier minutes with missing data from a, silent are left out of the baseline.",
          no_traffic,
        ]
      } else {
        expect answer.json_at("explanation") != "null" and not answer.contains(no_traffic)
      }
    }
  })
}
