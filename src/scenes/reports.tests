// Sending reports, and which ones are refused.
import json
import tasks
import server/scenarios
import /src/main { with_server }
import /src/traffic { Row }
import ./helpers { add_server, ask, engineer, nine, past_nine, present, report, row, usual }

with scenarios

test "a report can be repeated in any order, but only PUT changes it" {
  with_server(() => {
    server = add_server("a")
    (eu, us) = (row(1, "eu", "acme"), row(1, "us", "bolt"))
    expect server.post("/reports", report(nine, [eu, us])).status() == 201
    expect server.post("/reports", report(nine, [us, eu])).status() == 200
    expect server.post("/reports", report(nine, [eu])).text_at("error") == "already_reported"
    expect server.put("/reports", report(nine, [eu])).status() == 200
    expect server.post("/reports", report(nine, [eu])).status() == 200
  })
}

test "impossible totals are refused" {
  with_server(() => {
    server = add_server("a")
    good = report(nine, usual.filter(it => it.buyer == "acme"))
    mistakes: List<(Text, Text)> = [
      (`"requests":1000`, `"requests":0`),
      (`"requests":1000`, `"requests":-1`),
      (`"requests":1000`, `"requests":1000000001`),
      (`"wins":100`, `"wins":201`),
      (`"wins":100`, `"wins":0`),
      (`"eu"`, `""`),
      (`"eu"`, `"e\nu"`),
      (`"eu"`, `"us"`),
      ("{nine}", "{present()}"),
    ]
    for (right, wrong) in mistakes {
      expect server.post("/reports", good.replace(right, wrong)).status() == 400
    }

    expect server.post("/reports", good).status() == 201
  })
}

test "a region with a control character above U+007E is refused, and its minute stays missing" {
  with_server(() => {
    server = add_server("a")
    for region in ["e\u{7f}", "e\u{80}", "e\u{9f}"] {
      expect server.post("/reports", report(nine, [row(1, region, "acme")])).status() == 400
    }

    for at, region in ["e~", "e\u{a0}", "eé"] {
      minute = past_nine(at - 60)
      expect server.post("/reports", report(minute, [row(1, region, "acme")])).status() == 201
    }

    expect engineer().get(ask()).text_at("missing_data.0.first") == "{nine}"
  })
}

test "in any label of a report or a correction, just the control characters are refused, all alike" {
  with_server(() => {
    server = add_server("a")
    (method, label) = (each("POST", "PUT"), each("us", "tv", "banner", "bolt"))
    rows: List<Row> = [row(1, device: "phone"), row(1, "us", "bolt", format: "banner")]
    newline = server.call(method, "/reports", report(nine, rows).replace(label, `e\nu`))

    // Many of those after U+009F have a byte from 0x80 to 0x9F in their UTF-8.
    for code in 0..0x120 {
      character = Char.of(u32(code)) else panic("it's below the surrogates")
      body = report(past_nine(code), rows).replace(json.quote(label), json.quote("e{character}u"))
      reply = server.call(method, "/reports", body)
      if code is 0..=0x1f | 0x7f..=0x9f {
        expect reply.status() == 400 and reply.body == newline.body
      } else {
        expect reply.status() == 201
      }
    }
  })
}

test "of two different reports that race for a minute, one is saved" {
  with_server(() => {
    server = add_server("a")
    statuses = simulate(only: [], () => tasks.map_index(2, i => {
      server.post("/reports", report(nine, [row(1, "eu", "buyer-{i}")])).status()
    }))

    expect statuses.sorted() == [201, 409]
  })
}

test "whatever fails, a report is kept whole if it was acknowledged, and otherwise can be sent again" {
  set_time_limit(5m)
  with_server(() => {
    senders = [add_server("a"), add_server("b")]
    body = report(nine, [row(1, "eu", "acme"), row(1, "us", "bolt")])
    replies = simulate(() => tasks.map_index(2, i => senders[i].post("/reports", body)))
    for i, reply in replies {
      repeat = senders[i].post("/reports", body).status()
      if reply.end is :status(201) { expect repeat == 200 } else { expect repeat is 200 | 201 }
    }
  })
}
