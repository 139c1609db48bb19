// What's stored, through corrections, removals, crashes and races.
import tasks
import server/scenarios { TestClient, power_loss, start }
import /src/main { with_server }
import /src/traffic { Row }
import ./helpers {
  Money, add_server, add_server_with, ask, change_in, engineer, holder_of, issue_key, micros, nine,
  operator, report, row, sees_no_traffic, troubled, usual, week_ago,
}

with scenarios

// A plain model of the stored reports: two servers, in the chosen minute and a week before it.
type Host = a | b
data Slot { host: Host, is_now: Bool }
data Spends { acme: u8?, bolt: u8? }
type Action = post(Slot, Spends) | put(Slot, Spends) | repeat(Slot) | remove_old | crash
type Actions = List<Action> where it.size <= 8

fn Spends.body(self, slot: Slot) -> Text {
  rows = [("bolt", @bolt), ("acme", @acme)].filter_map(
    ((buyer, spend)) => row(micros(try spend), "eu", buyer)
  )
  report(if slot.is_now { nine } else { week_ago }, rows)
}

fn expect_answer(client: TestClient, model: Map<Slot, Spends>, visible: fn(Spends) -> List<u8?>) {
  answer = client.get(ask(periods: 1))
  expect answer.int_at("missing_data.size") == 4 - model.size

  hosts = Host.all.filter(host => model.has(Slot { host, is_now: true }))
  if hosts.is_empty() or hosts.any(host => not model.has(Slot { host, is_now: false })) {
    expect answer.json_at("explanation") == "null"
    return
  }

  sides = [false, true].map(is_now => {
    hosts.flat_map(host => visible(model[Slot { host, is_now }])).filter_map(spend => spend)
  })

  if sides.all(spends => spends.is_empty()) {
    expect sees_no_traffic(client, "&periods=1")
    return
  }

  for at, side in ["baseline", "current"] {
    expect answer.int_at("explanation.total.{side}.spend_micros")
      == sides[at].sum(spend => Int(spend))
  }
}

// Asks twice while `usual` is corrected. Each answer has to be the one from before, or from after.
fn race_with_correction(query: Str, correction: List<Row>, change: Money) {
  server = add_server_with("a", usual, usual)
  client = engineer()
  before = client.get(ask(query))
  replies = simulate(only: [], () => tasks.map_index(3, i => {
    if i == 0 { server.put("/reports", report(nine, correction)) } else { client.get(ask(query)) }
  }))

  after = client.get(ask(query))
  expect change_in(before) == 0 and change_in(after) == change
  for answer in replies[1..] {
    expect answer.body == before.body or answer.body == after.body
  }
}

test "after any reports, corrections, removals and crashes, each saved report counts once" (
  actions: Actions,
) {
  set_time_limit(5m)
  with_server(() => {
    senders = Host.all.map(host => add_server(host.name))
    (erin, bolt) = (engineer(), holder_of(issue_key("buyer", "bolt")))
    first_reports = [
      Slot { host: :a, is_now: false },
      Slot { host: :b, is_now: false },
      Slot { host: :a, is_now: true },
    ].map(slot => Action.post(slot, Spends { acme: 100, bolt: 7 }))

    var model = Map<Slot, Spends>()
    for action in first_reports + actions {
      match action {
        :post(slot, spends) => {
          expected = if not model.has(slot) {
            201
          } else if model[slot] == spends {
            200
          } else {
            409
          }

          expect senders[Int(slot.host)].post("/reports", spends.body(slot)).status() == expected
          if expected == 201 { model[slot] = spends }
        }
        :put(slot, spends) => {
          expected = if model.has(slot) { 200 } else { 201 }
          expect senders[Int(slot.host)].put("/reports", spends.body(slot)).status() == expected
          model[slot] = spends
        }
        :repeat(slot) => if model.get(slot) is some(spends) {
          expect senders[Int(slot.host)].post("/reports", spends.body(slot)).status() == 200
        }
        :remove_old => {
          expect operator().delete("/reports?before={nine}").int_at("reports")
            == model.count((slot, _) => not slot.is_now)
          model.retain((slot, _) => slot.is_now)
        }
        :crash => {
          power_loss()
          start([])
        }
      }

      expect_answer(erin, model, spends => [spends.acme, spends.bolt])
      expect_answer(bolt, model, spends => [spends.bolt])
    }
  })
}

test "an answer that races with a correction sees all of it or none" {
  with_server(() => race_with_correction("", troubled, change: -0.5))
}

test "a timeline that races with a correction is of the same reports as its explanation" {
  correction = troubled + [row(0.2, "asia", "core")]
  with_server(() => race_with_correction("&interval=1", correction, change: -0.3))
}

test "a list of servers that races with a correction is of the same reports as its explanation" {
  with_server(() => race_with_correction("&by=server", troubled, change: -0.5))
}
