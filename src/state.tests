// These tests break each rule in `State.rules` on purpose, which the routes never do.

const noon = Minute { number: 720 }
const operator = "olga"

// Returns whether the holder of `key` may make this edit, once server a has reported the traffic of
// two buyers for noon.
fn is_allowed(key: Str, make_edit: fn(edit State)) -> Bool {
  var before = State {}
  for name in ["a", "b"] {
    before.servers.put(name, Server { from: noon, until: noon.plus(2) })
    before.keys.put("key-{name}", ApiKey { role: :server, name, hash: name })
  }

  before.keys.put("key-buyer", ApiKey { role: :buyer, name: "a", hash: "buyer" })
  before.receipts.put((noon, "a"), Receipt {})
  for buyer in ["core", "dash"] { before.traffic.put((noon, "a", buyer), Private(buyer, [])) }

  role = if key == operator { operator_role } else { key_holder_role }
  var after = copy before, tx = saved_state.fake_tx(key, Moment.epoch(), role)
  make_edit(edit after)
  saved_state.run_rules(before, after, edit tx)
  tx.broken_rule is none
}

test "a key's holder can't change servers or keys" {
  expect not is_allowed("key-a", state => state.servers.remove("b"))
  expect not is_allowed("key-a", state => state.keys.remove("key-b"))
}

test "only a server itself reports its traffic" {
  key = each("key-a", "key-b", "key-buyer", operator, "")
  is_own = key == "key-a"
  expect is_allowed(key, state => state.receipts.put((noon.plus(1), "a"), Receipt {})) == is_own
  expect is_allowed(key, state => state.traffic.put((noon, "a", "acme"), Private("acme", [])))
    == is_own
}

test "a report is for a minute in service" {
  minute = noon.plus(each(-1, 2))
  expect not is_allowed("key-a", state => state.receipts.put((minute, "a"), Receipt {}))
}

test "traffic is filed under its buyer, and has a receipt" {
  expect not is_allowed(
    "key-a",
    state => state.traffic.put((noon, "a", "acme"), Private("bolt", [])),
  )
  expect not is_allowed(
    "key-b",
    state => state.traffic.put((noon, "b", "acme"), Private("acme", [])),
  )
}

test "an operator removes all of a report, or none of it" {
  (receipt, core, dash) = (each(true, false), each(true, false), each(true, false))
  is_whole = receipt == core and core == dash
  expect is_whole == is_allowed(operator, state => {
    if receipt { state.receipts.remove((noon, "a")) }
    if core { state.traffic.remove((noon, "a", "core")) }
    if dash { state.traffic.remove((noon, "a", "dash")) }
  })
}

test "a server may correct its report to no traffic, but only an operator removes it" {
  key = each("key-a", "key-b", "key-buyer", operator, "")
  expect is_allowed(key, state => remove_traffic(edit state)) == (key == "key-a")
  expect (key == operator) == is_allowed(key, state => {
    remove_traffic(edit state)
    state.receipts.remove((noon, "a"))
  })
}

fn remove_traffic(edit state: State) { _ = state.traffic.remove_range(:under((noon, "a"))) }

test "a server's time in service can't be changed or removed so as to hide a report" {
  for (from, until, keeps_noon) in [(-1, 1, true), (0, 1, true), (1, 2, false), (-1, 0, false)] {
    server = Server { from: noon.plus(from), until: noon.plus(until) }
    expect is_allowed(operator, state => state.servers.put("a", server)) == keeps_noon
  }

  expect not is_allowed(operator, state => state.servers.remove("a"))
  expect is_allowed(operator, state => state.servers.remove("b"))
}
