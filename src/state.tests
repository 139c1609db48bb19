// These tests break each rule in `State.rules` on purpose, which the routes never do.

const noon = Minute { number: 720 }

// Returns whether the holder of `key` may make this edit, once server a has reported for noon.
fn is_allowed(key: Str, make_edit: fn(edit State)) -> Bool {
  var before = State {}
  for name in ["a", "b"] {
    before.servers.put(name, Server { from: noon, until: noon.plus(2) })
    before.keys.put("key-{name}", ApiKey { role: :server, name, hash: name })
  }

  before.keys.put("key-buyer", ApiKey { role: :buyer, name: "a", hash: "buyer" })
  before.receipts.put((noon, "a"), Receipt {})

  var after = copy before, tx = saved_state.fake_tx(key, Moment.epoch())
  make_edit(edit after)
  saved_state.run_rules(before, after, edit tx)
  tx.broken_rule is none
}

test "a key's holder can't change servers or keys" {
  expect not is_allowed("key-a", state => state.servers.remove("b"))
  expect not is_allowed("key-a", state => state.keys.remove("key-b"))
}

test "only a server itself reports its traffic" {
  key = each("key-a", "key-b", "key-buyer", "")
  is_own = key == "key-a"
  expect is_allowed(key, state => state.receipts.put((noon.plus(1), "a"), Receipt {})) == is_own
  expect is_allowed(key, state => state.traffic.put((noon, "a", "acme"), Private("acme", [])))
    == is_own
}

test "a report is for a minute in service" {
  minute = noon.plus(each(-1, 2))
  expect not is_allowed("key-a", state => state.receipts.put((minute, "a"), Receipt {}))
}

test "traffic is filed under its buyer, and has a receipt" {
  expect not is_allowed(
    "key-a",
    state => state.traffic.put((noon, "a", "acme"), Private("bolt", [])),
  )
  expect not is_allowed(
    "key-b",
    state => state.traffic.put((noon, "b", "acme"), Private("acme", [])),
  )
}
