import ./state { Server }

test "a report may come 10 seconds before its minute ends, and no sooner" {
  noon = Minute { number: 720 }
  var state = State {}
  state.servers.put("a", Server { from: noon, until: none })

  expect check_is_due(state, "a", noon, noon.start() + each(50s, 60s, 10_000h)) succeeds
  expect check_is_due(state, "a", noon, noon.start() + 49_999ms) fails error.Error {
    status: 400,
    ..,
  }
}
