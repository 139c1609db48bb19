// The tests in scenes/ run the real server on a simulated network, disk and clock, which starts
// just after 2027-03-01T09:00:00Z.
import server/scenarios

pub const operator_token = "a-long-token-for-the-tests"

pub fn with_server(scene: fn()) {
  scenarios.run(main, settings: ["OPERATOR_TOKENS=olga:{operator_token}"], scene)
}
