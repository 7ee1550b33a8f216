// The tests in scenes/ run the real server on a simulated network, disk and clock. Each topic has a
// file there. They share the helpers in requests, replies, fixtures and lockstep.
import server/scenarios

pub fn with_server(scenario: fn()) {
  scenarios.run(main, settings: ["OWNER_NAME=olga", "OWNER_PASSWORD=olga password"], scenario)
}
