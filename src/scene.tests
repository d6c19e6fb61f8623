// Helpers for the tests that run the real server on a simulated network, disk and clock.
import server/scenarios { TestClient, as_user }
import ./main

const staff_token = "a-long-token-for-sam"

pub fn with_server(scene: fn()) {
  scenarios.run(main.main, settings: ["STAFF_TOKENS=sam:{staff_token}"], scene)
}

pub fn staff() -> TestClient {
  as_user("sam").with_header("authorization", "Bearer {staff_token}")
}
