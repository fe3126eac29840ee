// Helpers for the tests that run the real server on a simulated network, disk and clock. A scene
// starts on 2027-03-01, just after 09:00 UTC.
import server/scenarios { TestClient, as_user }
import ./main

const token = "a-token-for-the-scenes"

pub fn with_server(scene: fn()) {
  scenarios.run(main.main, settings: ["OWNER_TOKEN={token}"], scene)
}

pub fn owner() -> TestClient {
  as_user("owner").with_header("authorization", "Bearer {token}")
}
