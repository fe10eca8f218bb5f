// Helpers for the scenes, which run the real server on a simulated network, disk and clock.
import server/scenarios { Reply, TestClient, as_user }
import ./main

const admin_token = "the-first-administrator"

pub fn with_server(scene: fn()) {
  scenarios.run(main.main, settings: ["ADMIN_TOKEN={admin_token}"], scene)
}

pub fn admin() -> TestClient {
  as_user("admin").with_header("authorization", "Bearer {admin_token}")
}

// How a request ended, as in "201" or "409 id_taken".
pub fn outcome(reply: Reply) -> Text {
  if reply.status() < 400 {
    "{reply.status()}"
  } else {
    "{reply.status()} {reply.text_at("error")}"
  }
}
