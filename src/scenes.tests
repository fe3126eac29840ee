// Helpers for the tests that run the real server on a simulated network, disk and clock. A scene
// starts on 2027-03-01, just after 09:00 UTC.
import json
import server/scenarios { Reply, TestClient, as_user }
import ./main

const token = "a-token-for-the-scenes"

pub fn with_server(scene: fn(), allows_skip: Bool = false, autostart: Bool = true) {
  scenarios.run(
    main.main,
    autostart,
    settings: ["OWNER_TOKEN={token}", "ALLOW_SKIP={allows_skip}"],
    scene,
  )
}

pub fn owner() -> TestClient {
  as_user("owner").with_header("authorization", "Bearer {token}")
}

// Uploads a file, and returns its id.
pub fn store_file(query: Str = "name=a.txt", size: Int = 1024) -> Text {
  owner().post("/files?{query}", "x".repeat(size), :text).text_at("id")
}

pub fn fetch(id: Str) -> Reply { owner().get("/files/{id}/contents") }

pub fn set_instant(id: Str, is_instant: Bool) -> Reply {
  owner().patch("/files/{id}", json.object().put("instant", is_instant).finish())
}

pub fn class_of(id: Str) -> Text { owner().get("/files/{id}").text_at("class") }

pub fn pass_days(days: Int) { scenarios.move_clock(24h * days) }

// Returns a rule as JSON, without the fields that aren't given.
pub fn rule(class: Str, idle_days: Int, prefix: Str? = none, min_size: Int? = none) -> Text {
  var fields = json.object().put("class", class).put("idle_days", idle_days)
  if prefix is some(text) { fields = fields.put("prefix", text) }
  if min_size is some(size) { fields = fields.put("min_size", size) }
  fields.finish()
}

pub fn list_of(rules: [Text]) -> Text { "\{\"rules\":[{rules.join(",")}]}" }

pub fn set_rules(rules: [Text]) { expect owner().put("/rules", list_of(rules)).status() == 200 }

pub fn refuses(reply: Reply, field: Str, code: Str = "bad_request") -> Bool {
  reply.status() == 400 and reply.text_at("field") == field and reply.text_at("error") == code
}
