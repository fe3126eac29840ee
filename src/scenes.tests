// Helpers for the tests that run the real server on a simulated network, disk and clock. A scene
// starts on 2027-03-01, just after 09:00 UTC.
import json
import time
import server/scenarios { Reply, TestClient, as_user }
import ./main

const token = "a-token-for-the-scenes"

pub fn with_server(scene: fn(), allows_skip: Bool = false, autostart: Bool = true) {
  scenarios.run(
    main.main,
    autostart,
    settings: ["OWNER_TOKEN={token}", "ALLOW_SKIP={allows_skip}"],
    scene,
  )
}

pub fn owner() -> TestClient {
  as_user("owner").with_header("authorization", "Bearer {token}")
}

// Uploads a file, and returns its id.
pub fn store_file(query: Str = "name=a.txt", size: Int = 1024) -> Text {
  owner().post("/files?{query}", "x".repeat(size), :text).text_at("id")
}

pub fn store_hello() -> Text {
  owner().post("/files?name=hello.txt", "hello", :text).text_at("id")
}

pub fn fetch(id: Str, headers: [(Text, Text)] = []) -> Reply {
  var client = owner()
  for (name, value) in headers { client = client.with_header(name, value) }
  client.get("/files/{id}/contents")
}

// Whether the reply has the header `Use-Saved`, which may only be false.
pub fn says_unsaved(reply: Reply) -> Bool {
  has_header = reply.header_text.lower_ascii().contains("use-saved")
  expect not has_header or reply.header("use-saved") == "false"
  has_header
}

pub fn set_instant(id: Str, is_instant: Bool) -> Reply {
  owner().patch("/files/{id}", json.object().put("instant", is_instant).finish())
}

pub fn rename(id: Str, name: Str) -> Reply {
  owner().patch("/files/{id}", json.object().put("name", name).finish())
}

pub fn class_of(id: Str) -> Text { owner().get("/files/{id}").text_at("class") }

pub fn pass_days(days: Int) { scenarios.move_clock(24h * days) }

// Returns a rule as JSON, without the fields that aren't given.
pub fn rule(class: Str, idle_days: Int, prefix: Str? = none, min_size: Int? = none) -> Text {
  var fields = json.object().put("class", class).put("idle_days", idle_days)
  if prefix is some(text) { fields = fields.put("prefix", text) }
  if min_size is some(size) { fields = fields.put("min_size", size) }
  fields.finish()
}

pub fn list_of(rules: [Text]) -> Text { "\{\"rules\":[{rules.join(",")}]}" }

pub fn set_rules(rules: [Text]) { expect owner().put("/rules", list_of(rules)).status() == 200 }

pub fn refuses(reply: Reply, field: Str, code: Str = "bad_request") -> Bool {
  reply.status() == 400 and reply.text_at("field") == field and reply.text_at("error") == code
}

pub fn bill_of(id: Str) -> Int { owner().get("/bill/files/{id}").int_at("total") }

// Returns the class of each of a file's lines of rent, and its first day, counted from March 1.
pub fn moves(id: Str) -> List<(Text, Int)> {
  bill = owner().get("/bill/files/{id}")
  List
    .filled_by(bill.int_at("charges.size"), i => "charges.{i}")
    .filter(line => bill.text_at("{line}.kind") == "rent")
    .map(
      line => (
        bill.text_at("{line}.class"),
        time.days_between(date("2027-03-01"), date(bill.text_at("{line}.from"))),
      )
    )
}

fn date(text: Str) -> time.Date { json.decode<time.Date>(json.quote(text)) }

// Unlike `set_disk_fault(:full)`, this lets the store use the space that it has set aside.
pub fn set_free_bytes(bytes: Int) {
  scenarios.main_host().edit_disk(disk => { disk.free_bytes = bytes })
}
