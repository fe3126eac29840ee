// Helpers for the tests that run the real server on a simulated network, disk and clock. A scene
// starts on 2027-03-01, just after 09:00 UTC.
import json
import tasks
import time
import server/scenarios { Reply, TestClient, as_user, move_clock, set_disk_fault, wait }
import ./main

const token = "a-token-for-the-scenes"

pub fn with_server(scene: fn(), allows_skip: Bool = false, autostart: Bool = true) {
  scenarios.run(
    main.main,
    autostart,
    settings: ["OWNER_TOKEN={token}", "ALLOW_SKIP={allows_skip}"],
    scene,
  )
}

pub fn owner() -> TestClient {
  as_user("owner").with_header("authorization", "Bearer {token}")
}

// Uploads that many `x`s, and returns the file's id.
pub fn store_file(query: Str = "name=a.txt", size: Int = 1024) -> Text {
  owner().post("/files?{query}", "x".repeat(size), :text).text_at("id")
}

// Uploads the five bytes `hello`, and returns the file's id.
pub fn store_hello(name: Str = "hello.txt", is_instant: Bool = false) -> Text {
  mark = if is_instant { "&instant=true" } else { "" }
  owner().post("/files?name={name}{mark}", "hello", :text).text_at("id")
}

pub fn fetch(id: Str, headers: [(Text, Text)] = []) -> Reply {
  var client = owner()
  for (name, value) in headers { client = client.with_header(name, value) }
  client.get("/files/{id}/contents")
}

// Whether the reply has the header `Use-Saved`, which may only be false.
pub fn says_unsaved(reply: Reply) -> Bool {
  has_header = reply.header_text.lower_ascii().contains("use-saved")
  expect not has_header or reply.header("use-saved") == "false"
  has_header
}

pub fn set_instant(id: Str, is_instant: Bool) -> Reply {
  owner().patch("/files/{id}", json.object().put("instant", is_instant).finish())
}

pub fn rename(id: Str, name: Str) -> Reply {
  owner().patch("/files/{id}", json.object().put("name", name).finish())
}

pub fn class_of(id: Str) -> Text { owner().get("/files/{id}").text_at("class") }

pub fn pass_days(days: Int) { move_clock(24h * days) }

// Begins `save` just before midnight, on a disk that's too slow to finish it by then, and calls
// `read_bill` just after midnight. Returns what that read.
pub fn bill_during_midnight_save(save: fn(), read_bill: fn() -> Int) -> Int {
  move_clock(time.date(Clock.now()).start_of_day() + 24h - 200ms - Clock.now())
  set_disk_fault(:slow(500ms))
  (_, total) = tasks.all(
    () => save(),
    () => {
      wait(300ms)
      read_bill()
    },
  )

  total
}

// Returns a price list of one class as JSON.
pub fn flat_prices(rent: Int = 7, name: Str = "flat") -> Text {
  class = json.object().put("name", name).put("rent_per_kib_day", rent).finish()
  "\{\"classes\":[{class}]}"
}

// Returns a rule as JSON, without the fields that aren't given.
pub fn rule(class: Str, idle_days: Int, prefix: Str? = none, min_size: Int? = none) -> Text {
  var fields = json.object().put("class", class).put("idle_days", idle_days)
  if prefix is some(text) { fields = fields.put("prefix", text) }
  if min_size is some(size) { fields = fields.put("min_size", size) }
  fields.finish()
}

pub fn list_of(rules: [Text]) -> Text { "\{\"rules\":[{rules.join(",")}]}" }

// Adds a list of rules to a price list, as in a replay's body.
pub fn with_rules(prices: Str, rules: [Text]) -> Text {
  "{prices.trim_suffix("}")},{list_of(rules).trim_prefix("\{")}"
}

pub fn set_rules(rules: [Text]) { expect owner().put("/rules", list_of(rules)).status() == 200 }

pub fn refuses(reply: Reply, field: Str, code: Str = "bad_request") -> Bool {
  reply.status() == 400 and reply.text_at("field") == field and reply.text_at("error") == code
}

pub fn bill_of(id: Str) -> Int { owner().get("/bill/files/{id}").int_at("total") }

// Returns the class of each of a file's lines of rent, and its first day, counted from March 1.
pub fn moves(id: Str) -> List<(Text, Int)> {
  bill = owner().get("/bill/files/{id}")
  List
    .filled_by(bill.int_at("charges.size"), i => "charges.{i}")
    .filter(line => bill.text_at("{line}.kind") == "rent")
    .map(
      line => (
        bill.text_at("{line}.class"),
        time.days_between(date("2027-03-01"), date(bill.text_at("{line}.from"))),
      )
    )
}

fn date(text: Str) -> time.Date { json.decode<time.Date>(json.quote(text)) }

// Unlike `set_disk_fault(:full)`, this lets the store use the space that it has set aside.
pub fn set_free_bytes(bytes: Int) {
  scenarios.main_host().edit_disk(disk => { disk.free_bytes = bytes })
}
