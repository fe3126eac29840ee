import tasks
import server/scenarios { anonymous, becomes_true, move_clock, power_loss, start, stored_rows }
import ./scenes {
  bill_during_midnight_save, bill_of, fetch, list_of, moves, owner, pass_days, refuses, rename,
  rule, set_free_bytes, set_instant, set_rules, store_hello, with_server,
}

with scenarios

fn details(id: Str) -> scenarios.Reply { owner().get("/files/{id}") }

// Returns a file's name and mark.
fn label(id: Str) -> (Text, Bool) {
  reply = details(id)
  (reply.text_at("name"), reply.json_at("instant") == "true")
}

fn downloads_as(id: Str, name: Str) -> Bool {
  reply = fetch(id)
  reply.body == "hello" and reply.header("content-disposition").contains("filename=\"{name}\"")
}

// Whether each report on a store of one file gives it that name.
fn is_reported_as(id: Str, name: Str) -> Bool {
  [("/files", "files.0.name"), ("/files/{id}", "name")].all(((path, field)) => {
    [
      owner().get("/bill{path}"),
      owner().get("/bill{path}?through=2027-03-10"),
      owner().get("/hindsight{path}"),
      owner().post("/replay{path}", `{}`),
      owner().post("/replay{path}", `{"rules":[]}`),
    ].all(reply => reply.text_at(field) == name)
  })
}

test "a rename is free and isn't a use, and the file goes by its new name everywhere" {
  with_server(() => {
    id = store_hello("a.txt")
    pass_days(50)
    before = details(id).body
    reply = rename(id, "b.txt")
    expect reply.status() == 200 and reply.body == before.replace("a.txt", "b.txt")
    expect reply.text_at("class") == "cool" and reply.text_at("last_used") == "2027-03-01"
    expect bill_of(id) == 920

    power_loss()
    start([])
    expect details(id).body == reply.body and owner().get("/files").json_at("files.0") == reply.body
    expect is_reported_as(id, "b.txt")
    expect downloads_as(id, "b.txt") and bill_of(id) == 1520
  })
}

test "a name needn't be unique, and giving a file its own changes nothing" {
  with_server(() => {
    (a, b) = (store_hello("a"), store_hello("b"))
    pass_days(30)
    expect rename(a, "b").status() == 200
    saved = stored_rows()
    expect rename(a, "b").status() == 200 and rename(b, "b").status() == 200
    expect stored_rows() == saved

    pass_days(20)
    for id in [a, b] {
      expect label(id) == ("b", false) and bill_of(id) == 920
      expect moves(id) == [("hot", 0), ("cool", 41)]
    }

    expect rename(a, "a").text_at("name") == "a" and label(b) == ("b", false)
  })
}

test "renaming an archived file neither begins a retrieval nor moves its end" {
  with_server(() => {
    id = store_hello("a")
    pass_days(600)
    refused = owner().patch("/files/{id}", `{"name":"b","instant":true}`)
    expect refused.status() == 409 and refused.text_at("error") == "not_ready"
    expect label(id) == ("a", false)

    reply = rename(id, "b")
    expect reply.status() == 200 and reply.text_at("class") == "archive"
    expect reply.json_at("ready_at") == "null" and bill_of(id) == 3621

    asked = fetch(id)
    expect asked.status() == 202 and asked.text_at("name") == "b"
    move_clock(1h)
    expect rename(id, "c").text_at("ready_at") == asked.text_at("ready_at")
    expect owner().patch("/files/{id}", `{"name":"d","instant":true}`).status() == 409
    pass_days(1)
    expect downloads_as(id, "c")
  })
}

test "a file can be renamed and marked at once, and each leaves the other alone" {
  with_server(() => {
    id = store_hello("a")
    pass_days(50)
    reply = owner().patch("/files/{id}", `{"name":"b","instant":true}`)
    expect reply.status() == 200 and reply.body == details(id).body
    expect label(id) == ("b", true) and bill_of(id) == 1520

    expect rename(id, "c").status() == 200 and label(id) == ("c", true)
    expect owner().patch("/files/{id}", `{"instant":false}`).text_at("name") == "c"
    expect label(id) == ("c", false)
  })
}

test "a bad rename is refused, and changes neither the name nor the mark" {
  cases: List<(Text, Text)> = [
    (`{"name":""}`, "name"),
    (`{"name":"NAME"}`.replace("NAME", "é".repeat(128)), "name"),
    (`{"name":null}`, "name"),
    (`{"name":7}`, "name"),
    (`{"name":"","instant":true}`, "name"),
    (`{"name":null,"instant":true}`, "name"),
    (`{"name":"b","instant":null}`, "instant"),
    (`{}`, "instant"),
  ]

  with_server(() => {
    id = store_hello("a")
    pass_days(1)
    saved = stored_rows()
    for (body, field) in cases {
      for path in ["/files/{id}", "/files/unknown"] {
        expect refuses(owner().patch(path, body), field)
      }
    }

    expect refuses(owner().patch("/files/{id}?name=b", `{"name":"b"}`), "name", "unknown_name")
    expect refuses(owner().patch("/files/{id}", `{"name":"b","size":1}`), "size", "unknown_name")
    expect anonymous().patch("/files/{id}", `{"name":"b"}`).status() == 401
    expect label(id) == ("a", false) and stored_rows() == saved

    for name in ["é".repeat(127) + "a", "../\"a\"\r\nx-extra: 1"] {
      expect rename(id, name).status() == 200 and label(id) == (name, false)
      expect fetch(id).body == "hello"
      expect not fetch(id).header("content-disposition").contains("\n")
    }
  })
}

test "a deleted file can't be renamed, and stays on the bill under its last name" {
  with_server(() => {
    id = store_hello("a")
    expect rename(id, "b").status() == 200 and owner().delete("/files/{id}").status() == 204
    expect rename(id, "c").status() == 404 and rename("unknown", "c").status() == 404
    expect is_reported_as(id, "b") and bill_of(id) == 20
  })
}

test "on a full disk, a rename is refused, even to a shorter name" {
  with_server(() => {
    id = store_hello("a")
    expect rename(id, "a long name").status() == 200
    pass_days(each(0, 50))
    set_free_bytes(0)
    expect rename(id, "b").status() == 507
    expect owner().patch("/files/{id}", `{"name":"b","instant":true}`).status() == 507
    expect label(id) == ("a long name", false)

    set_free_bytes(1_000_000_000)
    expect becomes_true(1m, () => rename(id, "b").status() == 200)
  })
}

test "whatever fails, a name and a mark are saved together or not at all" {
  with_server(() => {
    id = store_hello("a")
    pass_days(50)
    reply = simulate(() => owner().patch("/files/{id}", `{"name":"b","instant":true}`))
    outcome = (label(id), bill_of(id))
    if reply.end is :status(status) and status < 500 {
      expect status == 200 and outcome == (("b", true), 1520)
    } else {
      expect outcome == (("a", false), 920) or outcome == (("b", true), 1520)
    }
  })
}

test "of changes at the same time, one keeps both its name and its mark" {
  with_server(() => {
    id = store_hello("a")
    pass_days(50)
    (marked, unmarked, sent) = simulate(
      only: [],
      () => tasks.all(
        () => owner().patch("/files/{id}", `{"name":"b","instant":true}`),
        () => owner().patch("/files/{id}", `{"name":"c","instant":false}`),
        () => fetch(id),
      ),
    )

    expect marked.text_at("name") == "b"
      and unmarked.text_at("name") == "c"
      and sent.body == "hello"
    expect label(id) == ("b", true) or label(id) == ("c", false)
    expect bill_of(id) == 1520
  })
}

test "a rule goes by the last name of the day" {
  with_server(() => {
    set_rules([rule("archive", 0, prefix: "logs/")])
    (a, b) = (store_hello("a"), store_hello("logs/b"))
    expect rename(a, "logs/a").status() == 200 and rename(b, "b").status() == 200
    pass_days(5)
    expect rename(b, "logs/b").status() == 200 and rename(b, "b").status() == 200
    pass_days(5)
    expect bill_of(a) == 68 and moves(a) == [("hot", 0), ("archive", 3)]
    expect bill_of(b) == 220
  })
}

test "a rule that's set after a rename goes by the new name" {
  with_server(() => {
    id = store_hello("a")
    pass_days(10)
    expect rename(id, "logs/a").status() == 200
    set_rules([rule("cold", 7, prefix: "a")])
    set_rules([rule("cold", 7, prefix: "logs/")])
    expect owner().get("/rules").body == list_of([rule("cold", 7, prefix: "logs/", min_size: 0)])
    pass_days(10)
    expect bill_of(id) == 260 and moves(id) == [("hot", 0), ("cold", 11)]
  })
}

test "a rename into a prefix or out of it counts from tonight, and leaves the past alone" {
  with_server(() => {
    rules = [rule("archive", 7, prefix: "logs/")]
    set_rules(rules)
    (joins, leaves) = (store_hello("a"), store_hello("logs/b"))
    pass_days(20)
    sent = owner().get("/bill").body
    expect rename(joins, "logs/a").text_at("class") == "hot"
    expect rename(leaves, "b").text_at("class") == "archive"
    expect owner().get("/bill").body == sent

    pass_days(10)
    expect owner().get("/bill?through=2027-03-21").body == sent
    expect moves(joins) == [("hot", 0), ("archive", 21)]
    expect moves(leaves) == [("hot", 0), ("archive", 8)]
    for replay in [`{}`, list_of(rules)] {
      expect owner().post("/replay", replay).json_at("actual") == owner().get("/bill").body
    }

    // Both are really in the archive, and after a use, only the one with the prefix goes back.
    for id in [joins, leaves] {
      expect set_instant(id, true).status() == 409 and fetch(id).status() == 202
    }

    pass_days(10)
    listed = owner().get("/files")
    expect listed.text_at("files.0.class") == "archive" and listed.text_at("files.1.class") == "hot"
  })
}

test "a rename while the clock is behind changes no day that has been billed" {
  with_server(() => {
    set_rules([rule("cold", 0, prefix: "logs/")])
    id = store_hello("a")
    pass_days(20)
    expect bill_of(id) == 420
    pass_days(-15)
    expect rename(id, "logs/a").status() == 200 and bill_of(id) == 420
    pass_days(16)
    expect moves(id) == [("hot", 0), ("cold", 21)]
  })
}

test "a rename that's still being saved at midnight is on the first bill after it" {
  with_server(() => {
    set_rules([rule("cold", 0, prefix: "logs/")])
    id = store_hello("a")
    pass_days(5)
    total = bill_during_midnight_save(
      () => { expect rename(id, "logs/a").status() == 200 },
      () => bill_of(id),
    )

    expect total == 124 and bill_of(id) == 124
  })
}
