import tasks
import server/scenarios { anonymous, move_clock, power_loss, set_disk_fault, start, wait }
import ./scenes {
  bill_during_midnight_save, fetch, flat_prices, owner, pass_days, store_file, store_hello,
  with_server,
}

with scenarios

// Stores two files on March 1. They move to cool on April 11, and on April 20 one is downloaded and
// the other deleted. Returns their ids on April 22.
fn two_files() -> (Text, Text) {
  (kept, deleted) = (store_file("name=kept"), store_file("name=deleted"))
  pass_days(50)
  _ = fetch(kept)
  _ = owner().delete("/files/{deleted}")
  pass_days(2)
  (kept, deleted)
}

test "the bill is itemized by file, and adds up by class" {
  with_server(() => {
    expect owner().get("/bill").body == `{"total":0,"lines":[]}`
    (kept, deleted) = two_files()
    power_loss()
    start([])

    bill = owner().get("/bill/files/{kept}")
    expect bill.int_at("total") == 1560 and bill.int_at("charges.size") == 5
    expect [0, 1, 2, 3, 4].map(i => bill.json_at("charges.{i}")) == [
      `{"kind":"rent","class":"hot","from":"2027-03-01","through":"2027-04-10","quantity":41,"price":20,"amount":820}`,
      `{"kind":"rent","class":"cool","from":"2027-04-11","through":"2027-04-20","quantity":10,"price":10,"amount":100}`,
      `{"kind":"early_leave","class":"cool","from":"2027-04-20","through":"2027-04-20","quantity":20,"price":10,"amount":200}`,
      `{"kind":"retrieval","class":"cool","from":"2027-04-20","through":"2027-04-20","quantity":1,"price":400,"amount":400}`,
      `{"kind":"rent","class":"hot","from":"2027-04-21","through":"2027-04-22","quantity":2,"price":20,"amount":40}`,
    ]

    page = owner().get("/bill/files")
    expect page.json_at("files.0") == bill.body
    expect page.text_at("files.1.id") == deleted and page.int_at("files.1.total") == 1120

    all = owner().get("/bill")
    expect all.int_at("total") == 2680
    expect [0, 1, 2, 3].map(i => all.int_at("lines.{i}.amount")) == [1680, 200, 400, 400]
    expect all.json_at("lines.2") == `{"class":"cool","kind":"early_leave","amount":400}`
    expect owner().get("/bill/files/nothing").status() == 404
    expect anonymous().get("/bill").status() == 401
  })
}

fn describes(reply: scenarios.Reply, at: Str, id: Str, name: Str, size: Int) -> Bool {
  reply.text_at("{at}id") == id
    and reply.text_at("{at}name") == name
    and reply.int_at("{at}size") == size
}

test "each reply describes the file that it's about, even once it's deleted" {
  with_server(() => {
    _ = store_file("name=other")
    id = store_hello()
    pass_days(50)
    _ = fetch(id)
    pass_days(1)

    for (reply, at) in [(owner().get("/files/{id}"), ""), (owner().get("/files"), "files.1.")] {
      expect describes(reply, at, id, "hello.txt", 5)
      expect reply.text_at("{at}uploaded") == "2027-03-01"
      expect reply.text_at("{at}last_used") == "2027-04-20"
    }

    if each(false, true) { expect owner().delete("/files/{id}").status() == 204 }
    prices = owner().get("/prices").body
    for (path, at) in [("files/{id}", ""), ("files", "files.1.")] {
      expect describes(owner().get("/bill/{path}"), at, id, "hello.txt", 5)
      expect describes(owner().get("/hindsight/{path}"), at, id, "hello.txt", 5)
      expect describes(owner().post("/replay/{path}", prices), at, id, "hello.txt", 5)
    }
  })
}

test "each month has its own bill" {
  with_server(() => {
    _ = two_files()
    expect owner().get("/bill?through=2027-03-31").int_at("total") == 1240
    expect owner().get("/bill?from=2027-04-01&through=2027-04-30").int_at("total") == 1440
    expect owner().get("/bill?from=2027-05-01").int_at("total") == 0
    expect owner().get("/bill/files?from=2027-04-21&limit=1").int_at("files.0.total") == 40
    expect owner().get("/bill?from=2027-04-02&through=2027-04-01").status() == 400
    expect owner().get("/bill?from=2027-02-30").status() == 400
  })
}

test "new prices are for new files, and leave the others' bills alone" {
  with_server(() => {
    (kept, _) = two_files()
    before = owner().get("/bill/files/{kept}").body
    _ = owner().put("/prices", flat_prices())
    _ = store_file()
    expect owner().get("/bill/files/{kept}").body == before
    expect owner().get("/bill").json_at("lines.4") == `{"class":"flat","kind":"rent","amount":7}`
  })
}

test "classes of the same name share a line, even from different price lists" {
  with_server(() => {
    _ = store_hello()
    _ = owner().put("/prices", flat_prices(name: "hot"))
    _ = store_hello()
    pass_days(2)
    expect owner().get("/bill").json_at("lines") == `[{"class":"hot","kind":"rent","amount":81}]`
  })
}

test "hindsight shows the cheapest schedule beside the actual one" {
  with_server(() => {
    (kept, _) = two_files()
    file = owner().get("/hindsight/files/{kept}")
    expect file.json_at("actual.charges") == owner().get("/bill/files/{kept}").json_at("charges")
    expect file.int_at("cheapest.total") == 922 and file.int_at("cheapest.charges.size") == 4
    expect [0, 1, 2, 3].map(i => file.json_at("cheapest.charges.{i}")) == [
      `{"kind":"rent","class":"hot","from":"2027-03-01","through":"2027-03-01","quantity":1,"price":20,"amount":20}`,
      `{"kind":"rent","class":"cool","from":"2027-03-02","through":"2027-04-20","quantity":50,"price":10,"amount":500}`,
      `{"kind":"retrieval","class":"cool","from":"2027-04-20","through":"2027-04-20","quantity":1,"price":400,"amount":400}`,
      `{"kind":"rent","class":"archive","from":"2027-04-21","through":"2027-04-22","quantity":2,"price":1,"amount":2}`,
    ]

    // The deleted file would have gone straight to the archive, and paid for 180 days there.
    page = owner().get("/hindsight/files")
    expect page.json_at("files.0") == file.body and page.int_at("files.1.cheapest.total") == 200

    all = owner().get("/hindsight")
    expect all.json_at("actual") == owner().get("/bill").body
    expect all.int_at("cheapest.total") == 1122
    expect anonymous().get("/hindsight").status() == 401
  })
}

test "hindsight doesn't archive a file that needs instant access" {
  with_server(() => {
    _ = store_file("name=a&instant=true")
    pass_days(1000)
    all = owner().get("/hindsight")
    expect all.int_at("cheapest.total") == 4020 and not all.contains("archive")
  })
}

test "a replay under the same prices gives the same bill" {
  with_server(() => {
    (kept, _) = two_files()
    prices = owner().get("/prices").body
    for report in ["", "/files", "/files/{kept}"] {
      expect owner().post("/replay{report}", prices).body == owner().get("/hindsight{report}").body
    }
  })
}

test "a replay moves files as the other prices would have, and changes nothing" {
  with_server(() => {
    (kept, _) = two_files()
    before = owner().get("/hindsight/files").body
    other = `{"classes":[{"name":"ssd","rent_per_kib_day":10},{"name":"disk","rent_per_kib_day":1,"retrieval_per_kib":90}]}`

    // Each file has 11 days on ssd and 40 on disk. One is then retrieved, and has 2 more on ssd.
    all = owner().post("/replay", other)
    expect all.int_at("actual.total") == 410 and all.int_at("cheapest.total") == 212
    file = owner().post("/replay/files/{kept}", other)
    expect file.text_at("actual.charges.1.class") == "disk"
    expect file.text_at("actual.charges.1.from") == "2027-03-12"
    expect owner().post("/replay/files", other).json_at("files.0") == file.body

    expect owner().get("/hindsight/files").body == before
    expect owner().post("/replay", `{"classes":[]}`).status() == 400
    expect anonymous().post("/replay", other).status() == 401
  })
}

test "a day that has been billed stays closed, even if the clock is set back" {
  with_server(() => {
    id = store_file()
    pass_days(51)
    report = ["/bill", "/bill/files", "/bill/files/{id}"][each(0..3)]
    through_yesterday = "{report}?through=2027-04-20"
    before = owner().get(through_yesterday).body

    power_loss()
    move_clock(-10h)
    start([])
    expect fetch(id).status() == 200
    expect owner().get(through_yesterday).body == before
  })
}

test "a bill is sent even if its date can't be saved" {
  with_server(() => {
    _ = store_file()
    pass_days(1)
    set_disk_fault(each(:full, :error))
    expect owner().get("/bill").int_at("total") == 40
  })
}

test "a download that's still being saved at midnight is on the first bill after it" {
  with_server(() => {
    id = store_file()
    pass_days(50)
    total = bill_during_midnight_save(
      () => { expect fetch(id).status() == 200 },
      () => owner().get("/bill?through=2027-04-20").int_at("total"),
    )

    expect total == 1520
  })
}

type Seconds = Int where 1 <= it <= 590

// A slow disk keeps the bill from finishing before the pause. The other totals have no such wait,
// so test/held_up.py pauses the built server for them.
test "a total that's held up for less than ten minutes is still sent" (seconds: Seconds) {
  with_server(() => {
    _ = two_files()
    set_disk_fault(:slow(1s))
    (bill, _) = tasks.all(
      () => owner().with_timeout(11m).get("/bill"),
      () => {
        wait(500ms)
        scenarios.main_host().pause(1s * seconds)
      },
    )

    expect bill.status() == 200 and bill.int_at("total") == 2680
  })
}
