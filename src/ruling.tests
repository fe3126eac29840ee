import tasks
import server/scenarios { anonymous, power_loss, start, stored_rows }
import ./scenes {
  bill_during_midnight_save, bill_of, class_of, fetch, flat_prices, list_of, moves, owner,
  pass_days, refuses, rule, set_instant, set_rules, store_file, store_hello, with_rules,
  with_server,
}

with scenarios

const cold_7_in_full = `{"rules":[{"class":"cold","idle_days":7,"prefix":"","min_size":0}]}`

const hot_and_tape = `{"classes":[{"name":"hot","rent_per_kib_day":9},{"name":"tape","rent_per_kib_day":0,"retrieval_per_file":1000}]}`

test "the owner sets the rules, which keep their order and outlast a power loss" {
  with_server(() => {
    expect owner().get("/rules").body == `{"rules":[]}`
    expect owner().put("/rules", list_of([rule("cold", 7)])).body == cold_7_in_full

    pass_days(each(-1, 0, 1))
    widest = `{"class":"cool","idle_days":3650,"prefix":"PREFIX","min_size":1073741824}`.replace(
      "PREFIX",
      "é".repeat(127) + "/",
    )
    narrowest = `{"class":"archive","idle_days":0,"prefix":"","min_size":0}`
    longest = list_of([widest] + List.filled(19, narrowest))
    expect owner().put("/rules", longest).body == longest
    power_loss()
    start([])
    expect owner().get("/rules").body == longest

    set_rules([])
    expect owner().get("/rules").body == `{"rules":[]}`
  })
}

test "a bad list of rules is refused, and changes nothing" {
  cases: List<(Text, Text)> = [
    (list_of([rule("cold", 7), rule("archve", 7)]), "rules[1].class"),
    (list_of([rule("Cold", 7), rule("archve", 7)]), "rules[0].class"),
    (list_of([rule("cold", -1)]), "rules[0].idle_days"),
    (list_of([rule("cold", 3651)]), "rules[0].idle_days"),
    (list_of(List.filled(21, rule("cold", 7))), "rules"),
    (list_of([rule("cold", 7, prefix: "é".repeat(128))]), "rules[0].prefix"),
    (list_of([rule("cold", 7, min_size: -1)]), "rules[0].min_size"),
    (list_of([rule("cold", 7, min_size: 1_073_741_825)]), "rules[0].min_size"),
    (`{"rules":[{"class":"cold"}]}`, "rules[0].idle_days"),
    (`{"rules":[{"idle_days":7}]}`, "rules[0].class"),
    (`{"rules":null}`, "rules"),
    (`{}`, "rules"),
  ]

  with_server(() => {
    _ = store_file()
    set_rules([rule("cold", 7)])
    pass_days(1)
    saved = stored_rows()
    for (body, field) in cases { expect refuses(owner().put("/rules", body), field) }

    after_7 = `{"rules":[{"class":"cold","idle_days":7,"after":7}]}`
    expect refuses(owner().put("/rules", after_7), "rules[0].after", "unknown_name")
    expect refuses(owner().put("/rules?dry_run=true", list_of([])), "dry_run", "unknown_name")
    expect refuses(owner().put("/prices", with_rules(flat_prices(), [])), "rules", "unknown_name")
    expect anonymous().put("/rules", list_of([])).status() == 401
    expect anonymous().get("/rules").status() == 401

    expect owner().get("/rules").body == cold_7_in_full and stored_rows() == saved
  })
}

test "a rule may name a class of the current prices or of any file's, even a deleted one" {
  with_server(() => {
    standard = owner().get("/prices").body
    both = list_of([rule("tape", 1), rule("cold", 3)])

    // No file is uploaded under these prices, so they're forgotten.
    _ = owner().put("/prices", hot_and_tape)
    expect refuses(owner().put("/rules", both), "rules[1].class")
    _ = owner().put("/prices", standard)
    _ = store_file()
    expect refuses(owner().put("/rules", both), "rules[0].class")

    _ = owner().put("/prices", hot_and_tape)
    expect owner().delete("/files/{store_file()}").status() == 204
    _ = owner().put("/prices", flat_prices())
    set_rules([rule("tape", 1), rule("flat", 2), rule("cold", 3)])
  })
}

test "a rule sends a file down early, and leaving costs the usual fees" {
  with_server(() => {
    set_rules([rule("cold", 7)])
    id = store_hello()
    pass_days(50)
    power_loss()
    start([])
    expect class_of(id) == "cold" and owner().get("/bill").int_at("total") == 332
    expect moves(id) == [("hot", 0), ("cold", 8)]

    expect fetch(id).status() == 200
    bill = owner().get("/bill")
    expect bill.int_at("total") == 1720
    expect [0, 1, 2, 3].map(i => bill.int_at("lines.{i}.amount")) == [160, 172, 188, 1200]
    hindsight = owner().get("/hindsight")
    expect hindsight.int_at("actual.total") == 1720 and hindsight.int_at("cheapest.total") == 920
    expect hindsight.int_at("waits") == 0
  })
}

test "a new rule reaches a stored file once its minimum stay is over, and leaves its past alone" {
  with_server(() => {
    id = store_hello()
    pass_days(50)
    set_rules([rule("archive", 7)])
    expect class_of(id) == "cool" and bill_of(id) == 920

    pass_days(50)
    expect bill_of(id) == 1150 and moves(id) == [("hot", 0), ("cool", 41), ("archive", 71)]
    expect owner().get("/bill?through=2027-04-20").int_at("total") == 920
    expect owner().post("/replay", `{}`).int_at("actual.total") == 1150
    expect owner().get("/files").text_at("files.0.class") == "archive"
    expect set_instant(id, true).status() == 409 and fetch(id).status() == 202
  })
}

test "a rule goes by a file's name and size, and never archives an instant one" {
  with_server(() => {
    rules = [rule("archive", 0, prefix: "logs/"), rule("cold", 5, min_size: 1025)]
    set_rules(if each(false, true) { rules.reversed() } else { copy rules[..] })
    ids = [
      store_hello("logs/a"),
      store_hello("Logs/a"),
      store_file("name=logs/b&instant=true", 1025),
      store_file("name=logs/c", 1025),
      store_file("name=d", 1024),
    ]

    pass_days(10)
    expect ids.map(id => bill_of(id)) == [68, 220, 280, 136, 220]
    expect moves(ids[0]) == [("hot", 0), ("archive", 3)] and moves(ids[3]) == moves(ids[0])
    expect moves(ids[2]) == [("hot", 0), ("cold", 6)]
  })
}

test "only a day's last list counts, and removing a rule leaves files where they are" {
  with_server(() => {
    set_rules([rule("cold", 7)])
    a = store_hello("a")
    pass_days(1)
    b = store_hello("b")
    pass_days(7)
    set_rules([rule("archive", 0)])
    set_rules([])

    pass_days(992)
    expect moves(a) == [("hot", 0), ("cold", 8), ("archive", 964)]
    expect moves(b)[..2] == [("hot", 1), ("cool", 42)]
    expect bill_of(a) == 4021 and bill_of(b) == 4020
  })
}

test "a rule that's removed during a minimum stay doesn't move the file afterwards" {
  with_server(() => {
    id = store_hello()
    pass_days(50)
    set_rules([rule("archive", 7)])
    pass_days(10)
    set_rules([])
    pass_days(40)
    expect class_of(id) == "cool" and bill_of(id) == 1420
  })
}

test "an instant file can move down on its first night, and another waits out its longest delay" {
  with_server(() => {
    set_rules([rule("cool", 0)])
    (plain, instant) = (store_hello(), store_hello("b", is_instant: true))
    pass_days(5)
    expect bill_of(plain) == 90 and bill_of(instant) == 70
  })
}

test "a rule is passed over for a file whose prices lack its class" {
  with_server(() => {
    standard = owner().get("/prices").body
    _ = owner().put("/prices", hot_and_tape)
    a = store_hello("a")
    _ = owner().put("/prices", standard)
    b = store_hello("b")
    set_rules([rule("tape", 1), rule("cold", 3)])

    pass_days(10)
    expect bill_of(a) == 18 and moves(a) == [("hot", 0), ("tape", 2)]
    expect bill_of(b) == 108 and moves(b) == [("hot", 0), ("cold", 4)]
  })
}

test "rules that are set while the clock is behind change no day that has been billed" {
  with_server(() => {
    id = store_file()
    pass_days(20)
    expect bill_of(id) == 420
    pass_days(-15)
    set_rules([rule("cold", 0)])
    expect bill_of(id) == 420
    pass_days(16)
    expect moves(id) == [("hot", 0), ("cold", 21)]
  })
}

test "rules that are still being saved at midnight are on the first bill after it" {
  with_server(() => {
    id = store_file()
    pass_days(5)
    total = bill_during_midnight_save(() => set_rules([rule("cold", 0)]), () => bill_of(id))
    expect total == 124 and bill_of(id) == 124
  })
}

test "of lists that are set at the same time, the one that's shown is the one in force" {
  with_server(() => {
    id = store_file()
    pass_days(5)
    simulate(only: [], () => {
      _ = tasks.all(
        () => set_rules([rule("cool", 1)]),
        () => set_rules([rule("cold", 1)]),
        () => { expect bill_of(id) == 120 },
      )
    })

    pass_days(1)
    expect class_of(id) == owner().get("/rules").text_at("rules.0.class")
  })
}
