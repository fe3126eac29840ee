import server/scenarios { Reply, anonymous, power_loss, start, stored_rows }
import ./scenes { list_of, owner, pass_days, rule, set_rules, store_file, with_server }

with scenarios

const cold_7_in_full = `{"rules":[{"class":"cold","idle_days":7,"prefix":"","min_size":0}]}`

const hot_and_tape = `{"classes":[{"name":"hot","rent_per_kib_day":9},{"name":"tape","rent_per_kib_day":0,"retrieval_per_file":1000}]}`

fn refuses(reply: Reply, field: Str, code: Str = "bad_request") -> Bool {
  reply.status() == 400 and reply.text_at("field") == field and reply.text_at("error") == code
}

test "the owner sets the rules, which keep their order and outlast a power loss" {
  with_server(() => {
    expect owner().get("/rules").body == `{"rules":[]}`
    expect owner().put("/rules", list_of([rule("cold", 7)])).body == cold_7_in_full

    pass_days(each(-1, 0, 1))
    widest = `{"class":"cool","idle_days":3650,"prefix":"PREFIX","min_size":1073741824}`.replace(
      "PREFIX",
      "é".repeat(127) + "/",
    )
    narrowest = `{"class":"archive","idle_days":0,"prefix":"","min_size":0}`
    longest = list_of([widest] + List.filled(19, narrowest))
    expect owner().put("/rules", longest).body == longest
    power_loss()
    start([])
    expect owner().get("/rules").body == longest

    set_rules([])
    expect owner().get("/rules").body == `{"rules":[]}`
  })
}

test "a bad list of rules is refused, and changes nothing" {
  cases: List<(Text, Text)> = [
    (list_of([rule("cold", 7), rule("archve", 7)]), "rules[1].class"),
    (list_of([rule("Cold", 7), rule("archve", 7)]), "rules[0].class"),
    (list_of([rule("cold", -1)]), "rules[0].idle_days"),
    (list_of([rule("cold", 3651)]), "rules[0].idle_days"),
    (list_of(List.filled(21, rule("cold", 7))), "rules"),
    (list_of([rule("cold", 7, prefix: "é".repeat(128))]), "rules[0].prefix"),
    (list_of([rule("cold", 7, min_size: -1)]), "rules[0].min_size"),
    (list_of([rule("cold", 7, min_size: 1_073_741_825)]), "rules[0].min_size"),
    (`{"rules":[{"class":"cold"}]}`, "rules[0].idle_days"),
    (`{"rules":[{"idle_days":7}]}`, "rules[0].class"),
    (`{"rules":null}`, "rules"),
    (`{}`, "rules"),
  ]

  with_server(() => {
    _ = store_file()
    set_rules([rule("cold", 7)])
    pass_days(1)
    saved = stored_rows()
    for (body, field) in cases { expect refuses(owner().put("/rules", body), field) }

    after_7 = `{"rules":[{"class":"cold","idle_days":7,"after":7}]}`
    expect refuses(owner().put("/rules", after_7), "rules[0].after", "unknown_name")
    expect refuses(owner().put("/rules?dry_run=true", list_of([])), "dry_run", "unknown_name")
    with_prices = `{"classes":[{"name":"flat","rent_per_kib_day":7}],"rules":[]}`
    expect refuses(owner().put("/prices", with_prices), "rules", "unknown_name")
    expect anonymous().put("/rules", list_of([])).status() == 401
    expect anonymous().get("/rules").status() == 401

    expect owner().get("/rules").body == cold_7_in_full and stored_rows() == saved
  })
}

test "a rule may name a class of the current prices or of any file's, even a deleted one" {
  with_server(() => {
    standard = owner().get("/prices").body
    both = list_of([rule("tape", 1), rule("cold", 3)])

    // No file is uploaded under these prices, so they're forgotten.
    _ = owner().put("/prices", hot_and_tape)
    expect refuses(owner().put("/rules", both), "rules[1].class")
    _ = owner().put("/prices", standard)
    _ = store_file()
    expect refuses(owner().put("/rules", both), "rules[0].class")

    _ = owner().put("/prices", hot_and_tape)
    expect owner().delete("/files/{store_file()}").status() == 204
    _ = owner().put("/prices", `{"classes":[{"name":"flat","rent_per_kib_day":7}]}`)
    set_rules([rule("tape", 1), rule("flat", 2), rule("cold", 3)])
  })
}
