import server/scenarios { stored_rows }
import ./scenes {
  fetch, flat_prices, list_of, owner, pass_days, refuses, rename, rule, set_instant, set_rules,
  store_file, store_hello, with_rules, with_server,
}

with scenarios

const hot_and_cold = `{"classes":[{"name":"hot","rent_per_kib_day":20},{"name":"cold","rent_per_kib_day":2,"retrieval_per_file":5000}]}`

// Stores a file, and downloads it twice on day 50.
fn use_on_day_50() -> Text {
  id = store_hello()
  pass_days(50)
  expect fetch(id).status() == 200 and fetch(id).status() == 200
  id
}

// Returns a figure of the replay, on which all three routes have to agree in a store of one file.
fn replayed(id: Str, replay: Str, field: Str = "actual.total") -> Int {
  figure = owner().post("/replay", replay).int_at(field)
  expect owner().post("/replay/files", replay).int_at("files.0.{field}") == figure
  expect owner().post("/replay/files/{id}", replay).int_at(field) == figure
  figure
}

test "a replay keeps the real prices or rules, unless it's given others" {
  with_server(() => {
    set_rules([rule("cold", 7)])
    id = use_on_day_50()
    expect replayed(id, `{}`) == 1720
    expect replayed(id, list_of([])) == 1520
    expect replayed(id, flat_prices(15)) == 765
    expect replayed(id, hot_and_cold) == 5246
    expect replayed(id, with_rules(hot_and_cold, [rule("cold", 0)])) == 5120
    expect replayed(id, with_rules(hot_and_cold, [])) == 1020
  })
}

test "rules that are tried were always in force, and aren't saved" {
  with_server(() => {
    id = use_on_day_50()
    saved = stored_rows()
    replay = list_of([rule("archive", 7)])
    expect replayed(id, replay) == 3340 and replayed(id, replay, "cheapest.total") == 920
    expect replayed(id, replay, "waits") == 1
    lines = owner().post("/replay", replay)
    expect [0, 1, 2, 3].map(i => lines.int_at("actual.lines.{i}.amount")) == [160, 43, 137, 3000]

    expect stored_rows() == saved and owner().get("/rules").body == list_of([])
    expect owner().get("/bill").int_at("total") == 1520
  })
}

test "a rule that's tried goes by the name that a file had at each midnight" {
  with_server(() => {
    id = store_hello("tmp/a")
    pass_days(50)
    expect rename(id, "logs/a").status() == 200
    expect replayed(id, list_of([rule("cold", 7, prefix: "logs/")])) == 920
    expect replayed(id, list_of([rule("cold", 7, prefix: "tmp/")])) == 332
  })
}

test "a replay without classes gives each file its own prices" {
  with_server(() => {
    _ = use_on_day_50()
    _ = owner().put("/prices", hot_and_cold)
    _ = store_file()
    _ = owner().put("/prices", flat_prices(15))
    pass_days(10)
    expect owner().post("/replay", `{}`).json_at("actual") == owner().get("/bill").body

    // Only the first file has a class of this name.
    page = owner().post("/replay/files", list_of([rule("cool", 4)]))
    expect page.int_at("files.0.actual.total") == 1100
      and page.int_at("files.1.actual.total") == 220
  })
}

test "a replay's rules are checked, against its own classes if it has any" {
  cases: List<(Text, Text)> = [
    (with_rules(flat_prices(15), [rule("cold", 7)]), "rules[0].class"),
    (list_of([rule("cold", 7), rule("flat", 7)]), "rules[1].class"),
    (list_of([rule("cold", 3651)]), "rules[0].idle_days"),
    (list_of(List.filled(21, rule("cold", 7))), "rules"),
    (`{"rules":null}`, "rules"),
    (`{"classes":null}`, "classes"),
    (`{"classes":[]}`, "classes"),
  ]

  with_server(() => {
    id = use_on_day_50()
    for path in ["/replay", "/replay/files", "/replay/files/{id}", "/replay/files/nothing"] {
      for (replay, field) in cases { expect refuses(owner().post(path, replay), field) }
      expect refuses(owner().post(path, `{"rule":[]}`), "rule", "unknown_name")
      expect owner().post(path, "").status() == 400
    }

    expect replayed(id, with_rules(flat_prices(15), [rule("flat", 7)])) == 765
  })
}

test "waits are the days of use that begin in a class with a delay, for each file and in total" {
  with_server(() => {
    (used, marked, deleted) = (store_file(), store_file(), store_file())
    for _ in 0..2 {
      pass_days(10)
      _ = fetch(used)
      _ = set_instant(marked, true)
      _ = fetch(marked)
    }

    _ = owner().delete("/files/{deleted}")
    pass_days(1)
    _ = fetch(used)
    pass_days(10)

    replay = list_of([rule("archive", 0)])
    page = owner().post("/replay/files", replay)
    expect [0, 1, 2].map(i => page.int_at("files.{i}.waits")) == [2, 1, 0]
    expect owner().post("/replay", replay).int_at("waits") == 3
    expect owner().get("/hindsight").int_at("waits") == 0

    set_rules([rule("archive", 0)])
    pass_days(1)
    expect fetch(used).status() == 202 and fetch(used).status() == 202
    expect owner().get("/hindsight").int_at("waits") == 1
    expect owner().get("/hindsight/files").int_at("files.0.waits") == 1
    expect owner().get("/hindsight/files/{used}").int_at("waits") == 1
  })
}
