import json
import server/scenarios { Reply, anonymous, kill, start }
import ./scenes { flat_prices, owner, refuses, with_server }

with scenarios

test "the owner sets the prices, and they outlast a restart" {
  with_server(() => {
    expect owner().get("/prices").text_at("classes.3.name") == "archive"
    expect anonymous().put("/prices", flat_prices()).status() == 401
    expect owner().put("/prices", flat_prices()).status() == 200
    kill()
    start([])
    expect owner().get("/prices").int_at("classes.size") == 1
    expect owner().get("/prices").int_at("classes.0.rent_per_kib_day") == 7
  })
}

test "a bad price list is refused, with the reason" {
  hot = `{"name":"hot","rent_per_kib_day":7}`
  cases: List<(Text, Text)> = [
    ("", "1 to 16 classes"),
    (`{"name":"hot","rent_per_kib_day":-1}`, "rent_per_kib_day"),
    (`{"name":"hot","rent_per_kib_day":1.5}`, "rent_per_kib_day"),
    (`{"name":"hot","rent_per_kib_day":1000001}`, "rent_per_kib_day"),
    (`{"name":"hot","rent_per_kib_day":7,"retrieval_per_kib":1}`, "must begin with"),
    (`{"name":"hot","rent_per_kib_day":7,"retrieval_per_file":1}`, "must begin with"),
    (`{"name":"hot","rent_per_kib_day":7,"min_days":1}`, "must begin with"),
    (`{"name":"hot","rent_per_kib_day":7,"delay_hours":1}`, "must begin with"),
    (hot + `,{"name":"cold","rent_per_kib_day":7}`, "lower rent"),
    (hot + `,{"name":"hot","rent_per_kib_day":6}`, "different names"),
  ]

  with_server(() => {
    for (classes, reason) in cases {
      reply = owner().put("/prices", "\{\"classes\":[{classes}]}")
      expect reply.status() == 400 and reply.contains(reason)
    }

    expect owner().get("/prices").int_at("classes.size") == 4
  })
}

// Sets the prices to two classes, of which the second has these terms.
fn set_second_class(name_size: Int, retrieval: Int, min_days: Int, delay_hours: Int) -> Reply {
  second = json.object()
    .put("name", "x".repeat(name_size))
    .put("rent_per_kib_day", 1)
    .put("retrieval_per_kib", retrieval)
    .put("min_days", min_days)
    .put("delay_hours", delay_hours)
    .finish()
  owner().put("/prices", `{"classes":[{"name":"hot","rent_per_kib_day":7},` + second + "]}")
}

test "a class's name, fee, minimum stay and delay each have a limit" {
  with_server(() => {
    expect refuses(set_second_class(41, 1_000_000_000, 3650, 720), "classes[1].name")
    expect refuses(set_second_class(40, 1_000_000_001, 3650, 720), "classes[1].retrieval_per_kib")
    expect refuses(set_second_class(40, 1_000_000_000, 3651, 720), "classes[1].min_days")
    expect refuses(set_second_class(40, 1_000_000_000, 3650, 721), "classes[1].delay_hours")
    expect set_second_class(40, 1_000_000_000, 3650, 720).status() == 200
  })
}
