// How long a file takes to come back from a class with a delay, whatever the clock does.
import json
import server/scenarios { kill, move_clock, start }
import ./prices
import ./scenes {
  bill_of, class_of, fetch, owner, pass_days, rule, set_instant, set_rules, store_file, store_hello,
  with_server,
}

with scenarios

test "an archived file takes its delay to come back, and an instant one is never archived" {
  with_server(() => {
    (slow, instant) = (store_file(), store_file("name=b&instant=true"))
    pass_days(1000)
    expect class_of(slow) == "archive" and class_of(instant) == "cold"
    expect fetch(instant).status() == 200

    first = fetch(slow)
    expect first.status() == 202 and first.header("retry-after") == "43200"
    move_clock(11h)
    expect fetch(slow).status() == 202
      and fetch(slow).text_at("ready_at") == first.text_at("ready_at")
    move_clock(1h)
    expect fetch(slow).status() == 200
      and owner().get("/files/{slow}").json_at("ready_at") == "null"
  })
}

test "a retrieved file can be collected for a day, however cheap it is to send down again" {
  with_server(() => {
    _ = owner().put(
      "/prices",
      `{"classes":[{"name":"hot","rent_per_kib_day":9},{"name":"tape","rent_per_kib_day":0,"delay_hours":48}]}`,
    )
    id = store_file()
    pass_days(10)
    move_clock(14h + 50m)
    expect fetch(id).status() == 202
    pass_days(3)
    expect fetch(id).status() == 200
  })
}

test "a retrieved file that isn't collected in time moves down, and costs another retrieval" {
  with_server(() => {
    set_rules([rule("archive", 0)])
    id = store_hello()
    for (days_later, status, bill) in [(3, 202, 3240), (3, 202, 6460), (2, 200, 6500)] {
      pass_days(days_later)
      expect fetch(id).status() == status and bill_of(id) == bill
    }
  })
}

test "an archived file comes back in its usual time after a clock that was ahead is put right" {
  with_server(() => {
    id = store_file()
    pass_days(1000)

    // Either of these saves the wrong date, and the download also begins the retrieval by it.
    _ = owner().get(["/bill", "/files/{id}/contents"][each(0..2)])
    pass_days(-1000)
    expect fetch(id).header("retry-after") == "43200"
    move_clock(11h)
    expect fetch(id).status() == 202
    move_clock(1h)
    expect fetch(id).status() == 200
  })
}

test "a file that arrived on an earlier day stays ready when the clock is set back" {
  with_server(() => {
    id = store_file()
    pass_days(1000)
    expect fetch(id).status() == 202
    pass_days(1)
    _ = owner().get("/bill")
    pass_days(-500)
    expect owner().get("/files/{id}").json_at("ready_at") == "null"
    expect fetch(id).status() == 200 and fetch(id).status() == 200
  })
}

table Jump     | hours: Int {
  still        | 0
  hour_ahead   | 1
  hour_back    | -1
  day_ahead    | 25
  day_back     | -25
  months_ahead | 1500
  months_back  | -1500
  years_ahead  | 20_000
  years_back   | -20_000
}

type Act = bill | ask | collect | mark_and_unmark | skip_month | restart
type Delay = Int where 1 <= it <= 720

// Asks for the file, waits for as long as the reply says, and then has to get it.
fn collect(id: Str, longest_wait: Duration) {
  var reply = fetch(id)
  if reply.status() == 202 {
    wait = 1s * (reply.header("retry-after").to_int() else panic("it's a number of seconds"))
    expect 0s < wait <= longest_wait
    move_clock(wait)
    reply = fetch(id)
  }

  expect reply.status() == 200 and reply.body == "x".repeat(1024)
}

test "whatever the clock has done, a file comes back by the time that its owner is told" (
  delay_hours: Delay,
  steps: [(Jump, Act); 20],
) {
  set_time_limit(5m)
  with_server(allows_skip: true, scene: () => {
    hot = prices.Class { name: "hot", rent_per_kib_day: 9 }
    tape = prices.Class { name: "tape", rent_per_kib_day: 0, delay_hours }
    expect owner().put("/prices", json.encode(prices.PriceList { classes: [hot, tape] })).status()
      == 200
    id = store_file()
    for (jump, act) in steps {
      move_clock(1h * jump.hours)
      match act {
        :skip_month => expect owner().post("/skip", `{"days":30}`).status() == 200
        :bill => expect owner().get("/bill").status() == 200
        :ask => _ = fetch(id)
        :collect => collect(id, 1h * delay_hours)
        :mark_and_unmark => for is_instant in [true, false] { _ = set_instant(id, is_instant) }
        :restart => {
          kill()
          start([])
        }
      }
    }

    collect(id, 1h * delay_hours)
  })
}
