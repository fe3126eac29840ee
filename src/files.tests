import tasks
import server/scenarios {
  anonymous, becomes_true, kill, move_clock, power_loss, set_disk_fault, start, stored_rows,
}
import ./scenes {
  class_of, fetch, owner, pass_days, refuses, says_unsaved, set_free_bytes, set_instant, store_file,
  store_hello, with_server,
}

with scenarios

test "the owner uploads a file, which needs a name" {
  with_server(() => {
    reply = owner().post("/files?name=a.txt", "abc", :text)
    expect reply.status() == 201 and reply.int_at("size") == 3
    expect reply.text_at("sha256").starts_with("ba7816bf")
    expect owner().post("/files", "abc", :text).status() == 400
    expect stored_rows("contents").size == 1
  })
}

test "a file comes back byte for byte after a power loss, until it's deleted" {
  with_server(() => {
    every_byte = List.filled_by(256, i => u8(i))
    for bytes in [every_byte, []] {
      id = owner().call_with_bytes("POST", "/files?name=a.bin", bytes).text_at("id")
      power_loss()
      start([])
      expect fetch(id).status() == 200 and fetch(id).bytes() == bytes

      expect owner().delete("/files/{id}").status() == 204
      expect fetch(id).status() == 404 and owner().get("/files/{id}").status() == 404
      expect owner().delete("/files/{id}").status() == 404
    }
  })
}

test "a download has the content type of its upload" {
  with_server(() => {
    latin = "text/plain; charset=latin1"
    reply =
      owner().with_header("content-type", latin).call_with_bytes("POST", "/files?name=a", [0xe9])
    expect fetch(reply.text_at("id")).header("content-type") == latin
  })
}

test "files are listed in pages, oldest first, without the deleted ones" {
  with_server(() => {
    ids = ["a", "b", "c", "d"].map(name => store_file("name={name}"))
    _ = owner().delete("/files/{ids[1]}")
    first = owner().get("/files?limit=2")
    expect first.text_at("files.0.name") == "a" and first.text_at("files.1.name") == "c"
    second = owner().get("/files?limit=2&cursor={first.text_at("next")}")
    expect second.int_at("files.size") == 1 and second.json_at("next") == "null"
    expect second.json_at("files.0") == owner().get("/files/{ids[3]}").body
  })
}

test "a bad cursor gets the first page, and a limit is from 1 to 200" {
  with_server(() => {
    (first, _) = (store_hello("C++.pdf"), store_hello("C%2B%2B.pdf"))
    page = owner().get("/files?limit=1&cursor=null")
    expect page.status() == 200 and page.int_at("files.size") == 1
    expect page.text_at("files.0.id") == first

    for limit in [0, 201] { expect refuses(owner().get("/files?limit={limit}"), "limit") }
    expect owner().get("/files?limit=200").status() == 200
  })
}

test "nobody else can reach the files" {
  with_server(() => {
    id = store_file()
    for stranger in [
      anonymous(),
      anonymous().with_header("authorization", "Bearer a-wrong-guess"),
    ] {
      expect stranger.post("/files?name=a.txt", "abc", :text).status() == 401
      expect stranger.patch("/files/{id}", `{"instant":true}`).status() == 401
      expect stranger.delete("/files/{id}").status() == 401
      for path in ["/files", "/files/{id}", "/files/{id}/contents"] {
        expect stranger.get(path).status() == 401
      }
    }
  })
}

fn upload_once(i: Int) -> scenarios.Reply {
  owner().with_header("idempotency-key", "key-{i}").post("/files?name={i}", "file {i}", :text)
}

test "whatever fails, an accepted file is kept and a retry doesn't store it twice" {
  with_server(() => {
    replies = simulate(() => tasks.map_index(2, i => upload_once(i)))
    for i, reply in replies {
      if reply.end is :status(201) { expect fetch(reply.text_at("id")).body == "file {i}" }
    }

    for i in 0..2 {
      expect fetch(upload_once(i).text_at("id")).body == "file {i}"
    }

    expect owner().get("/files").int_at("files.size") == 2
  })
}

test "an idle file moves down, even while the server is off, and a download brings it back" {
  with_server(() => {
    id = store_file()
    pass_days(40)
    expect class_of(id) == "hot"
    kill()
    pass_days(1)
    start([])
    expect class_of(id) == "cool"

    expect fetch(id).status() == 200 and class_of(id) == "hot"
    expect owner().get("/files/{id}").text_at("last_used") == "2027-04-11"
    pass_days(40)
    expect class_of(id) == "hot"
  })
}

test "an archived file takes its delay to come back, and an instant one is never archived" {
  with_server(() => {
    (slow, instant) = (store_file(), store_file("name=b&instant=true"))
    pass_days(1000)
    expect class_of(slow) == "archive" and class_of(instant) == "cold"
    expect fetch(instant).status() == 200

    first = fetch(slow)
    expect first.status() == 202 and first.header("retry-after") == "43200"
    move_clock(11h)
    expect fetch(slow).status() == 202
      and fetch(slow).text_at("ready_at") == first.text_at("ready_at")
    move_clock(1h)
    expect fetch(slow).status() == 200
      and owner().get("/files/{slow}").json_at("ready_at") == "null"
  })
}

test "a retrieved file can be collected for a day, however cheap it is to send down again" {
  with_server(() => {
    _ = owner().put(
      "/prices",
      `{"classes":[{"name":"hot","rent_per_kib_day":9},{"name":"tape","rent_per_kib_day":0,"delay_hours":48}]}`,
    )
    id = store_file()
    pass_days(10)
    move_clock(14h + 50m)
    expect fetch(id).status() == 202
    pass_days(3)
    expect fetch(id).status() == 200
  })
}

test "downloads at the same time are one use, and a delete among them is final" {
  with_server(() => {
    (id, doomed) = (store_file(), store_file())
    pass_days(50)
    (statuses, deleted, raced) = simulate(
      only: [],
      () => tasks.all(
        () => tasks.map_index(2, _ => fetch(id).status()),
        () => owner().delete("/files/{doomed}").status(),
        () => fetch(doomed),
      ),
    )

    expect statuses == [200, 200] and deleted == 204
    expect raced.status() == 404 or (raced.status() == 200 and raced.body == "x".repeat(1024))
    expect fetch(doomed).status() == 404
    expect stored_rows("spells").count(row => row.key.contains(id)) == 1
  })
}

test "a clock that's set back doesn't take a file's history with it" {
  with_server(() => {
    id = store_file()
    pass_days(50)
    _ = fetch(id)
    pass_days(-100)
    expect fetch(id).status() == 200
    expect owner().get("/files/{id}").text_at("last_used") == "2027-04-20"
  })
}

test "an archived file comes back in its usual time after a clock that was ahead is put right" {
  with_server(() => {
    id = store_file()
    pass_days(1000)

    // Either of these saves the wrong date, and the download also begins the retrieval by it.
    _ = owner().get(["/bill", "/files/{id}/contents"][each(0..2)])
    pass_days(-1000)
    expect fetch(id).header("retry-after") == "43200"
    move_clock(11h)
    expect fetch(id).status() == 202
    move_clock(1h)
    expect fetch(id).status() == 200
  })
}

test "a file that arrived on an earlier day stays ready when the clock is set back" {
  with_server(() => {
    id = store_file()
    pass_days(1000)
    expect fetch(id).status() == 202
    pass_days(1)
    _ = owner().get("/bill")
    pass_days(-500)
    expect owner().get("/files/{id}").json_at("ready_at") == "null"
    expect fetch(id).status() == 200 and fetch(id).status() == 200
  })
}

table Jump     | hours: Int {
  still        | 0
  hour_ahead   | 1
  hour_back    | -1
  day_ahead    | 25
  day_back     | -25
  months_ahead | 1500
  months_back  | -1500
  years_ahead  | 20_000
  years_back   | -20_000
}

type Act = bill | ask | collect | mark_and_unmark | skip_month | restart
type Delay = Int where 1 <= it <= 720

// Asks for the file, waits for as long as the reply says, and then has to get it.
fn collect(id: Str, longest_wait: Duration) {
  var reply = fetch(id)
  if reply.status() == 202 {
    wait = 1s * (reply.header("retry-after").to_int() else panic("it's a number of seconds"))
    expect 0s < wait <= longest_wait
    move_clock(wait)
    reply = fetch(id)
  }

  expect reply.status() == 200 and reply.body == "x".repeat(1024)
}

test "whatever the clock has done, a file comes back by the time that its owner is told" (
  delay_hours: Delay,
  steps: [(Jump, Act); 20],
) {
  set_time_limit(5m)
  with_server(allows_skip: true, scene: () => {
    hot = prices.Class { name: "hot", rent_per_kib_day: 9 }
    tape = prices.Class { name: "tape", rent_per_kib_day: 0, delay_hours }
    expect owner().put("/prices", json.encode(prices.PriceList { classes: [hot, tape] })).status()
      == 200
    id = store_file()
    for (jump, act) in steps {
      move_clock(1h * jump.hours)
      match act {
        :skip_month => expect owner().post("/skip", `{"days":30}`).status() == 200
        :bill => expect owner().get("/bill").status() == 200
        :ask => _ = fetch(id)
        :collect => collect(id, 1h * delay_hours)
        :mark_and_unmark => for is_instant in [true, false] { _ = set_instant(id, is_instant) }
        :restart => {
          kill()
          start([])
        }
      }
    }

    collect(id, 1h * delay_hours)
  })
}

test "on a full disk, a download is a use only if today's is on record" {
  with_server(() => {
    idle = store_file()
    pass_days(50)
    fresh = store_file()
    set_disk_fault(:full)
    expect says_unsaved(fetch(idle)) and class_of(idle) == "cool"
    expect fetch(fresh).status() == 200 and not says_unsaved(fetch(fresh))

    set_disk_fault(:ok)
    expect becomes_true(1m, () => not says_unsaved(fetch(idle)))
    expect class_of(idle) == "hot"
  })
}

test "when the disk has failed, a download whose use can't be saved is refused" {
  with_server(() => {
    id = store_file()
    pass_days(50)
    set_disk_fault(:error)
    for code in ["unsure", "unavailable"] {
      reply = fetch(id)
      expect reply.status() == 503 and reply.text_at("error") == code and not says_unsaved(reply)
    }
  })
}

test "on a full disk, files can still be downloaded and deleted, and both are charged" {
  with_server(() => {
    (kept, doomed) = (store_file(), store_file())
    pass_days(50)
    set_free_bytes(0)
    expect owner().post("/files?name=a.txt", "abc", :text).status() == 507
    expect fetch(kept).body == "x".repeat(1024)
    expect set_instant(kept, true).status() == 507  // Other changes may not use the reserve.
    expect owner().delete("/files/{doomed}").status() == 204

    power_loss()
    start([])
    expect class_of(kept) == "hot" and fetch(doomed).status() == 404
    expect owner().get("/bill/files/{kept}").int_at("total") == 1520
    expect owner().get("/bill/files/{doomed}").int_at("total") == 1120

    set_free_bytes(1_000_000_000)
    expect becomes_true(1m, () => owner().post("/files?name=a.txt", "abc", :text).status() == 201)
  })
}

test "a file can be marked as instant later, and unmarked, which counts as a use" {
  with_server(() => {
    id = store_file()
    pass_days(50)
    expect set_instant(id, false).text_at("class") == "cool"
    expect set_instant(id, true).text_at("class") == "hot"
    pass_days(1000)
    expect class_of(id) == "cold"

    expect set_instant(id, false).text_at("class") == "hot"
    pass_days(1000)
    expect class_of(id) == "archive"
  })
}

test "an archived file can't be marked as instant until it has been retrieved" {
  with_server(() => {
    id = store_file()
    pass_days(1000)
    bill = owner().get("/bill").body
    expect set_instant(id, true).text_at("error") == "not_ready"
    expect owner().get("/bill").body == bill

    expect fetch(id).status() == 202 and set_instant(id, true).status() == 409
    move_clock(12h)
    expect set_instant(id, true).status() == 200 and fetch(id).status() == 200
    move_clock(-1h)
    expect fetch(id).status() == 200

    // The days that it spent in the archive, before it was marked, are still charged as they were.
    expect owner().get("/bill/files/{id}").text_at("charges.3.class") == "archive"
  })
}
