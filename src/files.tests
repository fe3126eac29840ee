import tasks
import server/scenarios { anonymous, kill, move_clock, power_loss, start, stored_rows }
import ./scenes {
  class_of, fetch, owner, pass_days, refuses, set_instant, store_file, store_hello, with_server,
}

with scenarios

test "the owner uploads a file, which needs a name" {
  with_server(() => {
    reply = owner().post("/files?name=a.txt", "abc", :text)
    expect reply.status() == 201 and reply.int_at("size") == 3
    expect reply.text_at("sha256").starts_with("ba7816bf")
    expect owner().post("/files", "abc", :text).status() == 400
    expect stored_rows("contents").size == 1
  })
}

test "a file comes back byte for byte after a power loss, until it's deleted" {
  with_server(() => {
    every_byte = List.filled_by(256, i => u8(i))
    for bytes in [every_byte, []] {
      id = owner().call_with_bytes("POST", "/files?name=a.bin", bytes).text_at("id")
      power_loss()
      start([])
      expect fetch(id).status() == 200 and fetch(id).bytes() == bytes

      expect owner().delete("/files/{id}").status() == 204
      expect fetch(id).status() == 404 and owner().get("/files/{id}").status() == 404
      expect owner().delete("/files/{id}").status() == 404
    }
  })
}

test "files are listed in pages, oldest first, without the deleted ones" {
  with_server(() => {
    ids = ["a", "b", "c", "d"].map(name => store_file("name={name}"))
    _ = owner().delete("/files/{ids[1]}")
    first = owner().get("/files?limit=2")
    expect first.text_at("files.0.name") == "a" and first.text_at("files.1.name") == "c"
    second = owner().get("/files?limit=2&cursor={first.text_at("next")}")
    expect second.int_at("files.size") == 1 and second.json_at("next") == "null"
    expect second.json_at("files.0") == owner().get("/files/{ids[3]}").body
  })
}

test "a bad cursor gets the first page, and a limit is from 1 to 200" {
  with_server(() => {
    (first, _) = (store_hello("C++.pdf"), store_hello("C%2B%2B.pdf"))
    page = owner().get("/files?limit=1&cursor=null")
    expect page.status() == 200 and page.int_at("files.size") == 1
    expect page.text_at("files.0.id") == first

    for limit in [0, 201] { expect refuses(owner().get("/files?limit={limit}"), "limit") }
    expect owner().get("/files?limit=200").status() == 200
  })
}

test "nobody else can reach the files" {
  with_server(() => {
    id = store_file()
    for stranger in [
      anonymous(),
      anonymous().with_header("authorization", "Bearer a-wrong-guess"),
    ] {
      expect stranger.post("/files?name=a.txt", "abc", :text).status() == 401
      expect stranger.patch("/files/{id}", `{"instant":true}`).status() == 401
      expect stranger.delete("/files/{id}").status() == 401
      for path in ["/files", "/files/{id}", "/files/{id}/contents"] {
        expect stranger.get(path).status() == 401
      }
    }
  })
}

fn upload_once(i: Int) -> scenarios.Reply {
  owner().with_header("idempotency-key", "key-{i}").post("/files?name={i}", "file {i}", :text)
}

test "whatever fails, an accepted file is kept and a retry doesn't store it twice" {
  with_server(() => {
    replies = simulate(() => tasks.map_index(2, i => upload_once(i)))
    for i, reply in replies {
      if reply.end is :status(201) { expect fetch(reply.text_at("id")).body == "file {i}" }
    }

    for i in 0..2 {
      expect fetch(upload_once(i).text_at("id")).body == "file {i}"
    }

    expect owner().get("/files").int_at("files.size") == 2
  })
}

test "an idle file moves down, even while the server is off, and a download brings it back" {
  with_server(() => {
    id = store_file()
    pass_days(40)
    expect class_of(id) == "hot"
    kill()
    pass_days(1)
    start([])
    expect class_of(id) == "cool"

    expect fetch(id).status() == 200 and class_of(id) == "hot"
    expect owner().get("/files/{id}").text_at("last_used") == "2027-04-11"
    pass_days(40)
    expect class_of(id) == "hot"
  })
}

test "a clock that's set back doesn't take a file's history with it" {
  with_server(() => {
    id = store_file()
    pass_days(50)
    _ = fetch(id)
    pass_days(-100)
    expect fetch(id).status() == 200
    expect owner().get("/files/{id}").text_at("last_used") == "2027-04-20"
  })
}

test "a file can be marked as instant later, and unmarked, which counts as a use" {
  with_server(() => {
    id = store_file()
    pass_days(50)
    expect set_instant(id, false).text_at("class") == "cool"
    expect set_instant(id, true).text_at("class") == "hot"
    pass_days(1000)
    expect class_of(id) == "cold"

    expect set_instant(id, false).text_at("class") == "hot"
    pass_days(1000)
    expect class_of(id) == "archive"
  })
}

test "an archived file can't be marked as instant until it has been retrieved" {
  with_server(() => {
    id = store_file()
    pass_days(1000)
    bill = owner().get("/bill").body
    expect set_instant(id, true).text_at("error") == "not_ready"
    expect owner().get("/bill").body == bill

    expect fetch(id).status() == 202 and set_instant(id, true).status() == 409
    move_clock(12h)
    expect set_instant(id, true).status() == 200 and fetch(id).status() == 200
    move_clock(-1h)
    expect fetch(id).status() == 200

    // The days that it spent in the archive, before it was marked, are still charged as they were.
    expect owner().get("/bill/files/{id}").text_at("charges.3.class") == "archive"
  })
}
