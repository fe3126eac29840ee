// Which downloads count as a use, and what each of them sends, even with no room to save the use.
// retrievals.tests has those that wait for a class's delay.
import tasks
import time
import server/scenarios {
  becomes_true, kill, move_clock, power_loss, set_disk_fault, start, stored_rows,
}
import ./scenes {
  bill_of, class_of, fetch, owner, pass_days, rename, says_unsaved, set_free_bytes, set_instant,
  store_file, store_hello, with_server,
}

with scenarios

fn last_used(id: Str) -> Text { owner().get("/files/{id}").text_at("last_used") }

fn waits() -> Int { owner().get("/hindsight").int_at("waits") }

fn ask_for_nothing(id: Str, tag: Str) {
  expect fetch(id, [("if-none-match", tag)]).status() == 304
  expect fetch(id, [("if-match", `"x"`)]).status() == 412
  expect fetch(id, [("range", "bytes=100-"), ("if-range", tag)]).status() == 416
}

test "a download that sends nothing is free, and one that sends a part is a use" {
  with_server(() => {
    id = store_hello()
    tag = fetch(id).header("etag")
    pass_days(50)
    ask_for_nothing(id, tag)
    expect class_of(id) == "cool" and last_used(id) == "2027-03-01" and bill_of(id) == 920

    part = fetch(id, [("range", "bytes=2-"), ("if-range", tag)])
    expect part.status() == 206 and part.body == "llo" and bill_of(id) == 1520
  })
}

test "HEAD is refused, and a date in a condition or a list of ranges gets the whole file" {
  with_server(() => {
    id = store_hello()
    tag = fetch(id).header("etag")
    pass_days(50)
    expect owner().call("HEAD", "/files/{id}/contents", "").status() == 405 and bill_of(id) == 920

    dated = fetch(id, [("if-modified-since", "Fri, 01 Jan 2100 00:00:00 GMT")])
    expect dated.status() == 200 and dated.body == "hello" and bill_of(id) == 1520
    ranges = fetch(id, [("range", "bytes=0-1,3-4"), ("if-range", tag)])
    expect ranges.status() == 200 and ranges.body == "hello"
  })
}

test "a tag outlasts a rename and a restart, and checking it starts no retrieval" {
  with_server(() => {
    id = store_hello()
    tag = fetch(id).header("etag")
    expect rename(id, "other.txt").status() == 200
    kill()
    start([])
    pass_days(600)
    ask_for_nothing(id, tag)
    expect class_of(id) == "archive" and bill_of(id) == 3621 and waits() == 0

    expect fetch(id, [("if-none-match", `"x"`)]).status() == 202
    expect bill_of(id) == 6800 and waits() == 1
  })
}

test "an empty file's download is a use, and waits for its retrieval" {
  with_server(() => {
    id = store_file(size: 0)
    tag = fetch(id).header("etag")
    pass_days(600)
    ask_for_nothing(id, tag)
    expect bill_of(id) == 3621 and fetch(id).status() == 202 and bill_of(id) == 6800
  })
}

// What a condition may hold, with `TAG` for the file's own, and whether that matches the file by
// HTTP's two ways of comparing.
table Tags | text: Str  | is_strong: Bool | is_weak: Bool {
  own      | "TAG"      | true            | true
  listed   | `"x", TAG` | true            | true
  wildcard | "*"        | true            | true
  weakened | "W/TAG"    | false           | true
  other    | `"x"`      | false           | false
}

type Offset = Int where 0 <= it <= 7
type Span = starting(Offset) | between(Offset, more: Offset) | last(Offset)

data Ask { if_match: Tags?, if_none_match: Tags?, if_range: Tags?, range: Span? }

fn Ask.headers(self, tag: Str) -> List<(Text, Text)> {
  var headers = List<(Text, Text)>()
  for (name, sent) in [
    ("if-match", @if_match),
    ("if-none-match", @if_none_match),
    ("if-range", @if_range),
  ] {
    if sent is some(tags) { headers.push((name, tags.text.replace("TAG", tag))) }
  }

  if @range is some(span) {
    headers.push(
      (
        "range",
        match span {
          :starting(first) => "bytes={first}-"
          :between(first, more) => "bytes={first}-{first + more}"
          :last(count) => "bytes=-{count}"
        },
      )
    )
  }

  headers
}

// Returns the status that HTTP calls for, and the bytes to send. A range counts only if the request
// names the file's tag.
fn Ask.answer(self, contents: Str) -> (Int, Text) {
  if @if_match is some(tags) and not tags.is_strong { return (412, "") }
  if @if_none_match is some(tags) and tags.is_weak { return (304, "") }

  span = @range else return (200, contents)
  is_named = if @if_range is some(tags) {
    tags is :own
  } else {
    @if_match is some(:own) | some(:listed)
  }

  if not is_named { return (200, contents) }

  (first, end) = match span {
    :starting(at) => (at, contents.size)
    :between(at, more) => (at, min(at + more + 1, contents.size))
    :last(count) => (max(contents.size - count, 0), contents.size)
  }

  if first < end { (206, contents[first..end]) } else { (416, "") }
}

// The days that a small file takes to reach each class, and the fees for then leaving it.
table Idle | days: Int | fees: Int {
  hot      | 1         | 0
  cool     | 50        | 600
  archive  | 600       | 3179
}

fn check_download(ask: Ask, idle: Idle, has_room: Bool = true) {
  with_server(() => {
    id = store_hello()
    headers = ask.headers(fetch(id).header("etag"))
    pass_days(idle.days)
    (bill, saved) = (bill_of(id), stored_rows())

    (status, bytes) = ask.answer("hello")
    if not has_room { set_disk_fault(:full, optional: true) }
    var reply = fetch(id, headers)
    set_disk_fault(:ok)

    sends_nothing = status is 304 | 412 | 416
    expect says_unsaved(reply) == not (has_room or sends_nothing)
    if sends_nothing or not has_room {
      expect reply.status() == status and stored_rows() == saved and bill_of(id) == bill
      expect sends_nothing or reply.body == bytes
      return
    }

    expect bill_of(id) == bill + idle.fees and last_used(id) == "{time.date(Clock.now())}"
    if idle is :archive {
      expect reply.status() == 202
      move_clock(12h)
      reply = fetch(id, headers)
    }

    expect reply.status() == status and reply.body == bytes
  })
}

test "in any class, a download is a use just when its conditions and range call for bytes" (
  ask: Ask,
  idle: Idle,
) {
  set_time_limit(2m)
  check_download(ask, idle)
}

test "in any class, a download with no room gets its answer at once, and saves nothing" (
  ask: Ask,
  idle: Idle,
) {
  set_time_limit(2m)
  check_download(ask, idle, has_room: false)

  // Most generated conditions call for no bytes, so try the range without them too.
  check_download(Ask { ..ask, if_match: none, if_none_match: none }, idle, has_room: false)
}

// A generated request seldom has a range that counts, so this tries each way of naming the file.
test "a range counts only if the request names the file's tag" {
  set_time_limit(2m)
  tags: List<Tags?> = [none, :own, :listed, :wildcard, :weakened, :other]
  ask = Ask {
    if_match: tags[each(0..tags.size)],
    if_none_match: none,
    if_range: tags[each(0..tags.size)],
    range: each(Span.starting(4), :starting(5), :between(1, 2), :last(0)),
  }

  check_download(ask, each(Idle.cool, :archive))
}

test "a download and a part of one say what they hold, and no cache keeps them" {
  with_server(() => {
    id = store_hello()
    whole = fetch(id)
    tag = whole.header("etag")
    part = fetch(id, [("range", "bytes=1-2"), ("if-range", tag)])
    expect whole.header("content-length") == "5" and part.header("content-range") == "bytes 1-2/5"
    for reply in [whole, part] {
      expect reply.header("accept-ranges") == "bytes"
      expect reply.header("content-disposition").starts_with(`attachment; filename="hello.txt"`)
    }

    for reply in [whole, part, fetch(id, [("if-none-match", tag)])] {
      expect reply.header("etag") == tag and reply.header("cache-control") == "private, no-store"
    }

    expect fetch(id, [("range", "bytes=5-"), ("if-range", tag)]).header("content-range")
      == "bytes */5"
    expect fetch(id, [("if-match", `"x"`)]).text_at("error") == "bad_condition"
    expect fetch(store_file(), [("if-none-match", tag)]).status() == 200
  })
}

test "a download has the content type of its upload" {
  with_server(() => {
    latin = "text/plain; charset=latin1"
    reply =
      owner().with_header("content-type", latin).call_with_bytes("POST", "/files?name=a", [0xe9])
    expect fetch(reply.text_at("id")).header("content-type") == latin
  })
}

test "a download has its content type word for word, unless a browser could run it" {
  with_server(() => {
    for (given, sent) in [
      (`audio/Ogg;codecs="opus"`, `audio/Ogg;codecs="opus"`),
      ("image/svg+xml", "image/svg+xml"),
      ("text/html", "text/plain"),
      ("Text/HTML; charset=latin1", "text/plain; charset=latin1"),
      ("application/javascript", "text/plain"),
      ("text/plain, text/html", "application/octet-stream"),
      ("multipart/mixed; boundary=a", "application/octet-stream"),
    ] {
      upload =
        owner().with_header("content-type", given).call_with_bytes("POST", "/files?name=a", "a")
      reply = fetch(upload.text_at("id"))
      expect reply.header("content-type") == sent
      expect reply.header("content-security-policy").starts_with("sandbox")
    }
  })
}

test "downloads at the same time are one use, and a delete among them is final" {
  with_server(() => {
    (id, doomed) = (store_file(), store_file())
    pass_days(50)
    (statuses, deleted, raced) = simulate(
      only: [],
      () => tasks.all(
        () => tasks.map_index(2, _ => fetch(id).status()),
        () => owner().delete("/files/{doomed}").status(),
        () => fetch(doomed),
      ),
    )

    expect statuses == [200, 200] and deleted == 204
    expect raced.status() == 404 or (raced.status() == 200 and raced.body == "x".repeat(1024))
    expect fetch(doomed).status() == 404
    expect stored_rows("spells").count(row => row.key.contains(id)) == 1
  })
}

// Changes a byte of each stored file that begins with an x.
fn damage_byte(at: Int) {
  scenarios.main_host().edit_disk(disk => {
    for path in disk.files.keys() {
      if path.contains("blobs/") and disk.files[path].starts_with("x") {
        disk.files[path][at] = 'y'
      }
    }
  })
}

test "a download that finds damaged bytes sends none of them, and is still a use" {
  with_server(() => {
    (size, at) = (200_000, each(1, 199_999))
    id = store_file(size: size)
    pass_days(50)
    damage_byte(at)
    reply = fetch(id)
    expect reply.end == if at == 1 { :status(503) } else { :truncated }
    expect not reply.body.contains("xy") and last_used(id) == "2027-04-20"
  })
}

test "on a full disk, a download is a use only if today's is on record" {
  with_server(() => {
    idle = store_file()
    pass_days(50)
    fresh = store_file()
    set_disk_fault(:full)
    expect says_unsaved(fetch(idle)) and class_of(idle) == "cool"
    expect fetch(fresh).status() == 200 and not says_unsaved(fetch(fresh))

    set_disk_fault(:ok)
    expect becomes_true(1m, () => not says_unsaved(fetch(idle)))
    expect class_of(idle) == "hot"
  })
}

test "when the disk has failed, a download whose use can't be saved is refused" {
  with_server(() => {
    id = store_file()
    pass_days(50)
    set_disk_fault(:error)
    for code in ["unsure", "unavailable"] {
      reply = fetch(id)
      expect reply.status() == 503 and reply.text_at("error") == code and not says_unsaved(reply)
    }
  })
}

test "on a full disk, files can still be downloaded and deleted, and both are charged" {
  with_server(() => {
    (kept, doomed) = (store_file(), store_file())
    pass_days(50)
    set_free_bytes(0)
    expect owner().post("/files?name=a.txt", "abc", :text).status() == 507
    expect fetch(kept).body == "x".repeat(1024)
    expect set_instant(kept, true).status() == 507  // Other changes may not use the reserve.
    expect owner().delete("/files/{doomed}").status() == 204

    power_loss()
    start([])
    expect class_of(kept) == "hot" and fetch(doomed).status() == 404
    expect owner().get("/bill/files/{kept}").int_at("total") == 1520
    expect owner().get("/bill/files/{doomed}").int_at("total") == 1120

    set_free_bytes(1_000_000_000)
    expect becomes_true(1m, () => owner().post("/files?name=a.txt", "abc", :text).status() == 201)
  })
}

test "with no room to save a use, an archived file is sent at once and for nothing" {
  with_server(() => {
    id = store_hello()
    pass_days(600)
    set_disk_fault(:full)
    reply = fetch(id)
    expect reply.status() == 200 and reply.body == "hello" and reply.header("use-saved") == "false"
    expect class_of(id) == "archive" and owner().get("/files/{id}").json_at("ready_at") == "null"
    expect bill_of(id) == 3621

    set_disk_fault(:ok)
    charged = fetch(id)
    expect charged.status() == 202 and not says_unsaved(charged) and bill_of(id) == 6800
  })
}

test "a file still comes back once downloads have used up a full disk's reserve" {
  set_time_limit(2m)
  with_server(() => {
    id = store_hello()
    set_free_bytes(0)
    var uses = 0
    loop {
      pass_days(1)
      reply = fetch(id)
      expect reply.status() == 200 and reply.body == "hello" and uses < 10_000
      if says_unsaved(reply) { break }
      uses += 1
    }

    kill()
    start([])
    expect uses > 0 and last_used(id) == "{time.date(Clock.now() - 24h)}"
    expect fetch(id).body == "hello"
  })
}

test "whatever fails, downloads at the same time never get 507, and each says if it was a use" {
  with_server(() => {
    ids = [store_hello(), store_hello()]
    pass_days(50)
    replies = simulate(() => tasks.map(ids, id => fetch(id)))
    for i, reply in replies {
      expect reply.end is not :status(507)
      if reply.end is :status(200) {
        expect reply.body == "hello"
          and bill_of(ids[i]) == if says_unsaved(reply) { 920 } else { 1520 }
      }
    }
  })
}
