// Which downloads count as a use, and what each of them sends.
import server/scenarios { kill, start }
import ./scenes { bill_of, class_of, fetch, owner, pass_days, rename, store_hello, with_server }

with scenarios

fn last_used(id: Str) -> Text { owner().get("/files/{id}").text_at("last_used") }

fn waits() -> Int { owner().get("/hindsight").int_at("waits") }

fn ask_for_nothing(id: Str, tag: Str) {
  expect fetch(id, [("if-none-match", tag)]).status() == 304
  expect fetch(id, [("if-match", `"x"`)]).status() == 412
  expect fetch(id, [("range", "bytes=100-"), ("if-range", tag)]).status() == 416
}

test "a download that sends nothing is free, and one that sends a part is a use" {
  with_server(() => {
    id = store_hello()
    tag = fetch(id).header("etag")
    pass_days(50)
    ask_for_nothing(id, tag)
    expect class_of(id) == "cool" and last_used(id) == "2027-03-01" and bill_of(id) == 920

    part = fetch(id, [("range", "bytes=2-"), ("if-range", tag)])
    expect part.status() == 206 and part.body == "llo" and bill_of(id) == 1520
  })
}

test "a tag outlasts a rename and a restart, and checking it starts no retrieval" {
  with_server(() => {
    id = store_hello()
    tag = fetch(id).header("etag")
    expect rename(id, "other.txt").status() == 200
    kill()
    start([])
    pass_days(600)
    ask_for_nothing(id, tag)
    expect class_of(id) == "archive" and bill_of(id) == 3621 and waits() == 0

    expect fetch(id, [("if-none-match", `"x"`)]).status() == 202
    expect bill_of(id) == 6800 and waits() == 1
  })
}
