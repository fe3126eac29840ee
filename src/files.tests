import server/scenarios { anonymous, stored_rows }
import ./scenes { owner, with_server }

with scenarios

test "the owner uploads a file, which needs a name" {
  with_server(() => {
    reply = owner().post("/files?name=a.txt", "abc", :text)
    expect reply.status() == 201 and reply.int_at("size") == 3
    expect reply.text_at("sha256").starts_with("ba7816bf")
    expect owner().post("/files", "abc", :text).status() == 400
    expect stored_rows("contents").size == 1
  })
}

test "nobody else can upload" {
  with_server(() => {
    for stranger in [
      anonymous(),
      anonymous().with_header("authorization", "Bearer a-wrong-guess"),
    ] {
      expect stranger.post("/files?name=a.txt", "abc", :text).status() == 401
    }
  })
}
