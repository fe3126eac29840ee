import server/scenarios { Reply, anonymous }
import ./scenes { fetch, owner, pass_days, store_file, with_server }

with scenarios

fn refuses_name(reply: Reply, name: Str) -> Bool {
  reply.status() == 400
    and reply.text_at("error") == "unknown_name"
    and reply.text_at("field") == name
}

test "an upload with a misspelled or unescaped query stores nothing" {
  with_server(() => {
    expect refuses_name(owner().post("/files?name=a&Instant=true", "hello", :text), "Instant")
    expect refuses_name(owner().post("/files?name=Q&A.pdf", "hello", :text), "A.pdf")
    expect owner().get("/files").int_at("files.size") == 0
    expect owner().get("/bill").int_at("total") == 0

    reply = owner().post("/files?name=Q%26A.pdf&&inst%61nt=true&", "hello", :text)
    expect reply.status() == 201
    expect reply.text_at("name") == "Q&A.pdf" and reply.json_at("instant") == "true"
  })
}

test "a change with an unknown query name isn't made" {
  with_server(allows_skip: true, scene: () => {
    id = store_file()
    prices = owner().get("/prices").body
    _ = owner().post("/skip", `{"days":50}`)

    flat = `{"classes":[{"name":"flat","rent_per_kib_day":7}]}`
    expect refuses_name(owner().get("/files/{id}/contents?v=2"), "v")
    expect refuses_name(owner().delete("/files/{id}?dry_run=true"), "dry_run")
    expect refuses_name(owner().patch("/files/{id}?x=1", `{"instant":true}`), "x")
    expect refuses_name(owner().put("/prices?x", flat), "x")
    expect refuses_name(owner().post("/skip?days=1", `{"days":1}`), "days")

    expect owner().post("/skip", `{"days":0}`).text_at("today") == "2027-04-20"
    expect owner().get("/prices").body == prices
    file = owner().get("/files/{id}")
    expect file.json_at("instant") == "false" and file.text_at("class") == "cool"
    expect owner().get("/bill").int_at("total") == 920
  })
}

test "a report refuses a filter that it doesn't have" {
  with_server(() => {
    id = store_file()
    pass_days(50)
    _ = fetch(id)
    expect refuses_name(owner().get("/bill?to=2027-03-10"), "to")
    expect refuses_name(owner().get("/bill?limit=1"), "limit")
    expect refuses_name(owner().get("/hindsight?from=2027-03-01&through=2027-03-10"), "from")
    expect refuses_name(owner().get("/files?class=cold"), "class")

    expect owner().get("/bill?through=2027-03-10").int_at("total") == 200
    page = owner().get("/bill/files?from=2027-03-01&through=2027-03-10&limit=1&cursor=")
    expect page.int_at("files.size") == 1 and page.int_at("files.0.total") == 200
  })
}

test "a stranger gets 401 before the query is read, and the health check takes any" {
  with_server(() => {
    expect anonymous().get("/bill?to=1").status() == 401
    expect anonymous().get("/healthz?x=1").status() == 200
    expect owner().get("/healthz?x=1").status() == 200
  })
}
