import server/scenarios { Reply, anonymous, served_routes, stored_rows }
import ./scenes {
  fetch, flat_prices, owner, pass_days, refuses, store_file, store_hello, with_server,
}

with scenarios

fn refuses_name(reply: Reply, name: Str) -> Bool {
  reply.status() == 400
    and reply.text_at("error") == "unknown_name"
    and reply.text_at("field") == name
}

test "an upload with a misspelled or unescaped query stores nothing" {
  with_server(() => {
    expect refuses_name(owner().post("/files?name=a&Instant=true", "hello", :text), "Instant")
    expect refuses_name(owner().post("/files?name=Q&A.pdf", "hello", :text), "A.pdf")
    expect owner().get("/files").int_at("files.size") == 0
    expect owner().get("/bill").int_at("total") == 0

    reply = owner().post("/files?name=Q%26A.pdf&&inst%61nt=true&", "hello", :text)
    expect reply.status() == 201
    expect reply.text_at("name") == "Q&A.pdf" and reply.json_at("instant") == "true"
  })
}

test "a plus in a query is a space, unless it's escaped" {
  with_server(() => {
    expect owner().post("/files?name=C++.pdf", "hello", :text).text_at("name") == "C  .pdf"
    expect owner().post("/files?name=C%2B%2B.pdf", "hello", :text).text_at("name") == "C++.pdf"
  })
}

test "a change with an unknown query name isn't made" {
  with_server(allows_skip: true, scene: () => {
    id = store_file()
    prices = owner().get("/prices").body
    _ = owner().post("/skip", `{"days":50}`)

    expect refuses_name(owner().get("/files/{id}/contents?v=2"), "v")
    expect refuses_name(owner().delete("/files/{id}?dry_run=true"), "dry_run")
    expect refuses_name(owner().patch("/files/{id}?x=1", `{"instant":true}`), "x")
    expect refuses_name(owner().put("/prices?x", flat_prices()), "x")
    expect refuses_name(owner().post("/skip?days=1", `{"days":1}`), "days")

    expect owner().post("/skip", `{"days":0}`).text_at("today") == "2027-04-20"
    expect owner().get("/prices").body == prices
    file = owner().get("/files/{id}")
    expect file.json_at("instant") == "false" and file.text_at("class") == "cool"
    expect owner().get("/bill").int_at("total") == 920
  })
}

test "a report refuses a filter that it doesn't have" {
  with_server(() => {
    id = store_file()
    pass_days(50)
    _ = fetch(id)
    expect refuses_name(owner().get("/bill?to=2027-03-10"), "to")
    expect refuses_name(owner().get("/bill?limit=1"), "limit")
    expect refuses_name(owner().get("/hindsight?from=2027-03-01&through=2027-03-10"), "from")
    expect refuses_name(owner().get("/files?class=cold"), "class")

    expect owner().get("/bill?through=2027-03-10").int_at("total") == 200
    page = owner().get("/bill/files?from=2027-03-01&through=2027-03-10&limit=1&cursor=")
    expect page.int_at("files.size") == 1 and page.int_at("files.0.total") == 200
  })
}

test "an empty date is refused, and one that's left out leaves that end open" {
  with_server(() => {
    id = store_hello()
    pass_days(3)
    for query in ["from=", "from", "from=&through="] {
      expect refuses(owner().get("/bill?{query}"), "from")
    }

    for path in ["/bill/files", "/bill/files/{id}"] {
      expect refuses(owner().get("{path}?through="), "through")
    }

    expect owner().get("/bill").int_at("total") == 80
    expect owner().get("/files?cursor=").text_at("files.0.id") == id
  })
}

test "a stranger gets 401 before the query is read, and the health check takes any" {
  with_server(() => {
    expect anonymous().get("/bill?to=1").status() == 401
    expect anonymous().get("/healthz?x=1").status() == 200
    expect owner().get("/healthz?x=1").status() == 200
  })
}

test "an unknown name is refused after a bad path or method, and before a bad id, value or body" {
  with_server(() => {
    expect anonymous().get("/nothing?x=1").status() == 404
    expect anonymous().delete("/bill?x=1").status() == 405
    expect refuses_name(owner().get("/files/nothing?x=1"), "x")
    expect refuses_name(owner().get("/bill?from=bad&x=1"), "x")
    expect refuses_name(owner().put("/rules?x=1", `{`), "x")
  })
}

test "a value with no name is refused" {
  with_server(() => {
    expect owner().post("/files?name=a&=true", "hello", :text).text_at("error") == "unknown_name"
  })
}

test "HEAD takes the same query names as GET" {
  with_server(() => {
    for path in ["/files", "/hindsight/files"] {
      expect owner().call("HEAD", "{path}?limit=1&cursor=", "").status() == 200
      expect owner().call("HEAD", "{path}?from=2027-03-01", "").status() == 400
    }
  })
}

// The names that README.md gives each route. Any other route, even a new one, takes none.
fn documented_names(route: Str) -> List<Text> {
  match route {
    "POST /files" => ["name", "instant"]
    "GET /bill" | "GET /bill/files/:id" => ["from", "through"]
    "GET /bill/files" => ["from", "through", "limit", "cursor"]
    "GET /files" | "GET /hindsight/files" | "POST /replay/files" => ["limit", "cursor"]
    else => []
  }
}

table Word | value: Str {
  name     | "a"
  instant  | "true"
  from     | "2027-03-01"
  through  | "2027-03-10"
  limit    | "1"
  cursor   | ""
}

type OtherName = Text where it.size > 0
type QueryName = word(Word) | capitals(Word) | other(OtherName)
data Piece { name: QueryName, has_value: Bool, is_escaped: Bool, follows_empty_piece: Bool }

fn Piece.decoded_name(self) -> Text {
  match @name {
    :word(word) => word.name
    :capitals(word) => word.name.upper_ascii()
    :other(name) => name
  }
}

fn Piece.encoded(self) -> Text {
  name = @decoded_name()
  var text: Text = if @follows_empty_piece { "&" } else { "" }
  text += if @is_escaped {
    name.bytes.map(byte => "%{byte.hex(2)}").join("")
  } else {
    name.percent_encode()
  }

  if @has_value {
    text += "={if @name is :word(word) { word.value } else { "1" }}"
  }

  text
}

// A body that the route would act on.
fn good_body(route: Str) -> Text {
  match route {
    "POST /files" => "hello"
    "PATCH /files/:id" => `{"instant":true}`
    "PUT /rules" => `{"rules":[{"class":"cool","idle_days":3650}]}`
    "POST /skip" => `{"days":1}`
    _ if route.starts_with("P") => flat_prices()
    else => ""
  }
}

// Sends the query to every route, at a time when a use would cost a fee and a bill would save a new
// date.
fn check_every_route(pieces: [Piece]) {
  query = pieces.map(piece => piece.encoded()).join("&")
  with_server(allows_skip: true, scene: () => {
    for (method, pattern) in served_routes() {
      if pattern == "/healthz" { continue }
      route = "{method} {pattern}"
      target = "{pattern.replace(":id", store_file())}?{query}"
      pass_days(50)

      saved = stored_rows()
      expect anonymous().call(method, target, good_body(route)).status() == 401
      reply = owner().call(method, target, good_body(route))
      names = pieces.map(piece => piece.decoded_name())
      if names.first_where(name => not documented_names(route).has(name)) is some(unknown) {
        expect refuses_name(reply, unknown)
        expect stored_rows() == saved
      } else {
        expect not reply.contains("unknown_name")
      }
    }
  })
}

test "each route takes its own query names, and no other route's" {
  name = QueryName.word(each(Word.all))
  check_every_route([
    Piece { name, has_value: true, is_escaped: false, follows_empty_piece: false },
  ])
}

test "every route refuses the first query name that it doesn't take, and saves nothing" (
  pieces: List<Piece>,
) {
  set_time_limit(5m)
  check_every_route(pieces)
}

// An empty cursor asks for the first page. Any other value that's empty was meant to be something.
test "every route refuses an empty value for any name but the cursor, and saves nothing" {
  with_server(() => {
    id = store_file()
    pass_days(50)
    saved = stored_rows()
    (ending, has_others) = (each("=", ""), each(false, true))
    for (method, pattern) in served_routes() {
      route = "{method} {pattern}"
      taken = Word.all.filter(word => documented_names(route).has(word.name))
      for empty in taken.filter(word => word is not :cursor) {
        others = taken.filter(word => word != empty and (has_others or word is :name))
        pieces = others.map(word => "{word.name}={word.value}") + ["{empty.name}{ending}"]
        target = "{pattern.replace(":id", id)}?{pieces.join("&")}"
        expect refuses(owner().call(method, target, good_body(route)), empty.name)
      }
    }

    expect stored_rows() == saved
  })
}
