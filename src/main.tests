import server/access_test { Customer }
import server/request_search
import server/scenarios { anonymous, fill_in_path, served_routes }
import server/two_worlds
import ./scenes { fetch, owner, store_file, with_server }

// The server has one owner, so all of the search's customers are that person.
fn set_up(name: Str) -> Customer {
  (id, _) = (store_file("name={name}"), store_file("name={name}&instant=true"))
  _ = owner().put(
    "/prices",
    `{"classes":[{"name":"hot","rent_per_kib_day":9},{"name":"tape","rent_per_kib_day":1,"delay_hours":2}]}`,
  )
  _ = store_file("name={name}")
  _ = owner().post("/skip", `{"days":3}`)
  _ = fetch(id)
  Customer { people: [owner()] }
}

// This sends thousands of generated requests, and moves the clock and restarts the server among
// them.
test "no sequence of requests breaks a rule or gets a 500" (seed: request_search.Seed)
    with scenarios {
  request_search.run(scene => with_server(scene, allows_skip: true), seed, set_up)
}

fn strangers() -> List<scenarios.TestClient> {
  [anonymous(), scenarios.as_user("guesser").with_header("authorization", "Bearer a-wrong-guess")]
}

test "every route but the health check refuses a stranger" with scenarios {
  with_server(() => {
    id = store_file()
    for (method, pattern) in served_routes() {
      for path in fill_in_path(pattern, [id]) {
        for stranger in strangers() {
          expect stranger.call(method, path, "").status()
            == if path == "/healthz" { 200 } else { 401 }
        }
      }
    }
  })
}

test "a stranger can't tell that a file exists" with scenarios {
  set_time_limit(5m)
  two_worlds.run(
    scene => with_server(scene),
    worlds => {
      _ = worlds.secretly(
        owner: owner(),
        outsiders: strangers(),
        () => owner().post("/files?name=diary", "abc", :text),
      )
    },
  )
}
