// An earlier version wrote this store, and sent the bills beside it. Every later version has to
// open the one and send the other. If this fails, mend the program, and leave both as they are.
import server/scenarios { move_clock, power_loss, start }
import ./scenes { fetch, owner, with_server }

const old_store = embed "../test/old_stores/first/data/"

// Each line has a path and its reply.
const old_bills: Str = embed "../test/old_stores/first/bills.txt"

fn check_old_bills() {
  for line in old_bills.lines() {
    (path, sent) = line.cut(' ')
    expect owner().get(path).body == sent
  }
}

test "what an earlier version charged for a past day is still charged" with scenarios {
  with_server(autostart: false, scene: () => {
    for (name, bytes) in old_store { scenarios.write_file("data/{name}", bytes) }

    // These put the clock years before the store's last day, on it, weeks after it and a century
    // after.
    move_clock(24h * each(-3650, -51, 0, 36_500))
    start([])
    check_old_bills()

    // Using the files under this version adds nothing to those days.
    files = owner().get("/files")
    expect files.int_at("files.size") == 12
    for i in 0..12 {
      id = files.text_at("files.{i}.id")
      expect fetch(id).status() is 200 | 202
      expect owner().delete("/files/{id}").status() == 204
    }

    power_loss()
    start([])
    check_old_bills()
  })
}
