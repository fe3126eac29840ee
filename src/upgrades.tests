// Earlier versions wrote these stores, and sent the bills beside them. Every later version has to
// open the one and send the other. If this fails, mend the program, and leave both as they are.
import server/scenarios { move_clock, power_loss, start }
import ./scenes { fetch, owner, rename, rule, set_rules, with_server }

const first_store = embed "../test/old_stores/first/data/"
const ruled_store = embed "../test/old_stores/with_rules/data/"
const renamed_store = embed "../test/old_stores/with_renames/data/"

// Each line has a path and its reply.
const first_bills: Str = embed "../test/old_stores/first/bills.txt"
const ruled_bills: Str = embed "../test/old_stores/with_rules/bills.txt"
const renamed_bills: Str = embed "../test/old_stores/with_renames/bills.txt"

fn check_old_bills(old_bills: Str) {
  for line in old_bills.lines() {
    (path, sent) = line.cut(' ')
    expect owner().get(path).body == sent
  }
}

test "what an earlier version charged for a past day is still charged" with scenarios {
  (old_store, old_bills, rule_count) = [
    (first_store[..], first_bills, 0),
    (ruled_store[..], ruled_bills, 2),
    (renamed_store[..], renamed_bills, 2),
  ][each(0..3)]

  with_server(autostart: false, scene: () => {
    for (name, bytes) in old_store { scenarios.write_file("data/{name}", bytes) }

    // These put the clock years before the store's last day, on it, weeks after it and a century
    // after.
    move_clock(24h * each(-3650, -51, 0, 36_500))
    start([])
    check_old_bills(old_bills)

    expect owner().get("/rules").int_at("rules.size") == rule_count

    // Setting rules, and using and renaming the files under this version add nothing to those days.
    set_rules([rule("cold", 0), rule("deep", 0)])
    files = owner().get("/files")
    expect files.int_at("files.size") == 12
    for i in 0..12 {
      id = files.text_at("files.{i}.id")
      expect rename(id, "standard-used").status() == 200
      check_old_bills(old_bills.lines().filter(line => line.starts_with("/bill?")).join("\n"))
      expect rename(id, files.text_at("files.{i}.name")).status() == 200
      expect fetch(id).status() is 200 | 202
      expect owner().delete("/files/{id}").status() == 204
    }

    power_loss()
    start([])
    check_old_bills(old_bills)
  })
}
