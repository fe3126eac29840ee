// These tests break the rules in `State.rules` on purpose. The routes never do, so nothing else
// would notice if a rule were weakened.
import ./rules { Rule }

const first_day = Date.from_day_number(100)
const used_day = Date.from_day_number(110)
const today = Date.from_day_number(120)

const first_spell = Spell { after: first_day, days: 10, is_instant: false, ending: :used }

const cheaper = PriceList { classes: [prices.Class { name: "free", rent_per_kib_day: 0 }] }

const stored = File {
  first_name: "a",
  size: 1,
  prices: prices.standard,
  is_instant: false,
  uploaded: first_day,
  last_used: used_day,
}

fn cold_at_once() -> Frozen<Rules> { Frozen.of([Rule { class: "cold", idle_days: 0 }]) }

// Returns whether the rules allow this edit today, of a file that has been used once.
fn is_allowed(make_edit: fn(edit State)) -> Bool {
  var before = State { latest_day: today }
  before.files.insert("a", stored)
  before.contents.insert("a", Contents {
    media_type: "text/plain",
    bytes: attachments.fake_file("a"),
  })

  before.spells.insert(("a", first_day), first_spell)
  before.rule_lists.put(used_day, cold_at_once())
  before.new_names.put(("a", used_day), "b")

  var after = copy before, tx = saved_state.fake_tx("owner", today.start_of_day())
  make_edit(edit after)
  saved_state.run_rules(before, after, edit tx)
  tx.broken_rule is none
}

fn may_become(file: File) -> Bool { is_allowed(state => state.files.put("a", file)) }

fn may_delete_on(day: Date) -> Bool {
  is_allowed(state => {
    state.files.put("a", File { ..stored, deleted: day })
    state.contents.remove("a")
  })
}

test "a use is saved with the spell that it ends" {
  used = File { ..stored, last_used: today }
  ended = Spell { ..first_spell, after: used_day }
  expect is_allowed(state => state.save_use("a", used, ended))
  expect not is_allowed(state => state.save_use("a", used, none))
  expect not is_allowed(state => state.save_use("a", stored, ended))
  expect not is_allowed(state => state.save_use("a", used, Spell { ..ended, days: 9 }))
}

test "the past never changes" {
  expect not may_become(File { ..stored, prices: cheaper })
  expect not may_become(File { ..stored, first_name: "b" })
  expect not may_become(File { ..stored, size: 2 })
  expect not may_become(File { ..stored, uploaded: used_day })
  expect not may_become(File { ..stored, is_instant: true })
  expect may_delete_on(today) and not may_delete_on(used_day)
  expect not is_allowed(state => state.spells.remove(("a", first_day)))
  expect not is_allowed(state => {
    state.files.remove("a")
    state.contents.remove("a")
  })
}

test "only today's list of rules can be set" {
  expect is_allowed(state => state.rule_lists.put(today, cold_at_once()))
  expect not is_allowed(state => state.rule_lists.put(first_day, cold_at_once()))
  expect not is_allowed(state => state.rule_lists.put(used_day, Frozen.of([])))
  expect not is_allowed(state => state.rule_lists.remove(used_day))
}

test "a file can be renamed only as of today, and not once it's deleted" {
  expect is_allowed(state => state.rename("a", stored, "c", today))
  expect not is_allowed(state => state.rename("a", stored, "c", first_day))
  expect not is_allowed(state => state.rename("a", stored, "c", used_day))
  expect not is_allowed(state => state.new_names.remove(("a", used_day)))
  expect not is_allowed(state => state.rename("unknown", stored, "c", today))
  expect not is_allowed(state => {
    state.files.put("a", File { ..stored, deleted: today })
    state.contents.remove("a")
    state.rename("a", stored, "c", today)
  })
}

test "a file has the same contents until it's deleted" {
  other = Contents { media_type: "text/plain", bytes: attachments.fake_file("b") }
  expect not is_allowed(state => state.contents.put("a", other))
  expect not is_allowed(state => state.contents.remove("a"))
  expect not may_become(File { ..stored, deleted: today })
}

fn may_upload(file: File) -> Bool {
  is_allowed(state => {
    state.files.insert("b", file)
    state.contents.insert("b", Contents {
      media_type: "text/plain",
      bytes: attachments.fake_file("b"),
    })
  })
}

test "a new file has today's date and prices, and the size of its contents" {
  size = attachments.fake_file("b").blob.size
  new = File { ..stored, size, uploaded: today, last_used: today }
  expect may_upload(new)
  expect not may_upload(File { ..new, size: size + 1 })
  expect not may_upload(File { ..new, prices: cheaper })
  expect not may_upload(File { ..new, uploaded: used_day })
  expect not may_upload(File { ..new, last_used: used_day })
}

test "an instant file is never made to wait" {
  waiting = File { ..stored, last_used: today, ready_at: today.start_of_day() + 1h }
  ended = Spell { ..first_spell, after: used_day }
  expect is_allowed(state => state.save_use("a", waiting, ended))
  expect not is_allowed(state => state.save_use("a", File { ..waiting, is_instant: true }, ended))
}
