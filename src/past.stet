// Proofs that what was charged for a past day never changes.
part of state

// `State.rules` proves this of every change and every id, and the rest of this file shows what it
// means for the bills.
spec fn file_keeps_its_past(before: State, after: State, id: Text) -> Bool {
  today = after.latest_day
  was = before.files.row(id) else return (after.files.row(id)?.uploaded else today) == today
  now = after.files.row(id) else return false
  (now == was or only_today_differs(was, now, after.spells.row((id, was.last_used)), today))
    and every day: Date {
      if before.spells.row((id, day)) is some(spell) { after.spells.row((id, day)) == spell }
    }
}

// It proves these two of every change too.
spec fn rules_keep_their_past(before: State, after: State) -> Bool {
  every day: Date {
    day == after.latest_day or after.rule_lists.row(day) == before.rule_lists.row(day)
  }
}

spec fn names_keep_their_past(before: State, after: State) -> Bool {
  every key: (Text, Date) {
    key.1 == after.latest_day or after.new_names.row(key) == before.new_names.row(key)
  }
}

// The spec of `continues`, in state.stet, which is the check that runs on each change. They're kept
// apart so that one slip can't change both.
spec fn only_today_differs(was: File, now: File, ended: Spell?, today: Date) -> Bool {
  was.deleted is none
    and (now.deleted else today) == today
    and now.first_name == was.first_name
    and now.size == was.size
    and now.prices == was.prices
    and now.uploaded == was.uploaded
    and if now.last_used == was.last_used {
      now.is_instant == was.is_instant or now.last_used == today
    } else {
      now.last_used == today
        and ended is some(spell)
        and spell.after == was.last_used
        and spell.is_instant == was.is_instant
        and spell.last_day() == today.day_number()
    }
}

spec fn charge_the_same(one: Bill, other: Bill) -> Bool {
  other.total == one.total
    and every day: Int { billed(other.charges, day) == billed(one.charges, day) }
}

// A file's bill is worked out on the day `then`. Any change is made on that day or after it, and
// the bill is worked out again on the day `later`. Each day before `then` has the same charges in
// both.
pub proof fn past_bills_never_change(
  before: State,
  after: State,
  id: Text,
  then: Date,
  later: Date,
  period: Period,
) {
  require file_keeps_its_past(before, after, id) and rules_keep_their_past(before, after)
  require names_keep_their_past(before, after)
  require period.last < then.day_number() and then <= after.latest_day <= later
  claim if before.files.row(id) is some(was) {
    after.files.row(id) is some(now)
      and if before.bill(before.track(id, was), then, period) returns first
          and after.bill(after.track(id, now), later, period) returns second {
            charge_the_same(first, second)
          }
  }

  if before.files.row(id) is some(was)
      and after.files.row(id) is some(now)
      and before.history(before.track(id, was), then, was.prices) returns earlier
      and after.history(after.track(id, now), later, now.prices) returns next {
    history_goes_on(before, after, id, was, now, then, later)
    bills_agree(earlier, next, then.day_number(), period)
  }
}

// Nor does a new file add anything to a past day.
pub proof fn new_files_have_no_past(
  before: State,
  after: State,
  id: Text,
  later: Date,
  period: Period,
) {
  require file_keeps_its_past(before, after, id) and before.files.row(id) is none
  require period.last < after.latest_day.day_number()
  claim if after.files.row(id) is some(file)
      and after.bill(after.track(id, file), later, period) returns bill {
    bill.total == 0
  }

  if after.files.row(id) is some(file)
      and after.history(after.track(id, file), later, file.prices) returns history
      and history.bill() returns whole {
    prove every day in period.first..period.last + 1 { billed(whole.charges, day) == [] } by {
      histories.rent_is_owed_once(history, day)
    }

    daily.days_add_up(whole.charges, [], period.first, period.last + 1)
  }
}

// Whatever a change does to the rules and the names, a file's bill has the same charges for the day
// of the change and for each earlier one, whenever it's worked out. `first` is its bill with the
// rules and names as they were, and `second` with them as they are.
pub proof fn new_rules_and_names_start_tomorrow(
  before: State,
  after: State,
  id: Text,
  file: File,
  billed_on: Date,
  period: Period,
) {
  require rules_keep_their_past(before, after) and names_keep_their_past(before, after)
  require period.last <= after.latest_day.day_number()
  claim if after.bill(before.track(id, file), billed_on, period) returns first
      and after.bill(after.track(id, file), billed_on, period) returns second {
    charge_the_same(first, second)
  }

  timelines_agree(before, after)
  if after.history(before.track(id, file), billed_on, file.prices) returns earlier
      and after.history(after.track(id, file), billed_on, file.prices) returns next {
    names_agree(before, after, id, earlier.tracked.names(), next.tracked.names())
    prove every spell in earlier.spells { next.spells.has(spell) }
    bills_agree(earlier, next, period.last + 1, period)
  }
}

// Two histories that differ only from the day `open` on have the same bill for a period before it.
proof fn bills_agree(earlier: History, next: History, open: Int, period: Period) {
  require earlier.leads_to(next, open) and period.last < open
  claim if earlier.bill().within(period) returns first
      and next.bill().within(period) returns second {
    charge_the_same(first, second)
  }

  if earlier.bill() returns first and next.bill() returns second {
    prove every day in period.first..period.last + 1 {
      billed(first.charges, day) == billed(second.charges, day)
    } by {
      histories.past_days_owe_the_same(earlier, next, open, day)
    }

    daily.days_add_up(first.charges, second.charges, period.first, period.last + 1)
  }
}

proof fn names_agree(before: State, after: State, id: Text, earlier: Names, next: Names) {
  require names_keep_their_past(before, after) and next.first == earlier.first
  require before.has_renames(id, earlier.renames) and after.has_renames(id, next.renames)
  claim earlier.agree_before(next, after.latest_day.day_number())
}

proof fn timelines_agree(before: State, after: State) {
  require rules_keep_their_past(before, after)
  claim if before.timeline() returns earlier and after.timeline() returns next {
    rules.agree_before(earlier.value, next.value, after.latest_day.day_number())
  }
}

proof fn history_goes_on(
  before: State,
  after: State,
  id: Text,
  was: File,
  now: File,
  then: Date,
  later: Date,
) {
  require file_keeps_its_past(before, after, id) and then <= after.latest_day <= later
  require rules_keep_their_past(before, after) and names_keep_their_past(before, after)
  require before.files.row(id) == was and after.files.row(id) == now
  claim if before.history(before.track(id, was), then, was.prices) returns earlier
      and after.history(after.track(id, now), later, now.prices) returns next {
    earlier.leads_to(next, then.day_number())
  }

  timelines_agree(before, after)
  prove then.day_number() <= after.latest_day.day_number() <= later.day_number()
  if before.history(before.track(id, was), then, was.prices) returns earlier
      and after.history(after.track(id, now), later, now.prices) returns next {
    // The spells that had ended are still saved. This step makes the next one quick.
    prove every key: (Text, Date) {
      if key.0 == id and before.spells.row(key) is some(spell) { next.spells.has(spell) }
    }

    prove every spell in earlier.spells { spell == earlier.spells.last() or next.spells.has(spell) }
    prove if after.spells.row((id, was.last_used)) is some(ended) { next.spells.has(ended) }
    names_agree(before, after, id, earlier.tracked.names(), next.tracked.names())
  }
}
