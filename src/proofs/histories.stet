// Lemmas that find what a file's plans owe for one day.
part of histories

spec fn has_no_empty_stay(plans: [Plan]) -> Bool {
  every plan in plans {
    every stay in plan.stays { stay.days > 0 }
  }
}

// A day is charged by the plan for its own spell, and no other.
proof fn own_plan_owes(history: History, plans: [Plan], day: Int) {
  require could_follow(history, plans) and has_no_empty_stay(plans)
  claim (any spell in history.spells { covers(spell, day) }) or plans_owe(plans, day) == []
  claim every at, spell in history.spells {
    if covers(spell, day) {
      plans_owe(plans, day) == plan_owes(plans[at], day) and day > history.uploaded.day_number()
    }
  }

  schedules.spells_are_apart(history.spells)
  prove every plan in plans { covers(plan.spell, day) or plan_owes(plan, day) == [] } by {
    daily.schedule_is_contained(plan.stays, :ends(plan.spell.ending), idle_on(plan.spell, day))
  }

  own = history.spells.find_where(spell => covers(spell, day)) else plans.size
  daily.one_plan_owes(plans, day, own)
}

proof fn timely_schedule_owes(stays: [Stay], course: Course, next: Next, idle: Int) {
  require policy.is_timely(stays, course) and 1 <= idle <= length(stays)
  require every stay in stays { stay.days > 0 }

  spec file = policy.standing(course, idle)
  claim schedule_owes(stays, next, idle)
    == [rent_in(file.tier)]
      + if idle == length(stays) { fees(file.tier, file.days_there, next) } else { [] }

  (before, last) = (stays[..stays.size - 1], stays[stays.size - 1])
  if idle <= length(before) {
    timely_schedule_owes(before, course, :moves_to(last.tier), idle)
  } else {
    daily.schedule_is_contained(before, :moves_to(last.tier), idle)
  }
}

proof fn timely_plans_owe(history: History, plans: [Plan], day: Int) {
  require could_follow(history, plans) and has_no_empty_stay(plans)
  require every plan in plans { policy.is_timely(plan.stays, history.course(plan.spell)) }
  claim plans_owe(plans, day)
    == if day == history.uploaded.day_number() { [] } else { history.owes(day) }

  own_plan_owes(history, plans, day)
  if history.spells.find_where(spell => covers(spell, day)) is some(at) {
    Plan { spell, stays } = plans[at]
    timely_schedule_owes(stays, history.course(spell), :ends(spell.ending), idle_on(spell, day))
  }
}

proof fn plans_respect_marks(history: History, plans: [Plan], day: Int) {
  require could_follow(history, plans) and has_no_empty_stay(plans)
  claim every at, spell in history.spells {
    if spell.is_instant and covers(spell, day) {
      day > history.uploaded.day_number() and every item in plans_owe(plans, day) {
        any tier in history.instant_tiers { tier.class == item.class }
      }
    }
  } by {
    own_plan_owes(history, plans, day)
    daily.schedule_is_contained(plans[at].stays, :ends(spell.ending), idle_on(spell, day))
  }
}

proof fn own_spell_owes(history: History, spell: Spell, day: Int) {
  require history.spells.has(spell) and covers(spell, day)
  claim history.owes(day) == spell_owes(spell, history.course(spell), day)

  schedules.spells_are_apart(history.spells)
}

proof fn timely_plans_wait(history: History, plans: [Plan]) {
  require could_follow(history, plans)
  require every plan in plans { policy.is_timely(plan.stays, history.course(plan.spell)) }
  claim plans.count(ends_in_wait) == history.spells.count(spell => history.waits_after(spell))

  prove every at, spell in history.spells { ends_in_wait(plans[at]) == history.waits_after(spell) }
}

// Whether the two spells began alike, and nothing sets them apart by the end of that day.
spec fn agree_on(spell: Spell, longer: Spell, day: Int) -> Bool {
  longer == spell
    or (longer.after == spell.after
      and longer.is_instant == spell.is_instant
      and min(spell.last_day(), longer.last_day()) > day)
}

proof fn spells_owe_the_same(one: Course, other: Course, spell: Spell, longer: Spell, day: Int) {
  require agree_on(spell, longer, day) and one.tracked.agrees_before(other.tracked, day)
  require other.prices == one.prices
    and other.tiers == one.tiers
    and other.used == one.used
    and one.used == spell.after.day_number()
  claim spell_owes(longer, other, day) == spell_owes(spell, one, day)

  policy.later_rules_are_ignored(one, other, idle_on(spell, day))
}
