// Lemmas that find what a file's plans owe for one day.
part of histories

spec fn has_no_empty_stay(plans: [Plan]) -> Bool {
  every plan in plans {
    every stay in plan.stays { stay.days > 0 }
  }
}

// A day is charged by the plan for its own spell, and no other.
proof fn own_plan_owes(history: History, plans: [Plan], day: Int) {
  require could_follow(history, plans) and has_no_empty_stay(plans)
  claim (any spell in history.spells { covers(spell, day) }) or plans_owe(plans, day) == []
  claim every at, spell in history.spells {
    if covers(spell, day) {
      plans_owe(plans, day) == plan_owes(plans[at], day) and day > history.uploaded.day_number()
    }
  }

  schedules.spells_are_apart(history.spells)
  prove every plan in plans { covers(plan.spell, day) or plan_owes(plan, day) == [] } by {
    daily.schedule_is_contained(plan.stays, :ends(plan.spell.ending), idle_on(plan.spell, day))
  }

  own = history.spells.find_where(spell => covers(spell, day)) else plans.size
  daily.one_plan_owes(plans, day, own)
}

proof fn timely_schedule_owes(stays: [Stay], course: Course, next: Next, idle: Int) {
  require policy.is_timely(stays, course) and 1 <= idle <= length(stays)
  require every stay in stays { stay.days > 0 }

  spec file = policy.standing(course, idle)
  claim schedule_owes(stays, next, idle)
    == [rent_in(file.tier)]
      + if idle == length(stays) { fees(file.tier, file.days_there, next) } else { [] }

  (before, last) = (stays[..stays.size - 1], stays[stays.size - 1])
  if idle <= length(before) {
    timely_schedule_owes(before, course, :moves_to(last.tier), idle)
  } else {
    daily.schedule_is_contained(before, :moves_to(last.tier), idle)
  }
}

proof fn timely_plans_owe(history: History, plans: [Plan], day: Int) {
  require could_follow(history, plans) and has_no_empty_stay(plans)
  require every plan in plans { policy.is_timely(plan.stays, history.course(plan.spell)) }
  claim plans_owe(plans, day)
    == if day == history.uploaded.day_number() { [] } else { history.owes(day) }

  own_plan_owes(history, plans, day)
  if history.spells.find_where(spell => covers(spell, day)) is some(at) {
    Plan { spell, stays } = plans[at]
    timely_schedule_owes(stays, history.course(spell), :ends(spell.ending), idle_on(spell, day))
  }
}

proof fn plans_respect_marks(history: History, plans: [Plan], day: Int) {
  require could_follow(history, plans) and has_no_empty_stay(plans)
  claim every at, spell in history.spells {
    if spell.is_instant and covers(spell, day) {
      day > history.uploaded.day_number() and every item in plans_owe(plans, day) {
        any tier in history.instant_tiers { tier.class == item.class }
      }
    }
  } by {
    own_plan_owes(history, plans, day)
    daily.schedule_is_contained(plans[at].stays, :ends(spell.ending), idle_on(spell, day))
  }
}

proof fn own_spell_owes(history: History, spell: Spell, day: Int) {
  require history.spells.has(spell) and covers(spell, day)
  claim history.owes(day) == spell_owes(spell, history.course(spell), day)

  schedules.spells_are_apart(history.spells)
}
