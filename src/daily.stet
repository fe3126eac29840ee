// What's charged for a single day. A bill's line of rent may cover many days, and grows as more go
// by, so claims about a bill's dates and classes are made a day at a time.
import ./bills { Charge, Kind, total_before }
import ./prices { Tier }
import ./schedules { Next, Plan, Stay, idle_on, length }

// One day's share of a line.
pub spec data Item { kind: Kind, class: Int, quantity: Int, price: Int }

pub spec fn share(charge: Charge, day: Int) -> [Item] {
  Charge { kind, class, day: first, quantity, price } = charge
  if kind is :rent {
    if first <= day < first + quantity { [Item { kind, class, quantity: 1, price }] } else { [] }
  } else {
    if day == first and quantity > 0 { [Item { kind, class, quantity, price }] } else { [] }
  }
}

// All that these lines charge for that day.
pub spec fn billed(charges: [Charge], day: Int) -> [Item] {
  charge = charges.last() else return []
  billed(charges[..charges.size - 1], day) + share(charge, day)
}

pub spec fn rent_in(tier: Tier) -> Item {
  Item { kind: :rent, class: tier.class, quantity: 1, price: tier.rent }
}

// The fees for leaving a class after that many days in it.
pub spec fn fees(tier: Tier, days: Int, next: Next) -> [Item] {
  if next is :ends(:still_idle) { return [] }
  moves_up = next is :ends(:used) or (next is :moves_to(other) and other.rent >= tier.rent)
  early = Item { ..rent_in(tier), kind: :early_leave, quantity: tier.min_days - days }
  retrieval = Item { ..rent_in(tier), kind: :retrieval, price: tier.retrieval }
  (if days < tier.min_days { [early] } else { [] })
    + if moves_up and tier.retrieval > 0 { [retrieval] } else { [] }
}

// What a stay owes for its `nth` day. Its fees fall on its last.
pub spec fn stay_owes(stay: Stay, next: Next, nth: Int) -> [Item] {
  (if 1 <= nth <= stay.days { [rent_in(stay.tier)] } else { [] })
    + if nth == stay.days { fees(stay.tier, stay.days, next) } else { [] }
}

pub spec fn schedule_owes(stays: [Stay], next: Next, nth: Int) -> [Item] {
  stay = stays.last() else return []
  before = stays[..stays.size - 1]
  schedule_owes(before, :moves_to(stay.tier), nth) + stay_owes(stay, next, nth - length(before))
}

pub spec fn plan_owes(plan: Plan, day: Int) -> [Item] {
  schedule_owes(plan.stays, :ends(plan.spell.ending), idle_on(plan.spell, day))
}

pub spec fn plans_owe(plans: [Plan], day: Int) -> [Item] {
  plan = plans.last() else return []
  plans_owe(plans[..plans.size - 1], day) + plan_owes(plan, day)
}

// A schedule owes only for its own days, and in its own classes.
pub proof fn schedule_is_contained(stays: [Stay], next: Next, nth: Int) {
  require every stay in stays { stay.days > 0 }
  claim 1 <= nth <= length(stays) or schedule_owes(stays, next, nth) == []
  claim every item in schedule_owes(stays, next, nth) {
    any stay in stays { stay.tier.class == item.class }
  }

  if stays.last() is some(stay) {
    schedule_is_contained(stays[..stays.size - 1], :moves_to(stay.tier), nth)
  }
}

// `at` may be past the end, if none does.
pub proof fn one_plan_owes(plans: [Plan], day: Int, at: Int) {
  require every i, plan in plans { i == at or plan_owes(plan, day) == [] }
  claim plans_owe(plans, day) == if plans.get(at) is some(plan) { plan_owes(plan, day) } else { [] }

  if plans.size > 0 { one_plan_owes(plans[..plans.size - 1], day, at) }
}

// Two bills that charge the same for each day of a period have the same total for it.
pub proof fn days_add_up(one: [Charge], other: [Charge], first: Int, end: Int) {
  require first <= end and every day in first..end { billed(one, day) == billed(other, day) }
  claim total_before(one, end) - total_before(one, first)
    == total_before(other, end) - total_before(other, first)
  decreases end - first

  if end > first {
    days_add_up(one, other, first, end - 1)
    items_add_up(one, end - 1)
    items_add_up(other, end - 1)  // The last day adds the same to both.
  }
}

proof fn items_add_up(charges: [Charge], day: Int) {
  claim total_before(charges, day + 1) - total_before(charges, day)
    == billed(charges, day).sum(item => item.quantity * item.price)

  if charges.size > 0 { items_add_up(charges[..charges.size - 1], day) }
}
