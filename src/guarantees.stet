// Proofs of what the policy guarantees. Those about its cost are claims of `search.stays`.
part of policy

// A file moves before the extra rent covers it only when a rule in force sends it to that class. It
// never moves to a warmer one, or during a minimum stay.
pub proof fn only_rules_move_early(course: Course, idle: Int) {
  require idle >= 0

  spec today = standing(course, idle)
  spec tomorrow = standing(course, idle + 1)
  claim if moves_early(course, idle) { is_sent(course, tomorrow.tier, idle) }
  claim tomorrow.tier == today.tier
    or (tomorrow.tier.rent < today.tier.rent and today.days_there >= today.tier.min_days)
}

// Once it has seen out both waits, a file that a rule sends is in that class the next day, or in a
// colder one.
pub proof fn rules_are_obeyed(course: Course, tier: Tier, idle: Int) {
  spec today = standing(course, idle)

  require course.tiers.has(tier) and is_sent(course, tier, idle)
  require idle >= collection_days(course.tiers) and today.days_there >= today.tier.min_days

  claim standing(course, idle + 1).tier.rent <= tier.rent

  prices.rents_differ(course.tiers)
}

// Where a file is on a day doesn't depend on the lists that are set, or the names that it's given,
// on that day or later.
pub proof fn later_rules_are_ignored(one: Course, other: Course, idle: Int) {
  require other.prices == one.prices and other.tiers == one.tiers and other.used == one.used
  require one.tracked.agrees_before(other.tracked, one.used + idle)
  claim standing(other, idle) == standing(one, idle)

  if idle > 0 {
    later_rules_are_ignored(one, other, idle - 1)
    names.later_renames_are_ignored(one.tracked.names(), other.tracked.names(), one.used + idle - 1)
    prove every tier in one.tiers {
      is_sent(other, tier, idle - 1) == is_sent(one, tier, idle - 1)
    }
  }
}

// However late in the day a retrieval begins, the file isn't sent down again until a day after it
// has arrived.
pub proof fn is_there_to_collect(course: Course, from: Tier, idle: Int) {
  require course.tiers.has(from) and from.delay_hours > 0
  require (idle - 1) * 24 < from.delay_hours + 24
  claim standing(course, idle).tier == course.tiers[0]

  if idle > 0 { is_there_to_collect(course, from, idle - 1) }
}
