// Lemmas that carry the day-by-day policy over the days that the search skips.
part of search

// Whether the policy goes on from this place, on the night after that many idle days.
spec fn is_on_course(place: Place, course: Course, idle: Int) -> Bool {
  standing(course, idle + 1) == next_day(still_there(place, idle), course)
}

// The policy leaves a file where it is for as long as no move is due.
proof fn policy_waits(place: Place, course: Course, until: Int) {
  require is_on_course(place, course, place.since) and until >= place.since
  require every idle in place.since..until {
    every tier in course.tiers { not is_due(still_there(place, idle), tier, course) }
  }

  claim is_on_course(place, course, until)
  claim every idle in place.since + 1..=until { standing(course, idle) == still_there(place, idle) }
  decreases until

  if until > place.since { policy_waits(place, course, until - 1) }
}

// A file that has moved to the coldest class that's due has no further to go that night.
proof fn policy_moves(file: Standing, course: Course, to: Tier) {
  require course.tiers.has(to) and is_due(file, to, course)
  require every tier in course.tiers {
    if is_due(file, tier, course) { to.rent <= tier.rent }
  }

  claim next_day(file, course) == next_day(Standing { ..file, tier: to, days_there: 0 }, course)

  prices.rents_differ(course.tiers)
}
