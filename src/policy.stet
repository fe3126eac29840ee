// When an idle file moves down. It can't know when the file will next be used, so it goes on paying
// the higher rent until the extra that it has paid would have covered bringing the file back, or
// one of the owner's rules sends it sooner.
//
// Moves aren't saved, but worked out from the file's prices, uses and names, and the rules that
// were in force. So a change to this policy would change past bills, unless files that were
// uploaded before it keep the old one. upgrades.tests holds every version to the bills that earlier
// ones sent.
import time
import ./names
import ./prices { PriceList, Tier, Tiers, has_each_class_once }
import ./rules { Rule, Rules, is_in_force }
import ./schedules { Days, Ending, Stay, cost, is_possible, length, rent }
import ./tracked { TrackedFile }

// All that decides where a file goes after a use on the day `used`.
pub data Course {
  tracked: read TrackedFile,
  prices: read PriceList,  // the file's own, except in a replay
  tiers: read Tiers,       // those of its classes that the file may be kept in
  used: time.DayNumber,
}

// Whether the rule is for the file under that name, and for the class at that position in its
// prices.
spec fn is_for(rule: Rule, course: Course, name: Str, class: Int) -> Bool {
  course.tracked.file.size >= rule.min_size
    and rule.prefix.bytes.is_prefix_of(name.bytes)
    and course.prices.classes.get(class) is some(found)
    and found.name == rule.class
}

// Whether one of the owner's rules sends the file to `tier` after that many idle days. It goes by
// the list in force, and the file's name, at the midnight that ends the last of them.
spec fn is_sent(course: Course, tier: Tier, idle: Int) -> Bool {
  (timeline, day) = (course.tracked.timeline.value, course.used + idle)
  any setting in timeline {
    is_in_force(timeline, setting, day) and any rule in setting.rules {
      idle >= rule.idle_days and is_for(rule, course, course.tracked.names().on(day), tier.class)
    }
  }
}

// Whether `paid`, the rent for `idle` days, is so much more than `colder` would have charged for
// them that the extra covers retrieving the file from there, and leaving early.
spec fn covers_return(paid: Int, idle: Int, colder: Tier) -> Bool {
  paid - colder.rent * idle >= colder.retrieval + colder.rent * max(colder.min_days - idle, 0)
}

// A file that has been idle for `idle` days, at a rent of `paid` in all, and has spent the last
// `days_there` of them in `tier`.
pub spec data Standing { tier: Tier, days_there: Int, idle: Int, paid: Int }

// Whether the file may move to `colder` tonight.
spec fn is_due(file: Standing, colder: Tier, course: Course) -> Bool {
  colder.rent < file.tier.rent
    and file.idle >= collection_days(course.tiers)
    and file.days_there >= file.tier.min_days
    and (covers_return(file.paid, file.idle, colder) or is_sent(course, colder, file.idle))
}

// This is the policy: each midnight, a file moves to the coldest class that's due, if there is one.
spec fn next_day(file: Standing, course: Course) -> Standing {
  due = course.tiers.last_where(tier => is_due(file, tier, course))
  tier = due else file.tier
  Standing {
    tier,
    days_there: if due is none { file.days_there + 1 } else { 1 },
    idle: file.idle + 1,
    paid: file.paid + tier.rent,
  }
}

// Where the policy has a file that many days after a use.
pub spec fn standing(course: Course, idle: Int) -> Standing {
  claim course.tiers.has(result.tier) and result.idle == max(idle, 0)

  if idle <= 0 {
    return Standing { tier: course.tiers[0], days_there: 0, idle: 0, paid: 0 }
  }

  next_day(standing(course, idle - 1), course)
}

// Whether the file moves after that many idle days, though the extra rent doesn't yet cover it.
spec fn moves_early(course: Course, idle: Int) -> Bool {
  (today, tomorrow) = (standing(course, idle), standing(course, idle + 1))
  tomorrow.tier != today.tier and not covers_return(today.paid, idle, tomorrow.tier)
}

// A file moves before the extra rent covers it only when a rule in force sends it to that class. It
// never moves to a warmer one, or during a minimum stay.
pub proof fn only_rules_move_early(course: Course, idle: Int) {
  require idle >= 0

  spec today = standing(course, idle)
  spec tomorrow = standing(course, idle + 1)
  claim if moves_early(course, idle) { is_sent(course, tomorrow.tier, idle) }
  claim tomorrow.tier == today.tier
    or (tomorrow.tier.rent < today.tier.rent and today.days_there >= today.tier.min_days)
}

// Once it has seen out both waits, a file that a rule sends is in that class the next day, or in a
// colder one.
pub proof fn rules_are_obeyed(course: Course, tier: Tier, idle: Int) {
  spec today = standing(course, idle)

  require course.tiers.has(tier) and is_sent(course, tier, idle)
  require idle >= collection_days(course.tiers) and today.days_there >= today.tier.min_days

  claim standing(course, idle + 1).tier.rent <= tier.rent

  prices.rents_differ(course.tiers)
}

// Where a file is on a day doesn't depend on the lists that are set, or the names that it's given,
// on that day or later.
pub proof fn later_rules_are_ignored(one: Course, other: Course, idle: Int) {
  require other.prices == one.prices and other.tiers == one.tiers and other.used == one.used
  require one.tracked.agrees_before(other.tracked, one.used + idle)
  claim standing(other, idle) == standing(one, idle)

  if idle > 0 {
    later_rules_are_ignored(one, other, idle - 1)
    names.later_renames_are_ignored(one.tracked.names(), other.tracked.names(), one.used + idle - 1)
    prove every tier in one.tiers {
      is_sent(other, tier, idle - 1) == is_sent(one, tier, idle - 1)
    }
  }
}

// However late in the day a retrieval begins, the file isn't sent down again until a day after it
// has arrived.
pub proof fn is_there_to_collect(course: Course, from: Tier, idle: Int) {
  require course.tiers.has(from) and from.delay_hours > 0
  require (idle - 1) * 24 < from.delay_hours + 24
  claim standing(course, idle).tier == course.tiers[0]

  if idle > 0 { is_there_to_collect(course, from, idle - 1) }
}

// A file that entered `tier` after `since` idle days, for which it had paid `paid`.
data Place { tier: Tier, since: Days, paid: Int } where paid >= 0

spec fn still_there(place: Place, idle: Int) -> Standing {
  days_there = idle - place.since
  Standing { tier: place.tier, days_there, idle, paid: place.paid + place.tier.rent * days_there }
}

// Returns the number of idle days after which the extra rent covers a return from `colder`.
fn break_even(place: Place, colder: Tier) -> Int {
  require colder.rent < place.tier.rent
  claim every idle: Int {
    if idle >= place.since {
      covers_return(still_there(place, idle).paid, idle, colder) == (idle >= result)
    }
  }

  // The rent paid has to reach the retrieval fee plus the colder rent, both for the minimum stay
  // and for the idle days. The second grows too, so only the difference in rent gains on it.
  short_of_minimum = colder.retrieval + colder.rent * colder.min_days - place.paid
  short_of_idle = colder.retrieval + colder.rent * place.since - place.paid
  place.since + max(
    max(short_of_minimum, 0).ceil_div(place.tier.rent),
    max(short_of_idle, 0).ceil_div(place.tier.rent - colder.rent),
  )
}

// Returns the number of days after a use for which a file stays in the first class, so that one
// that's being retrieved arrives, and can be collected for a day, before it's sent down again.
fn collection_days(tiers: [Tier]) -> Days {
  claim every tier in tiers {
    tier.delay_hours == 0 or result * 24 >= tier.delay_hours + 24
  }

  claim result == 0
    or any tier in tiers { tier.delay_hours > 0 and result * 24 < tier.delay_hours + 48 }

  var days: Days = 0
  for tier in tiers {
    if tier.delay_hours > 0 { days = max(days, tier.delay_hours.ceil_div(24) + 1) }
  }

  days
}

data Move { to: Tier, after_idle: Int }

// Whether the move is before one to `tier` after that many idle days, or with it and no warmer.
spec fn is_no_later(move: Move?, tier: Tier, idle: Int) -> Bool {
  move is some(first)
    and (first.after_idle < idle or (first.after_idle == idle and first.to.rent <= tier.rent))
}

// Returns the first of the moves, and of several on one day, that to the coldest class.
fn first_of(moves: [Move]) -> Move? { moves.min_by(move => (move.after_idle, move.to.rent)) }

// Returns the position of the rule's class in the file's prices, or none if it passes the file
// over under that name.
fn class_of(rule: Rule, course: Course, name: Str) -> Size? {
  claim every class: Int { is_for(rule, course, name, class) == (result == class) }

  if course.tracked.file.size < rule.min_size or not name.starts_with(rule.prefix) { return none }
  course.prices.classes.find_where(class => class.name == rule.class)
}

// Returns the first move to one of `colder` that this list of rules makes due under that name, with
// from `start` to fewer than `end` idle days.
fn first_move_by(
  list: Rules,
  course: Course,
  name: Str,
  colder: [Tier],
  start: Int,
  end: Int,
) -> Move? {
  proved require has_each_class_once(colder)
  claim if result is some(move) {
    colder.has(move.to) and start <= move.after_idle < end and any rule in list {
      move.after_idle >= rule.idle_days and is_for(rule, course, name, move.to.class)
    }
  }

  claim every rule in list {
    every tier in colder {
      idle = max(start, rule.idle_days)
      if idle < end and is_for(rule, course, name, tier.class) { is_no_later(result, tier, idle) }
    }
  }

  first_of(list.filter_map(rule => {
    after_idle = max(start, rule.idle_days)
    if after_idle >= end { return none }
    class = try class_of(rule, course, name)
    Move { to: try colder.first_where(tier => tier.class == class), after_idle }
  }))
}

// The same, for whichever lists are in force at the time. It reads only those.
fn first_move_named(course: Course, name: Str, colder: [Tier], start: Int, end: Int) -> Move? {
  proved require has_each_class_once(colder)
  proved require every idle in start..end { course.tracked.names().on(course.used + idle) == name }
  claim if result is some(move) {
    colder.has(move.to)
      and start <= move.after_idle < end
      and is_sent(course, move.to, move.after_idle)
  }

  claim every tier in colder {
    every idle in start..end {
      if is_sent(course, tier, idle) { is_no_later(result, tier, idle) }
    }
  }

  timeline = course.tracked.timeline.value
  set_by_start = timeline.partition_point(setting => setting.day <= course.used + start)
  proof rules.days_rise(timeline)
  for at in max(set_by_start - 1, 0)..timeline.size {
    invariant every tier in colder {
      every idle in start..end {
        if is_sent(course, tier, idle) {
          at < timeline.size and course.used + idle >= timeline[at].day
        }
      }
    }

    since = max(start, timeline[at].day - course.used)
    if since >= end { break }
    until = if timeline.get(at + 1) is some(next) { min(end, next.day - course.used) } else { end }
    move = first_move_by(timeline[at].rules.value, course, name, colder, since, until)
    if move is not none { return move }
  }

  none
}

// The same, for whichever names the file has at the time.
fn first_rule_move(course: Course, colder: [Tier], start: Int, end: Int) -> Move? {
  proved require has_each_class_once(colder)
  claim if result is some(move) {
    colder.has(move.to)
      and start <= move.after_idle < end
      and is_sent(course, move.to, move.after_idle)
  }

  claim every tier in colder {
    every idle in start..end {
      if is_sent(course, tier, idle) { is_no_later(result, tier, idle) }
    }
  }

  var since = start
  while since < end {
    invariant since >= start and every tier in colder {
      every idle in start..since { not is_sent(course, tier, idle) }
    }

    held = course.tracked.names().held_on(course.used + since)
    until = if held.until is some(day) { min(end, day - course.used) } else { end }
    move = first_move_named(course, held.name, colder, since, until)
    if move is not none { return move }
    since = until
  }

  none
}

// Returns the first move that falls due, if there's one after fewer than `days` idle days.
fn next_move(place: Place, course: Course, held: Days, days: Days) -> Move? {
  proved require held == collection_days(course.tiers)
  claim if result is some(move) {
    course.tiers.has(move.to)
      and move.after_idle < days
      and is_due(still_there(place, move.after_idle), move.to, course)
  }

  claim every tier in course.tiers {
    every idle in 0..days {
      if is_due(still_there(place, idle), tier, course) { is_no_later(result, tier, idle) }
    }
  }

  earliest = max(held, place.since + place.tier.min_days)
  colder = course.tiers.filter(tier => tier.rent < place.tier.rent)
  paid_for = try first_of(colder.map(tier => Move {
    to: tier,
    after_idle: max(earliest, break_even(place, tier)),
  }))

  proof prices.classes_differ(course.tiers)
  sent = first_rule_move(course, colder, earliest, min(paid_for.after_idle + 1, days))
  if sent is some(move) { return first_of([move, paid_for]) }
  if paid_for.after_idle < days { paid_for } else { none }
}

// Whether the schedule has the file where the policy does, on every day.
pub spec fn is_timely(stays: [Stay], course: Course) -> Bool {
  stay = stays.last() else return true
  before = stays[..stays.size - 1]
  since = length(before)
  is_timely(before, course) and stay.days > 0 and every idle in since + 1..=since + stay.days {
    standing(course, idle).tier == stay.tier and standing(course, idle).days_there == idle - since
  }
}

// Whether the policy goes on from this place, on the night after that many idle days.
spec fn is_on_course(place: Place, course: Course, idle: Int) -> Bool {
  standing(course, idle + 1) == next_day(still_there(place, idle), course)
}

// The policy leaves a file where it is for as long as no move is due.
proof fn policy_waits(place: Place, course: Course, until: Int) {
  require is_on_course(place, course, place.since) and until >= place.since
  require every idle in place.since..until {
    every tier in course.tiers { not is_due(still_there(place, idle), tier, course) }
  }

  claim is_on_course(place, course, until)
  claim every idle in place.since + 1..=until { standing(course, idle) == still_there(place, idle) }
  decreases until

  if until > place.since { policy_waits(place, course, until - 1) }
}

// A file that has moved to the coldest class that's due has no further to go that night.
proof fn policy_moves(file: Standing, course: Course, to: Tier) {
  require course.tiers.has(to) and is_due(file, to, course)
  require every tier in course.tiers {
    if is_due(file, tier, course) { to.rent <= tier.rent }
  }

  claim next_day(file, course) == next_day(Standing { ..file, tier: to, days_there: 0 }, course)

  prices.rents_differ(course.tiers)
}

// Returns where the service keeps a file for that many days after a use.
pub fn stays(course: Course, days: Days) -> List<Stay> {
  claim is_possible(result, course.tiers, days)
  claim every stay in result { stay.days > 0 }
  claim is_timely(result, course)

  // No move is charged for, so a file that's left alone pays only rent.
  claim cost(result, :ends(:still_idle)) == rent(result)

  // Until a rule moves the file early, moving never costs more than twice as much as staying put,
  // however unlucky the next use is.
  claim if every idle in 0..days { not moves_early(course, idle) } {
    every ending: Ending {
      cost(result, :ends(ending)) <= 2 * course.tiers[0].rent * days
    }
  }

  tiers = course.tiers
  held = collection_days(tiers)
  var done = List<Stay>(), place = Place { tier: tiers[0], since: 0, paid: 0 }
  while next_move(place, course, held, days) is some(move) {
    invariant place.since == length(done) and place.paid == rent(done)
    invariant place.tier == tiers[0]
      or covers_return(place.paid, place.since, place.tier)
      or (place.since < days and moves_early(course, place.since))
    invariant is_timely(done, course) and is_on_course(place, course, place.since)
    invariant place.tier.rent <= tiers[0].rent and place.paid <= tiers[0].rent * place.since
    invariant every tier: Tier {
      if tier.rent <= place.tier.rent { cost(done, :moves_to(tier)) == place.paid }
    }

    proof policy_waits(place, course, move.after_idle)
    proof policy_moves(still_there(place, move.after_idle), course, move.to)
    stay = Stay { tier: place.tier, days: move.after_idle - place.since }
    if stay.days > 0 { done.push(stay) }
    paid = place.paid + stay.tier.rent * stay.days
    place = Place { tier: move.to, since: move.after_idle, paid }
  }

  if days > place.since {
    proof policy_waits(place, course, days)
    done.push(Stay { tier: place.tier, days: days - place.since })
  }

  done
}
