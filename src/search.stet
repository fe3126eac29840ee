// Works out where the policy keeps a file, by jumping from each move to the next. Its time depends
// on the moves, lists of rules and names that it passes, and not on the number of days.
part proofs/search

import ./policy {
  Course, Standing, collection_days, covers_return, is_due, is_for, is_sent, is_timely, moves_early,
  next_day, standing,
}
import ./prices { Tier, has_each_class_once }
import ./rules { Rule, Rules }
import ./schedules { Days, Ending, Stay, cost, is_possible, length, rent }

// A file that entered `tier` after `since` idle days, for which it had paid `paid`.
data Place { tier: Tier, since: Days, paid: Int } where paid >= 0

spec fn still_there(place: Place, idle: Int) -> Standing {
  days_there = idle - place.since
  Standing { tier: place.tier, days_there, idle, paid: place.paid + place.tier.rent * days_there }
}

// Returns the number of idle days after which the extra rent covers a return from `colder`.
fn break_even(place: Place, colder: Tier) -> Int {
  require colder.rent < place.tier.rent
  claim every idle: Int {
    if idle >= place.since {
      covers_return(still_there(place, idle).paid, idle, colder) == (idle >= result)
    }
  }

  // The rent paid has to reach the retrieval fee plus the colder rent, both for the minimum stay
  // and for the idle days. The second grows too, so only the difference in rent gains on it.
  short_of_minimum = colder.retrieval + colder.rent * colder.min_days - place.paid
  short_of_idle = colder.retrieval + colder.rent * place.since - place.paid
  place.since + max(
    max(short_of_minimum, 0).ceil_div(place.tier.rent),
    max(short_of_idle, 0).ceil_div(place.tier.rent - colder.rent),
  )
}

data Move { to: Tier, after_idle: Int }

// Whether the move is before one to `tier` after that many idle days, or with it and no warmer.
spec fn is_no_later(move: Move?, tier: Tier, idle: Int) -> Bool {
  move is some(first)
    and (first.after_idle < idle or (first.after_idle == idle and first.to.rent <= tier.rent))
}

// Returns the first of the moves, and of several on one day, that to the coldest class.
fn first_of(moves: [Move]) -> Move? { moves.min_by(move => (move.after_idle, move.to.rent)) }

// Which moves to look for: those to one of `colder`, after from `start` to fewer than `end` idle
// days.
data Window { colder: [Tier], start: Int, end: Int }

// Whether `found` is the first move in the window that a rule sends the file on, or none if no rule
// sends it on any.
spec fn is_first_rule_move(found: Move?, course: Course, window: Window) -> Bool {
  Window { colder, start, end } = window
  is_real = if found is some(move) {
    colder.has(move.to)
      and start <= move.after_idle < end
      and is_sent(course, move.to, move.after_idle)
  }

  is_real and every tier in colder {
    every idle in start..end {
      if is_sent(course, tier, idle) { is_no_later(found, tier, idle) }
    }
  }
}

// Returns the first move that a rule sends the file on. Both its name and the list of rules can
// change from day to day, so this cuts the window at each rename, and the next function cuts each
// piece at each new list.
fn first_rule_move(course: Course, window: Window) -> Move? {
  proved require has_each_class_once(window.colder)
  claim is_first_rule_move(result, course, window)

  Window { colder, start, end } = window
  var since = start
  while since < end {
    invariant since >= start and every tier in colder {
      every idle in start..since { not is_sent(course, tier, idle) }
    }

    held = course.tracked.names().held_on(course.used + since)
    until = if held.until is some(day) { min(end, day - course.used) } else { end }
    move = first_move_under_one_name(course, held.name, Window { colder, start: since, end: until })
    if move is not none { return move }
    since = until
  }

  none
}

// Searches a window throughout which the file has that name. It reads only the lists of rules that
// are in force during it.
fn first_move_under_one_name(course: Course, name: Str, window: Window) -> Move? {
  proved require has_each_class_once(window.colder)
  proved require every idle in window.start..window.end {
    course.tracked.names().on(course.used + idle) == name
  }

  claim is_first_rule_move(result, course, window)

  Window { colder, start, end } = window
  timeline = course.tracked.timeline.value
  set_by_start = timeline.partition_point(setting => setting.day <= course.used + start)
  proof rules.days_rise(timeline)
  for at in max(set_by_start - 1, 0)..timeline.size {
    invariant every tier in colder {
      every idle in start..end {
        if is_sent(course, tier, idle) {
          at < timeline.size and course.used + idle >= timeline[at].day
        }
      }
    }

    since = max(start, timeline[at].day - course.used)
    if since >= end { break }
    until = if timeline.get(at + 1) is some(next) { min(end, next.day - course.used) } else { end }
    in_force = Window { colder, start: since, end: until }
    move = first_move_under_one_list(course, name, timeline[at].rules.value, in_force)
    if move is not none { return move }
  }

  none
}

// Searches a window throughout which the file has that name, and that list is in force.
fn first_move_under_one_list(course: Course, name: Str, list: Rules, window: Window) -> Move? {
  proved require has_each_class_once(window.colder)
  claim if result is some(move) {
    window.colder.has(move.to)
      and window.start <= move.after_idle < window.end
      and any rule in list {
        move.after_idle >= rule.idle_days and is_for(rule, course, name, move.to.class)
      }
  }

  claim every rule in list {
    every tier in window.colder {
      idle = max(window.start, rule.idle_days)
      if idle < window.end and is_for(rule, course, name, tier.class) {
        is_no_later(result, tier, idle)
      }
    }
  }

  first_of(list.filter_map(rule => {
    after_idle = max(window.start, rule.idle_days)
    if after_idle >= window.end { return none }
    class = try class_of(rule, course, name)
    Move { to: try window.colder.first_where(tier => tier.class == class), after_idle }
  }))
}

// Returns the position of the rule's class in the file's prices, or none if it passes the file
// over under that name.
fn class_of(rule: Rule, course: Course, name: Str) -> Size? {
  claim every class: Int { is_for(rule, course, name, class) == (result == class) }

  if course.tracked.file.size < rule.min_size or not name.starts_with(rule.prefix) { return none }
  course.prices.classes.find_where(class => class.name == rule.class)
}

// Returns the first move that falls due, if there's one after fewer than `days` idle days.
fn next_move(place: Place, course: Course, held: Days, days: Days) -> Move? {
  proved require held == collection_days(course.tiers)
  claim if result is some(move) {
    course.tiers.has(move.to)
      and move.after_idle < days
      and is_due(still_there(place, move.after_idle), move.to, course)
  }

  claim every tier in course.tiers {
    every idle in 0..days {
      if is_due(still_there(place, idle), tier, course) { is_no_later(result, tier, idle) }
    }
  }

  earliest = max(held, place.since + place.tier.min_days)
  colder = course.tiers.filter(tier => tier.rent < place.tier.rent)
  paid_for = try first_of(colder.map(tier => Move {
    to: tier,
    after_idle: max(earliest, break_even(place, tier)),
  }))

  proof prices.classes_differ(course.tiers)
  window = Window { colder, start: earliest, end: min(paid_for.after_idle + 1, days) }
  sent = first_rule_move(course, window)
  if sent is some(move) { return first_of([move, paid_for]) }
  if paid_for.after_idle < days { paid_for } else { none }
}

// Returns where the service keeps a file for that many days after a use.
pub fn stays(course: Course, days: Days) -> List<Stay> {
  claim is_possible(result, course.tiers, days)
  claim every stay in result { stay.days > 0 }
  claim is_timely(result, course)

  // No move is charged for, so a file that's left alone pays only rent.
  claim cost(result, :ends(:still_idle)) == rent(result)

  // Until a rule moves the file early, moving never costs more than twice as much as staying put,
  // however unlucky the next use is.
  claim if every idle in 0..days { not moves_early(course, idle) } {
    every ending: Ending {
      cost(result, :ends(ending)) <= 2 * course.tiers[0].rent * days
    }
  }

  tiers = course.tiers
  held = collection_days(tiers)
  var done = List<Stay>(), place = Place { tier: tiers[0], since: 0, paid: 0 }
  while next_move(place, course, held, days) is some(move) {
    invariant place.since == length(done) and place.paid == rent(done)
    invariant place.tier == tiers[0]
      or covers_return(place.paid, place.since, place.tier)
      or (place.since < days and moves_early(course, place.since))
    invariant is_timely(done, course) and is_on_course(place, course, place.since)
    invariant place.tier.rent <= tiers[0].rent and place.paid <= tiers[0].rent * place.since
    invariant every tier: Tier {
      if tier.rent <= place.tier.rent { cost(done, :moves_to(tier)) == place.paid }
    }

    proof policy_waits(place, course, move.after_idle)
    proof policy_moves(still_there(place, move.after_idle), course, move.to)
    stay = Stay { tier: place.tier, days: move.after_idle - place.since }
    if stay.days > 0 { done.push(stay) }
    paid = place.paid + stay.tier.rent * stay.days
    place = Place { tier: move.to, since: move.after_idle, paid }
  }

  if days > place.since {
    proof policy_waits(place, course, days)
    done.push(Stay { tier: place.tier, days: days - place.since })
  }

  done
}
