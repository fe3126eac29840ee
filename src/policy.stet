// When an idle file moves down. It can't know when the file will next be used, so it goes on paying
// the higher rent until the extra that it has paid would have covered bringing the file back, or
// one of the owner's rules sends it sooner.
//
// Moves aren't saved, but worked out from the file's prices, uses and names, and the rules that
// were in force. So a change to this policy would change past bills, unless files that were
// uploaded before it keep the old one. upgrades.tests holds every version to the bills that earlier
// ones sent.
//
// This file states the policy a day at a time, which is too slow to run. guarantees.stet proves
// what follows from it, and search.stet has the fast code, which is proved to agree with it.
part guarantees

import time
import ./names
import ./prices { PriceList, Tier, Tiers }
import ./rules { Rule, is_in_force }
import ./schedules { Days, Stay, length }
import ./tracked { TrackedFile }

// All that decides where a file goes after a use on the day `used`.
pub data Course {
  tracked: read TrackedFile,
  prices: read PriceList,  // the file's own, except in a replay
  tiers: read Tiers,       // those of its classes that the file may be kept in
  used: time.DayNumber,
}

// Whether the rule is for the file under that name, and for the class at that position in its
// prices.
pub spec fn is_for(rule: Rule, course: Course, name: Str, class: Int) -> Bool {
  course.tracked.file.size >= rule.min_size
    and rule.prefix.bytes.is_prefix_of(name.bytes)
    and course.prices.classes.get(class) is some(found)
    and found.name == rule.class
}

// Whether one of the owner's rules sends the file to `tier` after that many idle days. It goes by
// the list in force, and the file's name, at the midnight that ends the last of them.
pub spec fn is_sent(course: Course, tier: Tier, idle: Int) -> Bool {
  (timeline, day) = (course.tracked.timeline.value, course.used + idle)
  any setting in timeline {
    is_in_force(timeline, setting, day) and any rule in setting.rules {
      idle >= rule.idle_days and is_for(rule, course, course.tracked.names().on(day), tier.class)
    }
  }
}

// Whether `paid`, the rent for `idle` days, is so much more than `colder` would have charged for
// them that the extra covers retrieving the file from there, and leaving early.
pub spec fn covers_return(paid: Int, idle: Int, colder: Tier) -> Bool {
  paid - colder.rent * idle >= colder.retrieval + colder.rent * max(colder.min_days - idle, 0)
}

// Returns the number of days after a use for which a file stays in the first class, so that one
// that's being retrieved arrives, and can be collected for a day, before it's sent down again.
pub fn collection_days(tiers: [Tier]) -> Days {
  claim every tier in tiers {
    tier.delay_hours == 0 or result * 24 >= tier.delay_hours + 24
  }

  claim result == 0
    or any tier in tiers { tier.delay_hours > 0 and result * 24 < tier.delay_hours + 48 }

  var days: Days = 0
  for tier in tiers {
    if tier.delay_hours > 0 { days = max(days, tier.delay_hours.ceil_div(24) + 1) }
  }

  days
}

// A file that has been idle for `idle` days, at a rent of `paid` in all, and has spent the last
// `days_there` of them in `tier`.
pub spec data Standing { tier: Tier, days_there: Int, idle: Int, paid: Int }

// Whether the file may move to `colder` tonight.
pub spec fn is_due(file: Standing, colder: Tier, course: Course) -> Bool {
  colder.rent < file.tier.rent
    and file.idle >= collection_days(course.tiers)
    and file.days_there >= file.tier.min_days
    and (covers_return(file.paid, file.idle, colder) or is_sent(course, colder, file.idle))
}

// This is the policy: each midnight, a file moves to the coldest class that's due, if there is one.
pub spec fn next_day(file: Standing, course: Course) -> Standing {
  due = course.tiers.last_where(tier => is_due(file, tier, course))
  tier = due else file.tier
  Standing {
    tier,
    days_there: if due is none { file.days_there + 1 } else { 1 },
    idle: file.idle + 1,
    paid: file.paid + tier.rent,
  }
}

// Where the policy has a file that many days after a use.
pub spec fn standing(course: Course, idle: Int) -> Standing {
  claim course.tiers.has(result.tier) and result.idle == max(idle, 0)

  if idle <= 0 {
    return Standing { tier: course.tiers[0], days_there: 0, idle: 0, paid: 0 }
  }

  next_day(standing(course, idle - 1), course)
}

// Whether the file moves after that many idle days, though the extra rent doesn't yet cover it.
pub spec fn moves_early(course: Course, idle: Int) -> Bool {
  (today, tomorrow) = (standing(course, idle), standing(course, idle + 1))
  tomorrow.tier != today.tier and not covers_return(today.paid, idle, tomorrow.tier)
}

// Whether the schedule has the file where the policy does, on every day.
pub spec fn is_timely(stays: [Stay], course: Course) -> Bool {
  stay = stays.last() else return true
  before = stays[..stays.size - 1]
  since = length(before)
  is_timely(before, course) and stay.days > 0 and every idle in since + 1..=since + stay.days {
    standing(course, idle).tier == stay.tier and standing(course, idle).days_there == idle - since
  }
}
