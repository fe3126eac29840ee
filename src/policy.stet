// When an idle file moves down. It can't know when the file will next be used, so it goes on paying
// the higher rent until the extra that it has paid would have covered bringing the file back.
//
// Moves aren't saved, but worked out from the file's prices and uses. So a change to this rule
// would change past bills, unless files that were uploaded before it keep the old one.
// upgrades.tests holds every version to the bills that an earlier one sent.
import ./prices { Tier, Tiers }
import ./schedules { Days, Ending, Stay, cost, is_possible, length, rent }

// Whether `paid`, the rent for `idle` days, is so much more than `colder` would have charged for
// them that the extra covers retrieving the file from there, and leaving early.
spec fn covers_return(paid: Int, idle: Int, colder: Tier) -> Bool {
  paid - colder.rent * idle >= colder.retrieval + colder.rent * max(colder.min_days - idle, 0)
}

// A file that has been idle for `idle` days, at a rent of `paid` in all, and has spent the last
// `days_there` of them in `tier`.
pub spec data Standing { tier: Tier, days_there: Int, idle: Int, paid: Int }

// Whether the file may move to `colder` tonight.
spec fn is_due(file: Standing, colder: Tier, held: Int) -> Bool {
  colder.rent < file.tier.rent
    and file.idle >= held
    and file.days_there >= file.tier.min_days
    and covers_return(file.paid, file.idle, colder)
}

// This is the rule: each midnight, a file moves to the coldest class that's due, if there is one.
spec fn next_day(file: Standing, tiers: Tiers) -> Standing {
  due = tiers.last_where(tier => is_due(file, tier, collection_days(tiers)))
  tier = due else file.tier
  Standing {
    tier,
    days_there: if due is none { file.days_there + 1 } else { 1 },
    idle: file.idle + 1,
    paid: file.paid + tier.rent,
  }
}

// Where the rule has a file that many days after a use. Nothing that happens later comes into it.
pub spec fn standing(tiers: Tiers, idle: Int) -> Standing {
  claim tiers.has(result.tier) and result.idle == max(idle, 0)

  if idle <= 0 {
    return Standing { tier: tiers[0], days_there: 0, idle: 0, paid: 0 }
  }

  next_day(standing(tiers, idle - 1), tiers)
}

// However late in the day a retrieval begins, the file isn't sent down again until a day after it
// has arrived.
pub proof fn is_there_to_collect(tiers: Tiers, from: Tier, idle: Int) {
  require tiers.has(from) and from.delay_hours > 0 and (idle - 1) * 24 < from.delay_hours + 24
  claim standing(tiers, idle).tier == tiers[0]

  if idle > 0 { is_there_to_collect(tiers, from, idle - 1) }
}

// A file that entered `tier` after `since` idle days, for which it had paid `paid`.
data Place { tier: Tier, since: Days, paid: Int } where paid >= 0

spec fn still_there(place: Place, idle: Int) -> Standing {
  days_there = idle - place.since
  Standing { tier: place.tier, days_there, idle, paid: place.paid + place.tier.rent * days_there }
}

// Returns the number of idle days after which the extra rent covers a return from `colder`.
fn break_even(place: Place, colder: Tier) -> Int {
  require colder.rent < place.tier.rent
  claim every idle: Int {
    if idle >= place.since {
      covers_return(still_there(place, idle).paid, idle, colder) == (idle >= result)
    }
  }

  // The rent paid has to reach the retrieval fee plus the colder rent, both for the minimum stay
  // and for the idle days. The second grows too, so only the difference in rent gains on it.
  short_of_minimum = colder.retrieval + colder.rent * colder.min_days - place.paid
  short_of_idle = colder.retrieval + colder.rent * place.since - place.paid
  place.since + max(
    max(short_of_minimum, 0).ceil_div(place.tier.rent),
    max(short_of_idle, 0).ceil_div(place.tier.rent - colder.rent),
  )
}

// Returns the number of days after a use for which a file stays in the first class, so that one
// that's being retrieved arrives, and can be collected for a day, before it's sent down again.
fn collection_days(tiers: [Tier]) -> Days {
  claim every tier in tiers {
    tier.delay_hours == 0 or result * 24 >= tier.delay_hours + 24
  }

  claim result == 0
    or any tier in tiers { tier.delay_hours > 0 and result * 24 < tier.delay_hours + 48 }

  var days: Days = 0
  for tier in tiers {
    if tier.delay_hours > 0 { days = max(days, tier.delay_hours.ceil_div(24) + 1) }
  }

  days
}

data Move { to: Tier, after_idle: Int }

// Returns the first move that falls due, and of several on one day, that to the coldest class.
fn next_move(place: Place, tiers: [Tier], held: Days) -> Move? {
  claim if result is some(move) {
    tiers.has(move.to) and is_due(still_there(place, move.after_idle), move.to, held)
  }

  claim every tier in tiers {
    every idle: Int {
      if is_due(still_there(place, idle), tier, held) {
        result is some(move)
          and (move.after_idle < idle or (move.after_idle == idle and move.to.rent <= tier.rent))
      }
    }
  }

  earliest = max(held, place.since + place.tier.min_days)
  tiers
    .filter(tier => tier.rent < place.tier.rent)
    .map(tier => Move { to: tier, after_idle: max(earliest, break_even(place, tier)) })
    .min_by(move => (move.after_idle, move.to.rent))
}

// Whether the schedule has the file where the rule does, on every day.
pub spec fn is_timely(stays: [Stay], tiers: Tiers) -> Bool {
  stay = stays.last() else return true
  before = stays[..stays.size - 1]
  since = length(before)
  is_timely(before, tiers) and stay.days > 0 and every idle in since + 1..=since + stay.days {
    standing(tiers, idle).tier == stay.tier and standing(tiers, idle).days_there == idle - since
  }
}

// Whether the rule goes on from this place, on the night after that many idle days.
spec fn is_on_course(place: Place, tiers: Tiers, idle: Int) -> Bool {
  standing(tiers, idle + 1) == next_day(still_there(place, idle), tiers)
}

// The rule leaves a file where it is for as long as no move is due.
proof fn rule_waits(place: Place, tiers: Tiers, until: Int) {
  require is_on_course(place, tiers, place.since) and until >= place.since
  require every idle in place.since..until {
    every tier in tiers {
      not is_due(still_there(place, idle), tier, collection_days(tiers))
    }
  }

  claim is_on_course(place, tiers, until)
  claim every idle in place.since + 1..=until { standing(tiers, idle) == still_there(place, idle) }
  decreases until

  if until > place.since { rule_waits(place, tiers, until - 1) }
}

// A file that has moved to the coldest class that's due has no further to go that night.
proof fn rule_moves(file: Standing, tiers: Tiers, to: Tier) {
  require tiers.has(to) and is_due(file, to, collection_days(tiers))
  require every tier in tiers {
    if is_due(file, tier, collection_days(tiers)) { to.rent <= tier.rent }
  }

  claim next_day(file, tiers) == next_day(Standing { ..file, tier: to, days_there: 0 }, tiers)

  prices.rents_differ(tiers)
}

// Returns where the service keeps a file for that many days after a use.
pub fn stays(tiers: Tiers, days: Days) -> List<Stay> {
  claim is_possible(result, tiers, days)
  claim every stay in result { stay.days > 0 }
  claim is_timely(result, tiers)

  // No move is charged for, so a file that's left alone pays only rent.
  claim cost(result, :ends(:still_idle)) == rent(result)

  // However unlucky the next use is, moving never costs more than twice as much as staying put.
  claim every ending: Ending { cost(result, :ends(ending)) <= 2 * tiers[0].rent * days }

  held = collection_days(tiers)
  var done = List<Stay>(), place = Place { tier: tiers[0], since: 0, paid: 0 }
  while next_move(place, tiers, held) is some(move) and move.after_idle < days {
    invariant place.since == length(done) and place.paid == rent(done)
    invariant place.tier == tiers[0] or covers_return(place.paid, place.since, place.tier)
    invariant is_timely(done, tiers) and is_on_course(place, tiers, place.since)
    invariant place.tier.rent <= tiers[0].rent and place.paid <= tiers[0].rent * place.since
    invariant every tier: Tier {
      if tier.rent <= place.tier.rent { cost(done, :moves_to(tier)) == place.paid }
    }

    proof rule_waits(place, tiers, move.after_idle)
    proof rule_moves(still_there(place, move.after_idle), tiers, move.to)
    stay = Stay { tier: place.tier, days: move.after_idle - place.since }
    if stay.days > 0 { done.push(stay) }
    paid = place.paid + stay.tier.rent * stay.days
    place = Place { tier: move.to, since: move.after_idle, paid }
  }

  if days > place.since {
    proof rule_waits(place, tiers, days)
    done.push(Stay { tier: place.tier, days: days - place.since })
  }

  done
}
