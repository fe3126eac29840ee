// When an idle file moves down. It can't know when the file will next be used, so it goes on paying
// the higher rent until the extra that it has paid would have covered bringing the file back.
//
// Moves aren't saved, but worked out from the file's prices and uses. So a change to this rule
// would change past bills, unless files that were uploaded before it keep the old one.
import ./prices { Tier, Tiers }
import ./schedules { Days, Ending, Stay, cost, is_possible, length, rent }

// Whether `paid`, the rent for `idle` days, is so much more than `colder` would have charged for
// them that the extra covers retrieving the file from there, and leaving early.
spec fn covers_return(paid: Int, idle: Int, colder: Tier) -> Bool {
  paid - colder.rent * idle >= colder.retrieval + colder.rent * max(colder.min_days - idle, 0)
}

// A file that entered `tier` after `since` idle days, for which it had paid `paid`.
data Place { tier: Tier, since: Days, paid: Int } where paid >= 0

spec fn paid_after(place: Place, idle: Int) -> Int {
  place.paid + place.tier.rent * (idle - place.since)
}

// Returns the number of idle days after which the extra rent covers a return from `colder`.
fn break_even(place: Place, colder: Tier) -> Int {
  require colder.rent < place.tier.rent
  claim every idle: Int {
    if idle >= place.since {
      covers_return(paid_after(place, idle), idle, colder) == (idle >= result)
    }
  }

  // The rent paid has to reach the retrieval fee plus the colder rent, both for the minimum stay
  // and for the idle days. The second grows too, so only the difference in rent gains on it.
  short_of_minimum = colder.retrieval + colder.rent * colder.min_days - place.paid
  short_of_idle = colder.retrieval + colder.rent * place.since - place.paid
  place.since + max(
    max(short_of_minimum, 0).ceil_div(place.tier.rent),
    max(short_of_idle, 0).ceil_div(place.tier.rent - colder.rent),
  )
}

// Returns the number of days after a use for which a file stays in the first class, so that one
// that's being retrieved arrives, and can be collected for a day, before it's sent down again.
fn collection_days(tiers: [Tier]) -> Days {
  claim every tier in tiers {
    tier.delay_hours == 0 or result * 24 >= tier.delay_hours + 24
  }

  claim result == 0
    or any tier in tiers { tier.delay_hours > 0 and result * 24 < tier.delay_hours + 48 }

  var days: Days = 0
  for tier in tiers {
    if tier.delay_hours > 0 { days = max(days, tier.delay_hours.ceil_div(24) + 1) }
  }

  days
}

// Whether the file may move to `colder` once it has been idle for that many days.
spec fn is_due(place: Place, idle: Int, colder: Tier, held: Int) -> Bool {
  colder.rent < place.tier.rent
    and idle >= held
    and idle >= place.since + place.tier.min_days
    and covers_return(paid_after(place, idle), idle, colder)
}

data Move { to: Tier, after_idle: Int }

// Returns the first move that falls due, and of several on one day, that to the coldest class.
fn next_move(place: Place, tiers: [Tier], held: Days) -> Move? {
  claim if result is some(move) {
    tiers.has(move.to) and is_due(place, move.after_idle, move.to, held)
  }

  claim every tier in tiers {
    every idle: Int {
      if is_due(place, idle, tier, held) { result is some(move) and move.after_idle <= idle }
    }
  }

  earliest = max(held, place.since + place.tier.min_days)
  tiers
    .filter(tier => tier.rent < place.tier.rent)
    .map(tier => Move { to: tier, after_idle: max(earliest, break_even(place, tier)) })
    .min_by(move => (move.after_idle, move.to.rent))
}

// Whether each stay began with a move that was due, and no move fell due before it ended.
spec fn is_timely(stays: [Stay], tiers: Tiers, held: Int) -> Bool {
  stay = stays.last() else return true
  before = stays[..stays.size - 1]
  since = length(before)
  is_timely(before, tiers, held)
    and (stay.tier == tiers[0] or covers_return(rent(before), since, stay.tier))
    and every tier in tiers {
      every idle in max(held, since + stay.tier.min_days)..since + stay.days {
        tier.rent >= stay.tier.rent
          or not covers_return(rent(before) + stay.tier.rent * (idle - since), idle, tier)
      }
    }
}

// Returns where the service keeps a file for that many days after a use.
pub fn stays(tiers: Tiers, days: Days) -> List<Stay> {
  claim is_possible(result, tiers, days)
  claim is_timely(result, tiers, collection_days(tiers))

  // However unlucky the next use is, moving never costs more than twice as much as staying put.
  claim every ending: Ending { cost(result, :ends(ending)) <= 2 * tiers[0].rent * days }

  held = collection_days(tiers)
  var done = List<Stay>(), place = Place { tier: tiers[0], since: 0, paid: 0 }
  while next_move(place, tiers, held) is some(move) and move.after_idle < days {
    invariant place.since == length(done) and place.paid == rent(done)
    invariant place.tier == tiers[0] or covers_return(place.paid, place.since, place.tier)
    invariant is_timely(done, tiers, held)
    invariant place.tier.rent <= tiers[0].rent and place.paid <= tiers[0].rent * place.since
    invariant every tier: Tier {
      if tier.rent <= place.tier.rent { cost(done, :moves_to(tier)) == place.paid }
    }

    stay = Stay { tier: place.tier, days: move.after_idle - place.since }
    if stay.days > 0 { done.push(stay) }
    paid = place.paid + stay.tier.rent * stay.days
    place = Place { tier: move.to, since: move.after_idle, paid }
  }

  if days > place.since {
    done.push(Stay { tier: place.tier, days: days - place.since })
  }

  done
}
