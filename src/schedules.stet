// Where a file is kept between one use and the next.
//
// A use brings a file to the first class, and it moves down only at midnight. Each day's rent is
// for the class that it begins the day in. So a schedule covers the days after a use, up to and
// including the day of the next.
import time { Date }
import ./prices { Tier }

// This is more than there are between any two dates.
pub type Days = Int where 0 <= it <= 4_000_000

pub type Ending = still_idle | used | deleted

// The days from one use of a file to whatever came next. `after` is the day of that use.
pub data Spell { after: Date, days: Days, is_instant: Bool, ending: Ending }

// Days are counted from 1970.
pub fn Spell.last_day(self) -> Int { @after.day_number() + @days }

// How many days after the spell's use that day is.
pub spec fn idle_on(spell: Spell, day: Int) -> Int { day - spell.after.day_number() }

pub spec fn covers(spell: Spell, day: Int) -> Bool { 1 <= idle_on(spell, day) <= spell.days }

// A file's life since its upload, in which each spell begins where the last ended.
pub type Spells = List<Spell>
  where it.size > 0 and every i in 1..it.size { it[i].after.day_number() == it[i - 1].last_day() }

// No day is in two spells.
pub proof fn spells_are_apart(spells: Spells) {
  claim every j in 0..spells.size {
    every i in 0..j { spells[i].last_day() <= spells[j].after.day_number() }
  }
}

// No day is left out.
pub proof fn spells_have_no_gap(spells: Spells, day: Int, through: Int) {
  require 0 <= through < spells.size
  require spells[0].after.day_number() < day <= spells[through].last_day()
  claim any spell in spells { covers(spell, day) }

  if not covers(spells[through], day) { spells_have_no_gap(spells, day, through - 1) }
}

pub data Stay { tier: Tier, days: Days }

pub spec fn length(stays: [Stay]) -> Int { stays.sum(stay => stay.days) }

pub spec fn rent(stays: [Stay]) -> Int { stays.sum(stay => stay.tier.rent * stay.days) }

// Whether this schedule covers just that many days, and uses only those tiers.
pub spec fn is_possible(stays: [Stay], tiers: [Tier], days: Int) -> Bool {
  length(stays) == days and every stay in stays { tiers.has(stay.tier) }
}

// What comes after a stay.
pub type Next = ends(Ending) | moves_to(Tier)

// What a stay is charged. A file that has left a class pays rent for the whole minimum stay, and a
// retrieval fee unless it was deleted or moved down.
pub spec fn stay_cost(stay: Stay, next: Next) -> Int {
  tier = stay.tier
  whole_stay = tier.rent * max(stay.days, tier.min_days)
  match next {
    :ends(:still_idle) => tier.rent * stay.days
    :ends(:deleted) => whole_stay
    :ends(:used) => whole_stay + tier.retrieval
    :moves_to(other) => whole_stay + if other.rent < tier.rent { 0 } else { tier.retrieval }
  }
}

pub spec fn cost(stays: [Stay], next: Next) -> Int {
  stay = stays.last() else return 0
  cost(stays[..stays.size - 1], :moves_to(stay.tier)) + stay_cost(stay, next)
}

// A spell, with the schedule that's chosen for it.
pub data Plan { spell: Spell, stays: List<Stay> }

pub spec fn total_cost(plans: [Plan]) -> Int {
  plans.sum(plan => cost(plan.stays, :ends(plan.spell.ending)))
}
