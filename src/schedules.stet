// Where a file is kept between one use and the next.
//
// A use brings a file to the first class, and it moves down only at midnight. Each day's rent is
// for the class that it begins the day in. So a schedule covers the days after a use, up to and
// including the day of the next.
import time { Date }
import ./prices { Tier }

// This is more than there are between any two dates.
pub type Days = Int where 0 <= it <= 4_000_000

pub type Ending = still_idle | used | deleted

// The days from one use of a file to whatever came next. `after` is the day of that use.
pub data Spell { after: Date, days: Days, is_instant: Bool, ending: Ending }

pub data Stay { tier: Tier, days: Days }

pub spec fn length(stays: [Stay]) -> Int { stays.sum(stay => stay.days) }

pub spec fn rent(stays: [Stay]) -> Int { stays.sum(stay => stay.tier.rent * stay.days) }

// Whether this schedule covers just that many days, and uses only those tiers.
pub spec fn is_possible(stays: [Stay], tiers: [Tier], days: Int) -> Bool {
  length(stays) == days and every stay in stays { tiers.has(stay.tier) }
}
