import time { Date }
import ./prices { standard }
import ./schedules { Days, Ending }

// Returns the class of each stay, for a file of 1 KiB.
fn classes(days: Days, ending: Ending, is_instant: Bool = false) -> List<Int> {
  spell = Spell { after: Date.from_day_number(0), days, is_instant, ending }
  stays(standard.tiers(1024, is_instant), spell).map(stay => Int(stay.tier.class))
}

expect classes(0, :deleted) == []

// Forty days cost 800 in hot, and 400 with a fee of 400 in cool.
expect classes(40, :used) == [0] and classes(41, :used) == [1]
expect classes(1000, :used) == [3] and classes(1000, :used, is_instant: true) == [2]

// A delete needs no retrieval, but the archive's minimum stay costs as much as nine hot days.
expect classes(9, :deleted) == [0] and classes(10, :deleted) == [3]

// No fee has been charged yet to a file that's still there.
expect classes(1, :still_idle) == [3]
