// The owner's rules for sending files down early.
import json { Json }
import time
import ./bills { all_time }
import ./prices { ClassName, FileSize }

pub type IdleDays = Int where 0 <= it <= 3650
pub type Prefix = Text where it.size <= 255

pub data Rule is Json {
  class: ClassName,
  idle_days: IdleDays,
  prefix: Prefix = "",
  min_size: FileSize = 0,
}

pub type Rules = List<Rule> where it.size <= 20, "must have at most 20 rules"

pub data RuleList is Json { rules: Rules }

// A list of rules, and the day on which it was set.
pub data Setting { day: time.DayNumber, rules: Frozen<Rules> }

// The last list of each day on which one was set, oldest first.
pub type Timeline = List<Setting> where every i in 1..it.size { it[i - 1].day < it[i].day }

// Whether this is the last list that was set before the midnight that ends `day`.
pub spec fn is_in_force(timeline: Timeline, setting: Setting, day: Int) -> Bool {
  setting.day <= day and every other in timeline { other.day <= setting.day or other.day > day }
}

pub proof fn days_rise(timeline: Timeline) {
  claim every j in 0..timeline.size {
    every i in 0..j { timeline[i].day < timeline[j].day }
  }
}

// Whether the two have the same lists for the days before that one.
pub spec fn agree_before(one: Timeline, other: Timeline, day: Int) -> Bool {
  (every setting in one { setting.day >= day or other.has(setting) })
    and every setting in other { setting.day >= day or one.has(setting) }
}

// Returns a timeline in which this list alone was always in force.
pub fn always(rules: Rules) -> Timeline {
  claim result.size == 1 and result[0].rules == rules
  claim every day: time.DayNumber { is_in_force(result, result[0], day) }

  [Setting { day: all_time.first, rules: Frozen.of(rules) }]
}
