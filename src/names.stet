// The names that a file has had.
import time

pub type Name = Text where 1 <= it.size <= 255

pub data Rename { day: time.DayNumber, name: Name }

// A file's last rename of each day on which it had one, oldest first.
pub type Renames = List<Rename> where every i in 1..it.size { it[i - 1].day < it[i].day }

proof fn days_rise(renames: Renames) {
  claim every j in 0..renames.size {
    every i in 0..j { renames[i].day < renames[j].day }
  }
}

pub data Names { first: Str, renames: read Renames }

// The name at the midnight that ends `day`, which is the one that a rule's prefix then goes by.
pub spec fn Names.on(self, day: Int) -> Str {
  @renames.last_where(rename => rename.day <= day)?.name else @first
}

// A name, and the day on which it was replaced, if it has been.
pub data Held { name: Str, until: time.DayNumber? }

// Returns the name at the midnight that ends `day`, and how long the file kept it.
pub fn Names.held_on(self, day: Int) -> Held {
  claim if result.until is some(until) { until > day }
  claim every later: Int {
    if day <= later < (result.until else later + 1) { @on(later) == result.name }
  }

  given = @renames.partition_point(rename => rename.day <= day)
  Held { name: @renames.get(given - 1)?.name else @first, until: @renames.get(given)?.day }
}

// Whether the two differ only in renames on that day or later.
pub spec fn Names.agree_before(self, other: Names, day: Int) -> Bool {
  other.first == @first
    and (every rename in @renames { rename.day >= day or other.renames.has(rename) })
    and every rename in other.renames { rename.day >= day or @renames.has(rename) }
}

pub proof fn later_renames_are_ignored(one: Names, other: Names, day: Int) {
  require one.agree_before(other, day + 1)
  claim other.on(day) == one.on(day)

  days_rise(one.renames)
  days_rise(other.renames)
}
