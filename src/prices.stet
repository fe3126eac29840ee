// Storage classes and their prices, in whole units of whatever money the owner likes.
import json { Json }

pub const max_file_bytes = 1 << 30
pub type FileSize = Int where 0 <= it <= max_file_bytes

pub type ClassName = Text where 1 <= it.size <= 40
pub type RentPrice = Int where 0 <= it <= 1_000_000
pub type FeePrice = Int where 0 <= it <= 1_000_000_000
pub type MinDays = Int where 0 <= it <= 3650
pub type DelayHours = Int where 0 <= it <= 720

pub data Class is Json {
  name: ClassName,
  rent_per_kib_day: RentPrice,
  retrieval_per_kib: FeePrice = 0,
  retrieval_per_file: FeePrice = 0,
  min_days: MinDays = 0,
  delay_hours: DelayHours = 0,
}

// The classes go from warmest to coldest. Files arrive in the first, and are served from it.
pub type Classes = List<Class>
  where 1 <= it.size <= 16, "must have 1 to 16 classes",
    has_only_rent(it[0]), "must begin with a class that has no fee, minimum stay or delay",
    rents_fall(it), "must each have a lower rent than the one before",
    names_differ(it), "must have different names"

pub data PriceList is Json { classes: Classes }

fn has_only_rent(class: Class) -> Bool {
  class.retrieval_per_kib == 0
    and class.retrieval_per_file == 0
    and class.min_days == 0
    and class.delay_hours == 0
}

fn rents_fall(classes: [Class]) -> Bool {
  every i in 1..classes.size {
    classes[i].rent_per_kib_day < classes[i - 1].rent_per_kib_day
  }
}

fn names_differ(classes: [Class]) -> Bool {
  classes.all(class => classes.count(other => other.name == class.name) == 1)
}

pub fn has_class(classes: [Class], name: Str) -> Bool { classes.any(class => class.name == name) }

pub fn PriceList.longest_delay_hours(self) -> DelayHours {
  claim every class in @classes { class.delay_hours <= result }
  claim any class in @classes { class.delay_hours == result }

  @classes.map(class => class.delay_hours).max() else panic("there's always a first class")
}

// What a new store charges.
pub const standard = PriceList {
  classes: [
    Class { name: "hot", rent_per_kib_day: 20 },
    Class {
      name: "cool",
      rent_per_kib_day: 10,
      retrieval_per_kib: 300,
      retrieval_per_file: 100,
      min_days: 30,
    },
    Class {
      name: "cold",
      rent_per_kib_day: 4,
      retrieval_per_kib: 900,
      retrieval_per_file: 300,
      min_days: 90,
    },
    Class {
      name: "archive",
      rent_per_kib_day: 1,
      retrieval_per_kib: 2000,
      retrieval_per_file: 1000,
      min_days: 180,
      delay_hours: 12,
    },
  ],
}

// These are what the limits on prices come to for the largest file.
pub type Rent = Int where 0 <= it <= 1_000_000 << 20
pub type Fee = Int where 0 <= it <= (1_000_000_000 << 20) + 1_000_000_000

// A class as it's priced for one file. `class` is its position in the price list.
pub data Tier {
  class: Size,
  rent: Rent,
  retrieval: Fee,
  min_days: MinDays,
  delay_hours: DelayHours,
}

// A file is charged for each KiB that it has started, and an empty one for 1 KiB.
pub fn charged_kib(size: FileSize) -> Int {
  claim result >= 1 and size <= result * 1024
  claim result == 1 or size > (result - 1) * 1024

  max(size.ceil_div(1024), 1)
}

pub fn PriceList.tier(self, position: Size, size: FileSize) -> Tier {
  require position < @classes.size
  claim result.class == position and result.delay_hours == @classes[position].delay_hours

  class = @classes[position]
  kib = charged_kib(size)
  Tier {
    class: position,
    rent: class.rent_per_kib_day * kib,
    retrieval: class.retrieval_per_kib * kib + class.retrieval_per_file,
    min_days: class.min_days,
    delay_hours: class.delay_hours,
  }
}

// The classes that a file may be kept in, warmest first.
pub type Tiers = List<Tier>
  where it.size > 0 and it[0].retrieval == 0 and it[0].min_days == 0 and every i in 1..it.size {
    it[i].rent < it[i - 1].rent and it[i].class > it[i - 1].class
  }

// So there's never a tie for the coldest.
pub proof fn rents_differ(tiers: Tiers) {
  claim every j in 0..tiers.size {
    every i in 0..j { tiers[j].rent < tiers[i].rent }
  }
}

pub spec fn has_each_class_once(tiers: [Tier]) -> Bool {
  every one in tiers {
    every other in tiers { one.class != other.class or one == other }
  }
}

pub proof fn classes_differ(tiers: Tiers) { claim has_each_class_once(tiers) }

pub fn PriceList.tiers(self, size: FileSize, is_instant: Bool) -> Tiers {
  // A file that needs instant access gets no class with a delay.
  claim every tier in result {
    tier.class < @classes.size
      and tier == @tier(tier.class, size)
      and not (is_instant and @classes[tier.class].delay_hours > 0)
  }

  // No other class is left out.
  claim every position, class in @classes {
    (is_instant and class.delay_hours > 0) or result.has(@tier(position, size))
  }

  claim result[0].class == 0

  var tiers: List<Tier> = [@tier(0, size)]
  for position in 1..@classes.size {
    if is_instant and @classes[position].delay_hours > 0 { continue }
    tiers.push(@tier(position, size))
  }

  tiers
}
