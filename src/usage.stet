// What's remembered about a file, even once it's deleted: its prices, and the days when it was
// used. Its class and its charges are worked out from those, so nothing has to run at midnight.
import time { Date }
import ./policy
import ./prices { FileSize, PriceList, Tier }
import ./schedules { Days, Spell }

pub type Name = Text where 1 <= it.size <= 255

pub data File {
  name: Name,
  size: FileSize,
  prices: PriceList,  // those in force when it was uploaded
  is_instant: Bool,
  uploaded: Date,
  last_used: Date,
  ready_at: Moment? = none,  // when its latest delayed retrieval ends
  deleted: Date? = none,
}

// Returns the spell that began at the last use, as it stands today.
pub fn File.last_spell(self, today: Date) -> Spell {
  end = @deleted else today
  Spell {
    after: @last_used,
    days: Days.of(time.days_between(@last_used, end)) else panic("the date never goes back"),
    is_instant: @is_instant,
    ending: if @deleted is none { :still_idle } else { :deleted },
  }
}

// Returns the class that the file is in.
pub fn File.tier(self, today: Date) -> Tier {
  claim result.class < @prices.classes.size
  claim if @is_instant {
    @prices.classes[result.class].delay_hours == 0 and result.delay_hours == 0
  }

  tiers = @prices.tiers(@size, @is_instant)
  policy.stays(tiers, @last_spell(today).days).last()?.tier else tiers[0]
}

// Brings the file back to the first class. Returns the spell that this ends, or none if the file
// has already been used today.
pub fn File.use(edit self, now: Moment) -> Spell? {
  require @deleted is none

  // A file that needs instant access is never made to wait.
  claim if @is_instant { @ready_at == old @ready_at }

  today = time.date(now)
  if today == @last_used { return none }

  ended = Spell { ..@last_spell(today), ending: :used }
  delay_hours = @tier(today).delay_hours
  if delay_hours > 0 { @ready_at = now + 1h * delay_hours }
  @last_used = today
  ended
}

// Returns when the file will be ready, if it's still being retrieved.
pub fn File.awaited(self, now: Moment) -> Moment? {
  if @ready_at is some(ready_at) and now < ready_at { ready_at } else { none }
}
