// What's remembered about a file, even once it's deleted: its prices, and the days when it was
// used. Its class and its charges are worked out from those, its names and the owner's rules, so
// nothing has to run at midnight.
import time { Date }
import server/store
import ./names { Name, Names, Renames }
import ./policy { Course }
import ./prices { FileSize, PriceList, Tier, Tiers }
import ./rules { FileRules, Timeline }
import ./schedules { Days, Spell }

// Files are charged by `today`, which never goes back, and so stands still while the clock is
// behind it. Retrievals are timed by `clock`, which always runs, but may have been set back.
pub data Now { today: Date, clock: Moment }

pub data File {
  first_name: Name,  // the one that it was uploaded under
  size: FileSize,
  prices: PriceList,  // those in force when it was uploaded
  is_instant: Bool,
  uploaded: Date,
  last_used: Date,
  ready_at: Moment? = none,  // when its latest delayed retrieval ends, by `Now.clock`
  deleted: Date? = none,
}

pub File is store.Row { first_name as "name" }

// Returns the name that the file goes by.
pub fn File.name(self, renames: Renames) -> Str {
  // It's also the one that the rules go by, from the night of the last rename on.
  claim every day: Int {
    if (renames.last()?.day else day) <= day {
      result == Names { first: @first_name, renames }.on(day)
    }
  }

  renames.last()?.name else @first_name
}

pub spec fn File.has_last_spell(self, spell: Spell, today: Date) -> Bool {
  spell.after == @last_used
    and spell.last_day() == (@deleted else today).day_number()
    and spell.is_instant == @is_instant
    and spell.ending == if @deleted is none { :still_idle } else { :deleted }
}

// Returns the spell that began at the last use, as it stands today.
pub fn File.last_spell(self, today: Date) -> Spell {
  claim @has_last_spell(result, today)

  end = @deleted else today
  Spell {
    after: @last_used,
    days: Days.of(time.days_between(@last_used, end)) else panic("the date never goes back"),
    is_instant: @is_instant,
    ending: if @deleted is none { :still_idle } else { :deleted },
  }
}

// `prices` is the file's own, except in a replay.
pub fn File.rules(self, prices: PriceList, timeline: Timeline, renames: Renames) -> FileRules {
  from self, prices, timeline

  FileRules { timeline, names: Names { first: @first_name, renames }, size: @size, prices }
}

// Returns the class that the file is in.
pub fn File.tier(self, today: Date, timeline: Timeline, renames: Renames) -> Tier {
  claim result.class < @prices.classes.size
  claim result.delay_hours == @prices.classes[result.class].delay_hours
  claim if @prices.tiers(@size, @is_instant) returns own
      and @rules(@prices, timeline, renames) returns sent_by {
    result == policy.standing(@course(own, sent_by), @last_spell(today).days).tier
  }

  claim if @is_instant {
    @prices.classes[result.class].delay_hours == 0 and result.delay_hours == 0
  }

  tiers = @prices.tiers(@size, @is_instant)
  own_rules = @rules(@prices, timeline, renames)
  policy.stays(@course(tiers, own_rules), @last_spell(today).days).last()?.tier else tiers[0]
}

fn File.course(self, tiers: Tiers, own_rules: FileRules) -> Course {
  Course { tiers, rules: own_rules, used: @last_used.day_number() }
}

// Brings the file back to the first class. Returns the spell that this ends, or none if the file
// has already been used today.
pub fn File.use(edit self, now: Now, timeline: Timeline, renames: Renames) -> Spell? {
  require @deleted is none

  // The use is recorded, and the spell that it ends keeps the mark that it had.
  claim self == File { ..old self, last_used: now.today, ready_at: @ready_at }
  claim (result is none) == (old @last_used == now.today)
  claim if result is some(spell) {
    spell == Spell { ..(old self).last_spell(now.today), ending: :used }
  }

  // A file that needs instant access is never made to wait.
  claim if @is_instant and old @ready_at is none { @ready_at is none }

  // A retrieval takes its class's delay, and asking again doesn't move its end.
  claim if result is not none and (old self).tier(now.today, timeline, renames).delay_hours > 0 {
    (@awaited(now) else now.clock)
      == now.clock + 1h * (old self).tier(now.today, timeline, renames).delay_hours
  } else {
    @awaited(now) == (old self).awaited(now)
  }

  awaited = @awaited(now)
  if now.today == @last_used {
    if awaited is not none { @ready_at = awaited }  // It's sooner if the clock has been set back.
    return none
  }

  ended = Spell { ..@last_spell(now.today), ending: :used }
  delay_hours = @tier(now.today, timeline, renames).delay_hours
  @ready_at = if delay_hours > 0 { now.clock + 1h * delay_hours } else { awaited }
  @last_used = now.today
  ended
}

// Returns when the file will be ready, if it's still being retrieved.
pub fn File.awaited(self, now: Now) -> Moment? {
  planned = try @ready_at

  // Setting the clock back doesn't undo an earlier day's arrival, or make a wait longer than the
  // longest delay.
  if @last_used < now.today and planned <= now.today.start_of_day() { return none }
  ready_at = min(planned, now.clock + 1h * @prices.longest_delay_hours())
  if now.clock < ready_at { ready_at } else { none }
}

// The file is in a class with a delay, or on its way back from one.
pub data NotReady {}

// Sets whether the file needs instant access. A change is a use, so that a spell has one set of
// classes throughout, and this returns the spell that it ends.
pub fn File.mark(
  edit self,
  is_instant: Bool,
  now: Now,
  timeline: Timeline,
  renames: Renames,
) -> Spell? {
  require @deleted is none
  claim if succeeds { @is_instant == is_instant } else { identical(self, old self) }

  // A file that becomes instant can be downloaded at once.
  claim if @is_instant and not old @is_instant {
    @ready_at is none
      and (old self).awaited(now) is none
      and (old self).tier(now.today, timeline, renames).delay_hours == 0
  }

  if is_instant == @is_instant { return none }
  if is_instant
      and (@awaited(now) is not none or @tier(now.today, timeline, renames).delay_hours > 0) {
    fail NotReady {}
  }

  ended = @use(now, timeline, renames)
  @is_instant = is_instant
  @ready_at = none  // Otherwise, setting the clock back could make an instant file wait.
  ended
}
