// What's remembered about a file, even once it's deleted: its prices, and the days when it was
// used. Its class and its charges are worked out from those, its names and the owner's rules
// (tracked.stet), so nothing has to run at midnight.
import time { Date }
import server/store
import ./names { Name, Names, Renames }
import ./prices { FileSize, PriceList }
import ./schedules { Days, Spell }

// Files are charged by `today`, which never goes back, and so stands still while the clock is
// behind it. Retrievals are timed by `clock`, which always runs, but may have been set back.
pub data Now { today: Date, clock: Moment }

pub data File {
  first_name: Name,  // the one that it was uploaded under
  size: FileSize,
  prices: PriceList,  // those in force when it was uploaded
  is_instant: Bool,
  uploaded: Date,
  last_used: Date,
  ready_at: Moment? = none,  // when its latest delayed retrieval ends, by `Now.clock`
  deleted: Date? = none,
}

pub File is store.Row { first_name as "name" }

// Returns the name that the file goes by.
pub fn File.name(self, renames: Renames) -> Str {
  // It's also the one that the rules go by, from the night of the last rename on.
  claim every day: Int {
    if (renames.last()?.day else day) <= day {
      result == Names { first: @first_name, renames }.on(day)
    }
  }

  renames.last()?.name else @first_name
}

pub spec fn File.has_last_spell(self, spell: Spell, today: Date) -> Bool {
  spell.after == @last_used
    and spell.last_day() == (@deleted else today).day_number()
    and spell.is_instant == @is_instant
    and spell.ending == if @deleted is none { :still_idle } else { :deleted }
}

// Returns the spell that began at the last use, as it stands today.
pub fn File.last_spell(self, today: Date) -> Spell {
  claim @has_last_spell(result, today)

  end = @deleted else today
  Spell {
    after: @last_used,
    days: Days.of(time.days_between(@last_used, end)) else panic("the date never goes back"),
    is_instant: @is_instant,
    ending: if @deleted is none { :still_idle } else { :deleted },
  }
}

// Returns when the file will be ready, if it's still being retrieved.
pub fn File.awaited(self, now: Now) -> Moment? {
  planned = try @ready_at

  // Setting the clock back doesn't undo an earlier day's arrival, or make a wait longer than the
  // longest delay.
  if @last_used < now.today and planned <= now.today.start_of_day() { return none }
  ready_at = min(planned, now.clock + 1h * @prices.longest_delay_hours())
  if now.clock < ready_at { ready_at } else { none }
}
