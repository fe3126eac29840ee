// A file together with all else that decides its class, and the uses that bring it back.
import time { Date }
import ./names { Names, Renames }
import ./policy { Course }
import ./prices { Tier, Tiers }
import ./rules { Timeline }
import ./schedules { Spell }
import ./search
import ./usage { File, Now }

// Get one from `State.track`, which looks up the renames by the id. package.stet lets no other
// module make one, so they're always this file's own. It's a copy, and changing it saves nothing.
pub type TrackedFile {
  pub readonly id: Str,
  pub readonly file: File,
  pub readonly renames: Renames,
  pub readonly timeline: Frozen<Timeline>,  // the owner's rules, shared by a report's files
}

pub fn TrackedFile.new(
  id: Str,
  take file: File,
  take renames: Renames,
  take timeline: Frozen<Timeline>,
) -> TrackedFile {
  TrackedFile { id, file, renames, timeline }
}

// Returns the name that the file goes by.
pub fn TrackedFile.name(self) -> Str {
  // The claims about replies use this function, so it needs one of its own.
  claim result == (@renames.last()?.name else @file.first_name)

  @file.name(@renames)
}

pub fn TrackedFile.names(self) -> Names { Names { first: @file.first_name, renames: @renames } }

// Whether the rules can tell the two apart only by lists that were set, and names that were given,
// on `day` or later.
pub spec fn TrackedFile.agrees_before(self, other: TrackedFile, day: Int) -> Bool {
  @names().agree_before(other.names(), day)
    and other.file.size == @file.size
    and rules.agree_before(@timeline.value, other.timeline.value, day)
}

// Returns the class that the file is in.
pub fn TrackedFile.tier(self, today: Date) -> Tier {
  claim result.class < @file.prices.classes.size
  claim result.delay_hours == @file.prices.classes[result.class].delay_hours
  claim if @file.prices.tiers(@file.size, @file.is_instant) returns own {
    result == policy.standing(@course(own), @file.last_spell(today).days).tier
  }

  claim if @file.is_instant {
    @file.prices.classes[result.class].delay_hours == 0 and result.delay_hours == 0
  }

  tiers = @file.prices.tiers(@file.size, @file.is_instant)
  search.stays(@course(tiers), @file.last_spell(today).days).last()?.tier else tiers[0]
}

fn TrackedFile.course(self, tiers: Tiers) -> Course {
  Course { tracked: self, prices: @file.prices, tiers, used: @file.last_used.day_number() }
}

// Brings the file back to the first class. Returns the spell that this ends, or none if the file
// has already been used today.
pub fn TrackedFile.use(edit self, now: Now) -> Spell? {
  require @file.deleted is none
  claim self == TrackedFile { ..old self, file: @file }

  // The use is recorded, and the spell that it ends keeps the mark that it had.
  claim @file == File { ..old @file, last_used: now.today, ready_at: @file.ready_at }
  claim (result is none) == (old @file.last_used == now.today)
  claim if result is some(spell) {
    spell == Spell { ..(old @file).last_spell(now.today), ending: :used }
  }

  // A file that needs instant access is never made to wait.
  claim if @file.is_instant and old @file.ready_at is none { @file.ready_at is none }

  // A retrieval takes its class's delay, and asking again doesn't move its end.
  claim if result is not none and (old self).tier(now.today).delay_hours > 0 {
    (@file.awaited(now) else now.clock) == now.clock + 1h * (old self).tier(now.today).delay_hours
  } else {
    @file.awaited(now) == (old @file).awaited(now)
  }

  awaited = @file.awaited(now)
  if now.today == @file.last_used {
    if awaited is not none { @file.ready_at = awaited }  // It's sooner if the clock was set back.
    return none
  }

  ended = Spell { ..@file.last_spell(now.today), ending: :used }
  delay_hours = @tier(now.today).delay_hours
  @file.ready_at = if delay_hours > 0 { now.clock + 1h * delay_hours } else { awaited }
  @file.last_used = now.today
  ended
}

// The file is in a class with a delay, or on its way back from one.
pub data NotReady {}

// Sets whether the file needs instant access. A change is a use, so that a spell has one set of
// classes throughout, and this returns the spell that it ends.
pub fn TrackedFile.mark(edit self, is_instant: Bool, now: Now) -> Spell? {
  require @file.deleted is none
  claim if succeeds { @file.is_instant == is_instant } else { identical(self, old self) }

  // A file that becomes instant can be downloaded at once.
  claim if @file.is_instant and not old @file.is_instant {
    @file.ready_at is none
      and (old @file).awaited(now) is none
      and (old self).tier(now.today).delay_hours == 0
  }

  if is_instant == @file.is_instant { return none }
  if is_instant and (@file.awaited(now) is not none or @tier(now.today).delay_hours > 0) {
    fail NotReady {}
  }

  ended = @use(now)
  @file.is_instant = is_instant
  @file.ready_at = none  // Otherwise, setting the clock back could make an instant file wait.
  ended
}
