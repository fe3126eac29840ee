// The stored data, and the rules that every change to it follows.
part past

import system
import time { Date }
import server/attachments
import server/saved_state { Tx }
import server/store
import ./bills { Bill, Period }
import ./daily { billed }
import ./histories { History }
import ./names { Name, Names, Rename, Renames }
import ./prices { ClassName, PriceList }
import ./rules { Rules, Setting, Timeline }
import ./schedules { Spell }
import ./tracked { TrackedFile }
import ./usage { File, Now }

// What a download sends.
pub data Contents { media_type: Text, bytes: attachments.File }

// This keeps every date well short of the year 9999.
pub type SkippedDays = Int where 0 <= it <= 1_000_000

pub type State {
  pub files: store.Table<Text, File> = store.Table(),            // by id, including deleted ones
  pub contents: store.Table<Text, Contents> = store.Table(),     // of those that aren't deleted
  pub spells: store.Table<(Text, Date), Spell> = store.Table(),  // those that a use has ended
  pub prices: PriceList = prices.standard,                       // for new uploads

  // The last list of rules that was set on each day. The moves that they made are worked out from
  // these.
  rule_lists: store.Table<Date, Frozen<Rules>> = store.Table(),

  // The last name that a file was given on each day. A rule's prefix goes by the name at the time,
  // so earlier ones are kept.
  new_names: store.Table<(Text, Date), Name> = store.Table(),

  pub skipped_days: SkippedDays = 0,
  latest_day: Date = time.date(Moment.epoch()),  // of any change or bill
}

pub State is store.Tables

// What a new store holds. Tests use this to build one without a server.
pub fn State.new() -> State { State {} }

pub const database = saved_state.Database<State>.new()

// There's one owner, who may fill the disk.
pub const options = saved_state.Options {
  files: attachments.Options {
    max_bytes_per_owner: system.no_limit,
    max_files_per_owner: 1_000_000,
  },
}

// If the machine's clock is set back, the date stays at that of the latest change or bill until the
// clock catches up.
pub fn State.now(self, clock: Moment) -> Now {
  with_skips = clock + 24h * @skipped_days
  Now { today: time.date(max(with_skips, @latest_day.start_of_day())), clock: with_skips }
}

pub fn State.today(self, clock: Moment) -> Date {
  claim result >= @latest_day

  @now(clock).today
}

// Whatever dates were saved before, a file that's asked for has arrived once its longest delay has
// gone by on the machine's clock.
pub proof fn retrievals_end(state: State, id: Text, file: File, asked: Moment, later: Moment) {
  require file.deleted is none and later >= asked + 1h * file.prices.longest_delay_hours()
  claim if once_used(id, file, state, asked) returns used { used.awaited(state.now(later)) is none }
}

fn once_used(id: Str, file: File, state: State, clock: Moment) -> File {
  require file.deleted is none

  var tracked = state.track(id, file)
  _ = tracked.use(state.now(clock))
  tracked.file
}

pub fn State.has_open_past_days(self, clock: Moment) -> Bool { @today(clock) > @latest_day }

// After this, nothing can be charged to a day before today.
pub fn State.close_past_days(edit self, clock: Moment) { @latest_day = @today(clock) }

// Returns the file with that id, unless it has been deleted.
pub fn State.kept(self, id: Str) -> (File, Contents)? {
  contents = try @contents.get(id)
  (@kept_file(id), contents)
}

// Returns the file for an id that's in `contents`.
pub fn State.kept_file(self, id: Str) -> File {
  file = @files.get(id) else panic("contents belong to a file")
  if file.deleted is not none { panic("a deleted file has no contents") }
  file
}

pub fn State.timeline(self) -> Frozen<Timeline> {
  // It has the lists that are saved, each with its own day, and no others.
  claim every day: Date {
    if @rule_lists.row(day) is some(rules) {
      result.value.has(Setting { day: day.day_number(), rules })
    }
  }

  claim every setting in result.value {
    any day: Date {
      day.day_number() == setting.day and @rule_lists.row(day) == setting.rules
    }
  }

  lists = @rule_lists.all().to_list()
  Frozen.of(lists.map(((day, rules)) => Setting { day: day.day_number(), rules }))
}

pub fn State.latest_rules(self) -> Rules {
  @rule_lists.all().reversed().first()?.value().value else []
}

// The rules are in force from tonight. A list that's sent again isn't saved again, since working
// out a file's class reads each one.
pub fn State.set_rules(edit self, rules: Rules, clock: Moment) {
  if rules != @latest_rules() { @rule_lists.put(@today(clock), Frozen.of(rules)) }
}

// Whether these are the names that are saved for this file, each with its own day, and no others.
spec fn State.has_renames(self, id: Str, renames: Renames) -> Bool {
  (every day: Date {
    if @new_names.row((id, day)) is some(name) {
      renames.has(Rename { day: day.day_number(), name })
    }
  })
    and every rename in renames {
      any key: (Text, Date) {
        key.0 == id and key.1.day_number() == rename.day and @new_names.row(key) == rename.name
      }
    }
}

fn State.renames(self, id: Str) -> Renames {
  claim @has_renames(id, result)

  @new_names.all()
    .under(id)
    .to_list()
    .map(((key, name)) => Rename { day: key.1.day_number(), name })
}

// Returns the name that the file goes by, without reading the rules as `track` does.
pub fn State.name_of(self, id: Str, file: File) -> Text { file.name(@renames(id)) }

// Returns the file with its renames and the saved rules.
pub fn State.track(self, id: Str, take file: File) -> TrackedFile {
  from id

  @track_under(@timeline(), id, file)
}

// Returns the file with its renames and these rules, which are a replay's, or the saved ones if
// they've been read once for many files.
pub fn State.track_under(
  self,
  timeline: Frozen<Timeline>,
  id: Str,
  take file: File,
) -> TrackedFile {
  from id

  claim result.id == id and result.file == old file and result.timeline == timeline
  claim result.renames == @renames(id) and @has_renames(id, result.renames)

  TrackedFile(id, file, @renames(id), timeline)
}

pub fn State.rename(edit self, id: Str, file: File, name: Name, today: Date) {
  claim identical(self, State { ..old self, new_names: @new_names })
  claim @new_names.differs_only_at(old @new_names, (id, today))

  // The file then goes by that name, given that nothing is saved for a later day.
  claim if (old self).renames(id) returns earlier and @renames(id) returns now {
    if every rename in earlier { rename.day <= today.day_number() } { file.name(now) == name }
  }

  if name != file.name(@renames(id)) { @new_names.put((id, today), name) }
}

// Returns those of the names that are in neither the current prices nor any file's, even a deleted
// one's.
pub fn State.unknown_classes(self, names: [ClassName]) -> List<ClassName> {
  var unknown = names.filter(name => not prices.has_class(@prices.classes, name))
  for row in @files.all() {
    if unknown.is_empty() { break }
    row.read(file => unknown.retain(name => not prices.has_class(file.prices.classes, name)))
  }

  unknown
}

// `prices` is the file's own, except in a replay.
pub fn State.history(self, tracked: TrackedFile, today: Date, prices: PriceList) -> History {
  from tracked, prices

  claim result.tracked == tracked and result.prices == prices
  claim result.uploaded == tracked.file.uploaded
  claim result.spells.last() is some(spell) and tracked.file.has_last_spell(spell, today)
  claim result.tiers == prices.tiers(tracked.file.size, false)
  claim result.instant_tiers == prices.tiers(tracked.file.size, true)

  // It has the spells that are saved for this file, and no other file's.
  claim every day: Date {
    if @spells.row((tracked.id, day)) is some(spell) { result.spells.has(spell) }
  }

  claim every spell in result.spells {
    spell == result.spells.last()
      or any key: (Text, Date) { key.0 == tracked.id and @spells.row(key) == spell }
  }

  ended = @spells.all().under(tracked.id).values()
  prove every spell in ended {
    any key: (Text, Date) { key.0 == tracked.id and @spells.row(key) == spell }
  }

  History(tracked, ended, today, prices)
}

pub fn State.bill(self, tracked: TrackedFile, today: Date, period: Period) -> Bill {
  // It charges what the file owes at its own prices, for each day of the period and no other.
  claim if @history(tracked, today, tracked.file.prices) returns history {
    every day: Int {
      billed(result.charges, day)
        == if period.first <= day <= period.last { history.owes(day) } else { [] }
    }
  }

  @history(tracked, today, tracked.file.prices).bill().within(period)
}

// Saves a file that has been used, along with the spell that the use ended, if any.
pub fn State.save_use(edit self, id: Str, file: File, ended: Spell?) {
  if ended is some(spell) { @spells.insert((id, spell.after), spell) }
  if @files.get(id) != file { @files.put(id, file) }
}

pub State is saved_state.Stored {
  keeps_files = true

  fn add_to_change(_before: State, edit after: State, edit tx: Tx) { after.close_past_days(tx.now) }

  fn rules(before: State, after: State, edit tx: Tx) {
    // A new table won't compile until it's listed here.
    State {
      files,
      contents,
      spells: _,
      prices: _,
      rule_lists: _,
      new_names: _,
      skipped_days: _,
      latest_day: _,
    } = after

    are_fixed = contents.all_changes(before.contents, (_, was, now) => was is none or now is none)
    kept_fixed = tx.keeps_rule("a file's contents are never replaced", are_fixed)
    proved require kept_fixed

    have_contents = contents.all_changes(before.contents, (id, _, _) => after.contents_match(id))
      and files.all_changes(before.files, (id, _, _) => after.contents_match(id))
    kept_contents = tx.keeps_rule("a file has its contents until it's deleted", have_contents)
    proved require kept_contents

    have_right_terms = files.all_changes(before.files, (id, was, now) => {
      was is not none
        or (now?.prices == before.prices and now?.size == contents.get(id)?.bytes.blob.size)
    })

    kept_terms = tx.keeps_rule("a new file has today's prices and its real size", have_right_terms)
    proved require kept_terms

    are_ready = files.all_changes(before.files, (_, was, now) => {
      is_instant_but_delayed(was) or not is_instant_but_delayed(now)
    })

    kept_ready = tx.keeps_rule("an instant file is never made to wait", are_ready)
    proved require kept_ready

    kept_past = tx.keeps_rule("the past never changes", keeps_the_past(before, after))
    proved require kept_past

    // The same rule, in the form that the proofs in past.stet start from.
    if not tx.skips_proof {
      proved require every id: Text { file_keeps_its_past(before, after, id) }
      proved require rules_keep_their_past(before, after)
      proved require names_keep_their_past(before, after)
    }
  }
}

fn State.contents_match(self, id: Str) -> Bool {
  @contents.has(id) == (@files.get(id) is some(file) and file.deleted is none)
}

fn is_instant_but_delayed(row: File?) -> Bool {
  row is some(file) and file.is_instant and file.ready_at is not none
}

// Whether all that the change records is what happened on its own day.
fn keeps_the_past(before: State, after: State) -> Bool {
  today = after.latest_day
  spells_stay = after.spells.all_changes(before.spells, ((id, day), was, _) => {
    was is none and before.files.get(id)?.last_used == day and after.files.get(id)?.last_used != day
  })

  files_go_on = after.files.all_changes(before.files, (id, was, now) => {
    file = now else return false
    earlier = was else return file.uploaded == today and file.last_used == today
    continues(earlier, file, after.spells.get((id, earlier.last_used)), today)
  })

  rules_stay = after.rule_lists.all_changes(before.rule_lists, (day, _, _) => day == today)
  names_stay = after.new_names.all_changes(before.new_names, ((id, day), _, _) => {
    day == today and after.contents.has(id)
  })

  spells_stay and files_go_on and rules_stay and names_stay and today >= before.latest_day
}

// Whether `now` differs from `was` only in what happened today. `ended` is the saved spell that
// began at the last use of `was`. Its spec is `only_today_differs`, in past.stet.
fn continues(was: File, now: File, ended: Spell?, today: Date) -> Bool {
  claim if result { only_today_differs(was, now, ended, today) }

  has_same_terms = now.first_name == was.first_name
    and now.size == was.size
    and now.prices == was.prices
    and now.uploaded == was.uploaded
  has_same_spells = if now.last_used == was.last_used {
    now.is_instant == was.is_instant or now.last_used == today
  } else {
    now.last_used == today and ended == Spell { ..was.last_spell(today), ending: :used }
  }

  was.deleted is none and (now.deleted else today) == today and has_same_terms and has_same_spells
}
