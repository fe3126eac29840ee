// The routes that report what files cost. Each report is given in total, file by file in pages, and
// for one file. Deleted files are included.
import error
import time { Date }
import server/http { Request, SignedIn }
import server/verbs { Verbs }
import ./bills { Period }
import ./entries { FileBill, FileComparison, file_bill, file_comparison }
import ./long_reads
import ./pages { Page }
import ./replays { Replay, Trial }
import ./ruling
import ./state { database, State }
import ./summaries { Summary, TooLarge, Totals }
import ./usage { File }

pub fn add_routes(edit router: http.Router<Text>) {
  // A total reads every file's history.
  router.with(long_reads.options, group => {
    group.write("GET /bill", bill_total)  // A bill saves its date.
    group.read("GET /hindsight", hindsight_total)

    // allow(mass-assignment): these prices and rules are never saved.
    group.read("POST /replay", replay_total)
  })

  // These read only some files, but each may have a long history.
  router.with(http.Options { slow: :finish }, group => {
    group.write("GET /bill/files", bill_page)
    group.write("GET /bill/files/:id", bill_file)

    group.read("GET /hindsight/files", hindsight_page)
    group.read("GET /hindsight/files/:id", hindsight_file)

    // allow(mass-assignment): these prices and rules are never saved.
    group.read("POST /replay/files", replay_page)

    // allow(mass-assignment): these prices and rules are never saved.
    group.read("POST /replay/files/:id", replay_file)
  })
}

// Runs a report on the data as it is at one moment, and gives it today's date.
fn report<T: Copy + Owned>(
  request: Request,
  clock: Moment,
  make: pure fn(State, Date) -> T fails error.Error | TooLarge,
) -> T {
  database.read(request, state => make(state, state.today(clock))) catch TooLarge(_) {
    fail error.new(422, "The total is too large to send.", code: "total_too_large")
  }
}

// The same, for a report that reads every file.
fn report_on_all<T: Copy + Owned>(
  request: Request,
  clock: Moment,
  make: pure fn(State, Date) -> T fails error.Error | TooLarge,
) -> T {
  long_reads.run(() => report(request, clock, make))
}

type Entry<T> = fits(T) | too_large

// Returns a page of the files' entries. The store also asks for one past the page's end, to see if
// there's more, and that one isn't sent, so it may be too large.
fn page_of<T: Copy + Owned>(
  state: State,
  wanted: pages.Wanted,
  entry_for: pure fn(Str, File) -> T fails TooLarge,
) -> Page<T> {
  page = state.files.all().page<Entry<T>>(wanted.cursor, wanted.limit, (id, file) => {
    Entry.fits(entry_for(id, file)) catch TooLarge(_) { :too_large }
  })

  var files = List<T>()
  for item in take page.items {
    :fits(entry) = take item else fail TooLarge {}
    files.push(entry)
  }

  Page { files, next: page.next }
}

// Saves today's date and returns the time, for a bill to be made by. Otherwise a clock that's set
// back, or a download that's still being saved at midnight, could add to a day that has been
// billed.
fn close_past_days(owner: SignedIn<Text>) -> Moment {
  clock = Clock.now()
  if database.state().has_open_past_days(clock) {
    database.change(owner, (state, tx) => {
      tx.allow_when_full()
      state.close_past_days(clock)
    }) catch e {
      // The owner can still read their bill when the disk has failed.
      Log.line("couldn't save the date of a bill: {e}")
    }
  }

  clock
}

data Dates { from: Date? = none, through: Date? = none }
Dates is http.Query { null_is_none = false }  // An empty date is refused.

// An end that's left out is open.
fn Dates.period(self) -> Period {
  first = @from?.day_number() else bills.all_time.first
  last = @through?.day_number() else bills.all_time.last
  if first > last { fail error.bad_request("`from` is after `through`.") }
  Period { first, last }
}

fn bill_total(owner: SignedIn<Text>, request: Request, dates: Dates) -> Summary {
  period = dates.period()
  report_on_all(request, close_past_days(owner), (state, today) => {
    timeline = state.timeline()
    var summary = Summary()
    for row in state.files.all() {
      tracked = state.track_under(timeline, row.key(), row.value())
      summary.add(state.bill(tracked, today, period), tracked.file.prices)
    }

    summary
  })
}

fn bill_page(
  owner: SignedIn<Text>,
  request: Request,
  dates: Dates,
  wanted: pages.Wanted,
) -> Page<FileBill> {
  period = dates.period()
  report(request, close_past_days(owner), (state, today) => {
    timeline = state.timeline()
    page_of(state, wanted, (id, file) => {
      file_bill(state, state.track_under(timeline, id, file), today, period)
    })
  })
}

fn bill_file(owner: SignedIn<Text>, request: Request, id: Str, dates: Dates) -> FileBill {
  period = dates.period()
  report(request, close_past_days(owner), (state, today) => {
    file_bill(state, state.track(id, error.found(state.files.get(id))), today, period)
  })
}

fn check_replay(request: Request, replay: Replay) {
  if replay.rules is some(rules) { ruling.check_classes(request, rules, replay.classes) }
}

fn replay_total(_: SignedIn<Text>, request: Request, replay: Replay) -> Totals {
  check_replay(request, replay)
  report_on_all(request, Clock.now(), (state, today) => {
    trial = Trial(replay, state)
    var totals = Totals()
    for row in state.files.all() {
      tracked = trial.track(state, row.key(), row.value())
      totals.add(trial.compare(state, tracked, today), trial.prices(tracked.file))
    }

    totals
  })
}

fn replay_page(
  _: SignedIn<Text>,
  request: Request,
  wanted: pages.Wanted,
  replay: Replay,
) -> Page<FileComparison> {
  check_replay(request, replay)
  report(request, Clock.now(), (state, today) => {
    trial = Trial(replay, state)
    page_of(state, wanted, (id, file) => {
      file_comparison(state, trial.track(state, id, file), today, trial)
    })
  })
}

fn replay_file(_: SignedIn<Text>, request: Request, id: Str, replay: Replay) -> FileComparison {
  check_replay(request, replay)
  report(request, Clock.now(), (state, today) => {
    trial = Trial(replay, state)
    file_comparison(state, trial.track(state, id, error.found(state.files.get(id))), today, trial)
  })
}

fn hindsight_total(owner: SignedIn<Text>, request: Request) -> Totals {
  replay_total(owner, request, Replay {})
}

fn hindsight_page(
  owner: SignedIn<Text>,
  request: Request,
  wanted: pages.Wanted,
) -> Page<FileComparison> {
  replay_page(owner, request, wanted, Replay {})
}

fn hindsight_file(owner: SignedIn<Text>, request: Request, id: Str) -> FileComparison {
  replay_file(owner, request, id, Replay {})
}
