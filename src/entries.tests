// The reports of files so costly that their charges may pass 2^63 - 1. test/too_large.py takes one
// through the built server.
import ./prices { Class, max_file_bytes }
import ./replays { Replay }
import ./rules { Rule }
import ./schedules { Spell }
import ./summaries { Summary, Totals }
import ./usage { File }

// Each of these is in the top half of what's allowed, so that a few thousand uses pass 2^63 - 1.
type LargeSize = Int where max_file_bytes / 2 <= it <= max_file_bytes
type HighRent = Int where 500_000 <= it <= 1_000_000
type HighFee = Int where 500_000_000 <= it <= 1_000_000_000
type LongStay = Int where 1825 <= it <= 3650
type Thousands = Int where 0 <= it <= 8
type Gap = Int where 1 <= it <= 100
type Percent = Int where 0 <= it <= 100

// A file that a rule sends down after each use, and that's used again `gap` days later.
data CostlyLife {
  size: LargeSize,
  rent: HighRent,
  fee: HighFee,
  min_days: LongStay,
  gap: Gap,
  thousands_of_uses: Thousands,
}

fn CostlyLife.uses(self) -> Int { @thousands_of_uses * 1000 }

fn CostlyLife.today(self) -> Date { Date.from_day_number(@uses() * @gap) }

fn CostlyLife.save(self, edit state: State, id: Str) -> File {
  hot = Class { name: "hot", rent_per_kib_day: @rent }
  cold = Class {
    name: "cold",
    rent_per_kib_day: @rent - 1,
    retrieval_per_kib: @fee,
    min_days: @min_days,
  }

  state.set_rules([Rule { class: "cold", idle_days: 0 }], Moment.epoch())
  for use in 0..@uses() {
    after = Date.from_day_number(use * @gap)
    state.spells.insert((id, after), Spell { after, days: @gap, is_instant: false, ending: :used })
  }

  File {
    first_name: "a",
    size: @size,
    prices: PriceList { classes: [hot, cold] },
    is_instant: false,
    uploaded: Date.from_day_number(0),
    last_used: @today(),
  }
}

// What it owes for the days before that one, in numbers that are wide enough for any bill.
fn CostlyLife.owes_before(self, day: Int) -> i128 {
  if day == 0 { return 0 }
  (idle_days, cold_rent) = (i128(day - 1), i128(@rent - 1))
  leaving = cold_rent * (@min_days - @gap) + @fee
  (@rent + idle_days * cold_rent + idle_days / @gap * leaving) * ((@size + 1023) / 1024)
}

fn is_exact_or_refused(exact: i128, send: fn() -> Int fails TooLarge) -> Bool {
  sent = send() catch TooLarge(_) { return exact > Int.max_value() }
  sent == exact
}

fn check_costly_reports(life: CostlyLife, one_end: Percent, other_end: Percent) {
  var state = State()
  (file, today) = (life.save(edit state, "a"), life.today())
  days = [one_end, other_end].map(percent => today.day_number() * percent / 100).sorted()
  (period, tracked) = (Period { first: days[0], last: days[1] }, state.track("a", file))

  in_period = life.owes_before(period.last + 1) - life.owes_before(period.first)
  expect is_exact_or_refused(in_period, () => {
    file_bill(state, tracked, today, period).bill.value.total
  })

  expect is_exact_or_refused(2 * in_period, () => {
    var summary = Summary()
    for _ in 0..2 { summary.add(state.bill(tracked, today, period), file.prices) }

    summary.total
  })

  (in_all, trial) = (life.owes_before(today.day_number() + 1), Trial(Replay {}, state))
  tried = trial.track(state, "a", file)
  expect is_exact_or_refused(in_all, () => file_comparison(state, tried, today, trial).actual.total)
  expect is_exact_or_refused(in_all, () => {
    var totals = Totals()
    totals.add(trial.compare(state, tried, today), file.prices)
    totals.actual.total
  })
}

test "near the limits on prices, a report is exact, or else really too large" (
  life: CostlyLife,
  one_end: Percent,
  other_end: Percent,
) {
  set_time_limit(2m)
  check_costly_reports(life, one_end, other_end)
}

test "at the limits on prices, a report is exact, or else really too large" {
  dearest = CostlyLife {
    size: max_file_bytes,
    rent: 1_000_000,
    fee: 1_000_000_000,
    min_days: 3650,
    gap: 1,
    thousands_of_uses: 2,
  }

  check_costly_reports(dearest, each(0, 50), each(0, 50, 100))
}
