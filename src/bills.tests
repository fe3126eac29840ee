import ./prices { standard }
import ./schedules { Days, Ending, Spell }

fn date(day: time.DayNumber) -> Date { Date.from_day_number(day) }

// Returns a plan for a file of 1 KiB, from the class and the length of each stay.
fn plan(after: time.DayNumber, stays: [(Size, Days)], ending: Ending) -> Plan {
  Plan {
    spell: Spell { after: date(after), days: stays.sum(stay => stay.1), is_instant: false, ending },
    stays: stays.map(((class, days)) => Stay { tier: standard.tier(class, 1024), days }),
  }
}

fn bill_for(plans: [Plan]) -> Bill { itemize(date(0), standard.tier(0, 1024), plans) }

fn lines(bill: Bill) -> List<Text> {
  bill.charges.map(it => "day {it.day}: {it.kind} in {it.class}, {it.quantity} x {it.price}")
}

expect lines(bill_for([])) == ["day 0: rent in 0, 1 x 20"]

test "rent in the first class is one line, however often the file is used" {
  bill = bill_for([plan(0, [(0, 2)], :used), plan(2, [(0, 3)], :still_idle)])
  expect lines(bill) == ["day 0: rent in 0, 6 x 20"] and bill.total == 120
}

test "a use pays for retrieval and for leaving early, and a delete only for leaving early" {
  bill = bill_for([plan(0, [(1, 10)], :used), plan(10, [(1, 30), (2, 89)], :deleted)])
  expect lines(bill) == [
    "day 0: rent in 0, 1 x 20",
    "day 1: rent in 1, 10 x 10",
    "day 10: early_leave in 1, 20 x 10",
    "day 10: retrieval in 1, 1 x 400",
    "day 11: rent in 1, 30 x 10",
    "day 41: rent in 2, 89 x 4",
    "day 129: early_leave in 2, 1 x 4",
  ]

  expect bill.total == 1380
}

expect bill_for([plan(0, [(3, 5)], :still_idle)]).total == 25

test "a period has its own days of rent, and the fees that fell in it" {
  bill = bill_for([plan(0, [(1, 10)], :used)])
  expect lines(bill.within(Period { first: 3, last: 9 })) == ["day 3: rent in 1, 7 x 10"]
  expect bill.within(Period { first: 10, last: 10 }).total == 610
  expect bill.within(Period { first: 11, last: 99 }).charges == []
}
