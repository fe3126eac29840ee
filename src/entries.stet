// One file's entry in a bill, hindsight or a replay, as the routes send it.
import format
import json { Json }
import time { Date }
import ./bills { Bill, Kind, Period }
import ./daily
import ./prices { PriceList }
import ./replays { Trial }
import ./state { State }
import ./summaries { TooLarge }
import ./tracked { TrackedFile }

// Rent is for the days from `from` through `through`. A fee falls on one day, which is both.
pub data ChargeView {
  kind: Kind,
  class: Text,
  from: Date,
  through: Date,
  quantity: Int,
  price: Int,
  amount: Int,
}

pub data BillView { total: Int, charges: List<ChargeView> }

fn bill_view(bill: Bill, prices: PriceList) -> BillView {
  claim fails == (bill.total > Int.max_value())
  claim if succeeds {
    result.total == bill.total and result.charges.sum(view => view.amount) == result.total
  }

  // Each line is shown as it is, with its class's name and the dates of just the days that it's
  // for.
  claim if succeeds {
    result.charges.size == bill.charges.size and every i, charge in bill.charges {
      view = result.charges[i]
      view.class == prices.classes[charge.class].name
        and (view.kind, view.quantity, view.price)
          == (charge.kind, Int(charge.quantity), Int(charge.price))
        and view.amount == view.quantity * view.price
        and every day: Int {
          (view.from.day_number() <= day <= view.through.day_number())
            == (daily.share(charge, day).size > 0)
        }
    }
  }

  if bill.total > Int.max_value() { fail TooLarge {} }
  charges = bill.charges.map(charge => ChargeView {
    kind: charge.kind,
    class: prices.classes[charge.class].name,
    from: Date.from_day_number(charge.day),
    through: Date.from_day_number(
      if charge.kind is :rent { charge.day + charge.quantity - 1 } else { charge.day }
    ),
    quantity: charge.quantity,
    price: charge.price,
    amount: charge.amount(),
  })

  BillView { total: Int(bill.total), charges }
}

pub data FileBill is Json { id: Text, name: Text, size: Int, bill: format.Flat<BillView> }

pub fn file_bill(state: State, tracked: TrackedFile, today: Date, period: Period) -> FileBill {
  claim if succeeds { result.id == tracked.id and result.size == tracked.file.size }
  claim if succeeds { result.name == tracked.name() }

  bill = state.bill(tracked, today, period)
  FileBill {
    id: tracked.id,
    name: tracked.name(),
    size: tracked.file.size,
    bill: format.Flat(bill_view(bill, tracked.file.prices)),
  }
}

// A bill's lines of rent are its schedule.
pub data FileComparison is Json {
  id: Text,
  name: Text,
  size: Int,
  actual: BillView,
  waits: Int,
  cheapest: BillView,
}

pub fn file_comparison(
  state: State,
  tracked: TrackedFile,
  today: Date,
  trial: Trial,
) -> FileComparison {
  claim if succeeds { result.id == tracked.id and result.size == tracked.file.size }
  claim if succeeds { result.name == tracked.name() }

  prices = trial.prices(tracked.file)
  comparison = trial.compare(state, tracked, today)
  FileComparison {
    id: tracked.id,
    name: tracked.name(),
    size: tracked.file.size,
    actual: bill_view(comparison.actual, prices),
    waits: comparison.waits,
    cheapest: bill_view(comparison.cheapest, prices),
  }
}
