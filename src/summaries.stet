// Many files' charges, added up by class and kind.
import json { Json }
import ./bills { Bill, Charge, Kind, exact_amount }
import ./histories { Comparison }
import ./prices { PriceList }

pub data Line { class: Text, kind: Kind, amount: Int }

pub type Summary { pub readonly total: Int = 0, pub readonly lines: List<Line> = [] }
  // The lines add up to exactly the total.
  claim @total == @lines.sum(line => line.amount)

pub Summary is Json

pub fn Summary.new() -> Summary { Summary {} }

// The total doesn't fit in 63 bits.
pub data TooLarge {}

spec fn listed(lines: [Line], class: Str, kind: Kind) -> Int {
  lines.sum(line => if line.kind == kind and line.class == class { line.amount } else { 0 })
}

spec fn charged(charges: [Charge], prices: PriceList, class: Str, kind: Kind) -> Int {
  charges.sum(charge => {
    is_in_class = prices.classes.get(charge.class) is some(found) and found.name == class
    if charge.kind == kind and is_in_class { exact_amount(charge) } else { 0 }
  })
}

// `prices` names the bill's classes. Those of the same name in several price lists share a line.
pub fn Summary.add(edit self, bill: Bill, prices: PriceList) {
  claim fails == (old @total + bill.total > Int.max_value())
  claim @total == old @total + if succeeds { bill.total } else { 0 }

  // Each charge goes on the line for its own class and kind.
  claim if succeeds {
    every name: Text {
      every kind: Kind {
        listed(@lines, name, kind)
          == listed(old @lines, name, kind) + charged(bill.charges, prices, name, kind)
      }
    }
  }

  if bill.total > Int.max_value() - @total { fail TooLarge {} }
  for at, charge in bill.charges {
    invariant @total == old @total + bill.charges[..at].sum(each => exact_amount(each))
    invariant every name: Text {
      every kind: Kind {
        listed(@lines, name, kind)
          == listed(old @lines, name, kind) + charged(bill.charges[..at], prices, name, kind)
      }
    }

    class = prices.classes[charge.class].name
    if @lines.find_where(line => line.kind == charge.kind and line.class == class) is some(found) {
      @lines[found].amount += charge.amount()
    } else {
      @lines.push(Line { class, kind: charge.kind, amount: charge.amount() })
    }

    @total += charge.amount()
  }
}

pub type Totals {
  pub readonly actual: Summary = Summary(),
  pub readonly waits: Int = 0,
  pub readonly cheapest: Summary = Summary(),
}
  // The hindsight cost never exceeds the actual cost.
  claim @cheapest.total <= @actual.total

pub Totals is Json

pub fn Totals.new() -> Totals { Totals {} }

pub fn Totals.add(edit self, comparison: Comparison, prices: PriceList) {
  claim fails == (old @actual.total + comparison.actual.total > Int.max_value())
  claim if succeeds {
    @actual.total == old @actual.total + comparison.actual.total
      and @cheapest.total == old @cheapest.total + comparison.cheapest.total
      and @waits == old @waits + comparison.waits
  }

  @actual.add(comparison.actual, prices)
  @cheapest.add(comparison.cheapest, prices)
  @waits += comparison.waits
}
