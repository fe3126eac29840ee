// A file's schedule as a list of charges.
import time { Date }
import ./daily { billed, plan_owes, plans_owe, rent_in, schedule_owes, share, stay_owes }
import ./prices { Fee, Tier }
import ./schedules { Days, Next, Plan, Stay, cost, idle_on, length, stay_cost, total_cost }

pub type Kind = rent | retrieval | early_leave

// Rent is for `quantity` days, of which `day` is the first. A fee falls on `day`, and the quantity
// for leaving early is the days left of the minimum stay. Days are counted from 1970.
pub data Charge { kind: Kind, class: Size, day: time.DayNumber, quantity: Days, price: Fee }

pub spec fn exact_amount(charge: Charge) -> Int { charge.quantity * charge.price }

// One line always fits an Int, since the dearest rent does for any number of days.
pub fn Charge.amount(self) -> Int {
  claim result == exact_amount(self)

  @quantity * @price
}

// Fees can take a file's total past an Int, while a part of its bill is still small enough to send.
pub type Bill { pub readonly charges: List<Charge> = [], pub readonly total: i128 = 0 }
  // The lines add up to exactly the total.
  claim @total == @charges.sum(charge => exact_amount(charge))
  // Every line is for some day, so what's claimed of each day covers them all.
  claim every charge in @charges { charge.quantity > 0 }

fn Charge.continues(self, earlier: Charge) -> Bool {
  @kind is :rent
    and earlier.kind is :rent
    and @class == earlier.class
    and @price == earlier.price
    and @day == earlier.day + earlier.quantity
}

// Adds a line, or lengthens the last if it's rent that this continues.
fn Bill.add(edit self, charge: Charge) {
  claim @total == old @total + exact_amount(charge)
  claim every day: Int {
    billed(@charges, day) == billed(old @charges, day) + share(charge, day)
  }

  if charge.quantity == 0 { return }
  @total += charge.amount()
  if @charges.last() is some(last) and charge.continues(last) {
    @charges[@charges.size - 1].quantity += charge.quantity
  } else {
    @charges.push(charge)
  }
}

fn Bill.add_rent(edit self, tier: Tier, first_day: Int, days: Int) {
  @add(Charge { kind: :rent, class: tier.class, day: first_day, quantity: days, price: tier.rent })
}

fn Bill.add_stay(edit self, stay: Stay, first_day: Int, next: Next) {
  claim @total == old @total + stay_cost(stay, next)
  claim every on: Int {
    billed(@charges, on) == billed(old @charges, on) + stay_owes(stay, next, on - first_day + 1)
  }

  tier = stay.tier
  @add_rent(tier, first_day, stay.days)
  if next is :ends(:still_idle) { return }

  day = first_day + stay.days - 1
  days_short = max(tier.min_days - stay.days, 0)
  @add(Charge {
    kind: :early_leave,
    class: tier.class,
    day,
    quantity: days_short,
    price: tier.rent,
  })

  moves_up = next is :ends(:used) or (next is :moves_to(other) and other.rent >= tier.rent)
  if moves_up and tier.retrieval > 0 {
    @add(Charge { kind: :retrieval, class: tier.class, day, quantity: 1, price: tier.retrieval })
  }
}

// What comes after the first `done` of a plan's stays.
fn next_after(plan: Plan, done: Int) -> Next {
  if plan.stays.get(done) is some(stay) { :moves_to(stay.tier) } else { :ends(plan.spell.ending) }
}

fn Bill.add_plan(edit self, plan: Plan) {
  claim @total == old @total + cost(plan.stays, :ends(plan.spell.ending))
  claim every on: Int {
    billed(@charges, on) == billed(old @charges, on) + plan_owes(plan, on)
  }

  var day: Int = plan.spell.after.day_number() + 1
  for at, stay in plan.stays {
    invariant @total == old @total + cost(plan.stays[..at], next_after(plan, at))
    invariant idle_on(plan.spell, day) == length(plan.stays[..at]) + 1
    invariant every on: Int {
      billed(@charges, on)
        == billed(old @charges, on)
          + schedule_owes(plan.stays[..at], next_after(plan, at), idle_on(plan.spell, on))
    }

    @add_stay(stay, day, next_after(plan, at + 1))
    day += stay.days
  }
}

// Returns the bill for a file that spent the day of its upload in `first`, and then followed the
// plans.
pub fn itemize(uploaded: Date, first: Tier, plans: [Plan]) -> Bill {
  claim result.total == first.rent + total_cost(plans)

  // Each charge is on the day, and names the class, that the plans say.
  claim every day: Int {
    billed(result.charges, day)
      == (if day == uploaded.day_number() { [rent_in(first)] } else { [] }) + plans_owe(plans, day)
  }

  var bill = Bill {}
  bill.add_rent(first, uploaded.day_number(), 1)
  for plan in plans { bill.add_plan(plan) }
  bill
}

// The days from `first` to `last`, including both.
pub data Period { first: time.DayNumber, last: time.DayNumber } where first <= last

pub const all_time = Period { first: -719_528, last: 2_932_896 }  // the years 0 to 9999

// Returns the part of the charge that falls in the period, whose quantity may be 0.
fn Charge.within(self, period: Period) -> Charge {
  claim exact_amount(result)
    == amount_before(self, period.last + 1) - amount_before(self, period.first)

  if @kind is not :rent {
    return Charge {
      ..self,
      quantity: if period.first <= @day <= period.last { @quantity } else { 0 },
    }
  }

  day = max(@day, period.first)
  Charge { ..self, day, quantity: max(min(@day + @quantity, period.last + 1) - day, 0) }
}

// How much of a charge is for days before that one.
spec fn amount_before(charge: Charge, day: Int) -> Int {
  if charge.kind is :rent {
    return min(max(day - charge.day, 0), charge.quantity) * charge.price
  }

  if charge.day < day { exact_amount(charge) } else { 0 }
}

pub spec fn total_before(charges: [Charge], day: Int) -> Int {
  charges.sum(charge => amount_before(charge, day))
}

pub fn Bill.within(self, period: Period) -> Bill {
  claim result.total
    == total_before(@charges, period.last + 1) - total_before(@charges, period.first)
  claim every day: Int {
    billed(result.charges, day)
      == if period.first <= day <= period.last { billed(@charges, day) } else { [] }
  }

  var part = Bill {}
  for charge in @charges { part.add(charge.within(period)) }

  part
}

// Cutting a period in two neither loses a unit nor charges one twice.
pub proof fn periods_add_up(bill: Bill, earlier: Period, later: Period) {
  require earlier.last + 1 == later.first
  claim bill.within(earlier).total + bill.within(later).total
    == bill.within(Period { first: earlier.first, last: later.last }).total
}
