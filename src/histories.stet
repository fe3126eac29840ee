// A file's whole life under one price list and the owner's rules, and what it's charged for that.
part proofs/histories

import time { Date }
import ./bills { Bill }
import ./daily { Item, billed, fees, plan_owes, plans_owe, rent_in, schedule_owes }
import ./hindsight
import ./policy { Course }
import ./prices { PriceList, Tiers }
import ./schedules {
  Next, Plan, Spell, Spells, Stay, cost, covers, idle_on, is_possible, length, total_cost,
}
import ./search
import ./tracked { TrackedFile }

pub data History {
  tracked: read TrackedFile,
  prices: read PriceList,  // the file's own, except in a replay
  uploaded: Date,
  spells: Spells,
  tiers: Tiers,
  instant_tiers: Tiers,  // for the spells in which it needs instant access
} where spells[0].after == uploaded

// `ended` is the spells before the file's last.
pub fn History.new(
  tracked: TrackedFile,
  take ended: List<Spell>,
  today: Date,
  prices: PriceList,
) -> History {
  from tracked, prices

  claim result.tracked == tracked and result.prices == prices
  claim every tier in result.instant_tiers { prices.classes[tier.class].delay_hours == 0 }
  claim result.uploaded == tracked.file.uploaded
  claim result.spells == old ended + [tracked.file.last_spell(today)]
  claim result.tiers == prices.tiers(tracked.file.size, false)
  claim result.instant_tiers == prices.tiers(tracked.file.size, true)

  file = tracked.file
  ended.push(file.last_spell(today))
  History {
    tracked,
    prices,
    uploaded: file.uploaded,
    spells: ended,
    tiers: prices.tiers(file.size, is_instant: false),
    instant_tiers: prices.tiers(file.size, is_instant: true),
  }
}

fn History.tiers_for(self, spell: Spell) -> read Tiers {
  if spell.is_instant { @instant_tiers } else { @tiers }
}

fn History.course(self, spell: Spell) -> Course {
  Course {
    tracked: @tracked,
    prices: @prices,
    tiers: @tiers_for(spell),
    used: spell.after.day_number(),
  }
}

// Whether there's a plan for each spell, and it keeps to the classes that the file may then be in.
spec fn could_follow(history: History, plans: [Plan]) -> Bool {
  plans.size == history.spells.size and every i, spell in history.spells {
    plans[i].spell == spell
      and is_possible(
        plans[i].stays,
        if spell.is_instant { history.instant_tiers } else { history.tiers },
        spell.days,
      )
  }
}

fn History.actual_plans(self) -> List<Plan> {
  claim could_follow(self, result) and has_no_empty_stay(result)
  claim every plan in result { policy.is_timely(plan.stays, @course(plan.spell)) }

  @spells.map(spell => Plan { spell, stays: search.stays(@course(spell), spell.days) })
}

// What a file owes for one day of a spell: the rent of the class that the policy has it in, and on
// the last day, any fees for leaving that class.
pub spec fn spell_owes(spell: Spell, course: Course, day: Int) -> [Item] {
  file = policy.standing(course, idle_on(spell, day))
  [rent_in(file.tier)]
    + if day == spell.last_day() {
      fees(file.tier, file.days_there, :ends(spell.ending))
    } else {
      []
    }
}

pub spec fn History.owes(self, day: Int) -> [Item] {
  if day == @uploaded.day_number() { return [rent_in(@tiers[0])] }
  spell = @spells.first_where(spell => covers(spell, day)) else return []
  spell_owes(spell, @course(spell), day)
}

pub fn History.bill(self) -> Bill {
  claim result.total == @tiers[0].rent + total_cost(@actual_plans())

  // Each day is charged just what the policy makes it owe.
  claim every day: Int { billed(result.charges, day) == @owes(day) }

  plans = @actual_plans()
  bill = bills.itemize(@uploaded, @tiers[0], plans)
  prove every day: Int { billed(bill.charges, day) == @owes(day) } by {
    timely_plans_owe(self, plans, day)
  }

  bill
}

fn History.cheapest_plans(self) -> List<Plan> {
  claim could_follow(self, result) and has_no_empty_stay(result)
  claim every other: [Plan] {
    if could_follow(self, other) { total_cost(result) <= total_cost(other) }
  }

  @spells.map(spell => Plan { spell, stays: hindsight.stays(@tiers_for(spell), spell) })
}

// Whether the spell ends with a use, on a day that the policy has the file begin in a class with a
// delay.
spec fn History.waits_after(self, spell: Spell) -> Bool {
  spell.ending is :used
    and spell.days > 0
    and policy.standing(@course(spell), spell.days).tier.delay_hours > 0
}

fn ends_in_wait(plan: Plan) -> Bool {
  plan.spell.ending is :used and plan.stays.last() is some(stay) and stay.tier.delay_hours > 0
}

// `waits` counts the days of use that `actual` has the file begin in a class with a delay.
pub type Comparison {
  pub readonly actual: Bill,
  pub readonly waits: Size,
  pub readonly cheapest: Bill,
}
  // The hindsight cost never exceeds the actual cost.
  claim @cheapest.total <= @actual.total

// Whether, on each day that the file needed instant access, it's charged only in classes that give
// it.
pub spec fn History.respects_marks(self, bill: Bill, day: Int) -> Bool {
  every spell in @spells {
    if spell.is_instant and covers(spell, day) {
      every item in billed(bill.charges, day) {
        any tier in @instant_tiers { tier.class == item.class }
      }
    }
  }
}

pub fn History.compare(self) -> Comparison {
  claim result.actual == @bill()
  claim every day: Int {
    @respects_marks(result.actual, day) and @respects_marks(result.cheapest, day)
  } by {
    plans_respect_marks(self, @actual_plans(), day)
    plans_respect_marks(self, @cheapest_plans(), day)
  }

  claim result.cheapest.total == @tiers[0].rent + total_cost(@cheapest_plans())

  // No way of keeping the file would have cost less.
  claim every other: [Plan] {
    if could_follow(self, other) { result.cheapest.total <= @tiers[0].rent + total_cost(other) }
  }

  claim result.waits == @spells.count(spell => @waits_after(spell)) by {
    timely_plans_wait(self, @actual_plans())
  }

  plans = @actual_plans()
  Comparison {
    actual: bills.itemize(@uploaded, @tiers[0], plans),
    waits: plans.count(ends_in_wait),
    cheapest: bills.itemize(@uploaded, @tiers[0], @cheapest_plans()),
  }
}

// While a file is marked as instant, neither of its bills names a class with a delay, whatever the
// prices and the rules.
pub proof fn instant_days_have_no_delay(
  tracked: TrackedFile,
  ended: List<Spell>,
  today: Date,
  prices: PriceList,
  day: time.DayNumber,
) {
  spec file = tracked.file

  require (file.is_instant
      and file.last_used.day_number() < day <= (file.deleted else today).day_number())
    or any spell in ended { spell.is_instant and covers(spell, day) }

  claim if History(tracked, ended, today, prices) returns history
      and history.compare() returns both {
    every item in billed(both.actual.charges, day) + billed(both.cheapest.charges, day) {
      prices.classes[item.class].delay_hours == 0
    }
  }

  if History(tracked, ended, today, prices) returns history and history.compare() returns both {
    prove any spell in history.spells { spell.is_instant and covers(spell, day) }
    prove history.respects_marks(both.actual, day) and history.respects_marks(both.cheapest, day)
    prove every tier in history.instant_tiers {
      tier.class < prices.classes.size and prices.classes[tier.class].delay_hours == 0
    }
  }
}

// The class that's shown for a file is the one that it's billed in today. A file that has been used
// today is back in the first class, but pays for the one that it began the day in.
pub proof fn shown_class_is_billed(tracked: TrackedFile, ended: List<Spell>, today: Date) {
  spec file = tracked.file

  require file.deleted is none and file.last_used.day_number() < today.day_number()

  claim if History(tracked, ended, today, file.prices) returns history
      and history.bill() returns bill {
    billed(bill.charges, today.day_number()) == [rent_in(tracked.tier(today))]
  }

  if History(tracked, ended, today, file.prices) returns history {
    own_spell_owes(history, file.last_spell(today), today.day_number())
  }
}

// A file owes one day's rent for each day of its life, and nothing for any other.
pub proof fn rent_is_owed_once(history: History, day: Int) {
  spec items = history.owes(day)
  spec last = history.spells.size - 1
  spec is_alive = history.uploaded.day_number() <= day <= history.spells[last].last_day()
  claim if is_alive { items.count(item => item.kind is :rent) == 1 } else { items == [] }

  schedules.spells_are_apart(history.spells)

  if is_alive and day > history.uploaded.day_number() {
    schedules.spells_have_no_gap(history.spells, day, last)
  }
}

spec fn History.last_day(self) -> Int { @spells[@spells.size - 1].last_day() }

// Whether `later` is this history with nothing added or changed before the day `open`. A list of
// rules first bears on the day after it's set.
pub spec fn History.leads_to(self, later: History, open: Int) -> Bool {
  later.uploaded == @uploaded
    and later.prices == @prices
    and later.tiers == @tiers
    and later.instant_tiers == @instant_tiers
    and @tracked.agrees_before(later.tracked, open - 1)
    and (@last_day() >= open or later.last_day() == @last_day())
    and every spell in @spells {
      spell.after.day_number() >= open or later.spells.has(spell) or any longer in later.spells {
        longer.after == spell.after
          and longer.is_instant == spell.is_instant
          and min(spell.last_day(), longer.last_day()) >= open
      }
    }
}

pub proof fn past_days_owe_the_same(earlier: History, later: History, open: Int, day: Int) {
  require earlier.leads_to(later, open) and day < open
  claim later.owes(day) == earlier.owes(day)

  rent_is_owed_once(earlier, day)
  prove every spell in later.spells {
    if covers(spell, day) {
      later.owes(day) == spell_owes(spell, later.course(spell), day)
    }
  } by {
    own_spell_owes(later, spell, day)
  }

  if earlier.spells.first_where(spell => covers(spell, day)) is some(spell) {
    prove any longer in later.spells { agree_on(spell, longer, day) }
    if later.spells.first_where(longer => agree_on(spell, longer, day)) is some(longer) {
      spells_owe_the_same(earlier.course(spell), later.course(longer), spell, longer, day)
    }
  }
}
