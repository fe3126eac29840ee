// A file's whole life under one price list, and what it's charged for that.
import time { Date }
import ./bills { Bill }
import ./hindsight
import ./policy
import ./prices { PriceList, Tiers }
import ./schedules { Plan, Spell, Spells, cost, is_possible, total_cost }
import ./usage { File }

pub data History {
  uploaded: Date,
  spells: Spells,
  tiers: Tiers,
  instant_tiers: Tiers,  // for the spells in which it needs instant access
} where spells[0].after == uploaded

// `ended` is the spells before the file's last.
pub fn History.new(file: File, take ended: List<Spell>, today: Date, prices: PriceList) -> History {
  claim every tier in result.instant_tiers { prices.classes[tier.class].delay_hours == 0 }
  claim result.uploaded == file.uploaded and result.spells == old ended + [file.last_spell(today)]
  claim result.tiers == prices.tiers(file.size, false)
  claim result.instant_tiers == prices.tiers(file.size, true)

  ended.push(file.last_spell(today))
  History {
    uploaded: file.uploaded,
    spells: ended,
    tiers: prices.tiers(file.size, is_instant: false),
    instant_tiers: prices.tiers(file.size, is_instant: true),
  }
}

fn History.tiers_for(self, spell: Spell) -> read Tiers {
  if spell.is_instant { @instant_tiers } else { @tiers }
}

// Whether there's a plan for each spell, and it keeps to the classes that the file may then be in.
spec fn could_follow(history: History, plans: [Plan]) -> Bool {
  plans.size == history.spells.size and every i, spell in history.spells {
    plans[i].spell == spell
      and is_possible(
        plans[i].stays,
        if spell.is_instant { history.instant_tiers } else { history.tiers },
        spell.days,
      )
  }
}

fn History.actual_plans(self) -> List<Plan> {
  claim could_follow(self, result)
  claim every plan in result { policy.is_timely(plan.stays, @tiers_for(plan.spell)) }

  @spells.map(spell => Plan { spell, stays: policy.stays(@tiers_for(spell), spell.days) })
}

pub fn History.bill(self) -> Bill {
  claim result.total == @tiers[0].rent + total_cost(@actual_plans())

  bills.itemize(@uploaded, @tiers[0], @actual_plans())
}

fn History.cheapest_plans(self) -> List<Plan> {
  claim could_follow(self, result)
  claim every other: [Plan] {
    if could_follow(self, other) { total_cost(result) <= total_cost(other) }
  }

  @spells.map(spell => Plan { spell, stays: hindsight.stays(@tiers_for(spell), spell) })
}

pub type Comparison { pub readonly actual: Bill, pub readonly cheapest: Bill }
  // The hindsight cost never exceeds the actual cost.
  claim @cheapest.total <= @actual.total

pub fn History.compare(self) -> Comparison {
  claim result.actual.total == @bill().total
  claim result.cheapest.total == @tiers[0].rent + total_cost(@cheapest_plans())

  // No way of keeping the file would have cost less.
  claim every other: [Plan] {
    if could_follow(self, other) { result.cheapest.total <= @tiers[0].rent + total_cost(other) }
  }

  Comparison { actual: @bill(), cheapest: bills.itemize(@uploaded, @tiers[0], @cheapest_plans()) }
}
