// The cheapest schedule for a spell whose length and ending are known.
//
// No search is needed. Any schedule costs at least as much as spending the whole spell in the
// coldest class that it visits, so the cheapest is a single stay.
import ./prices { Tier, Tiers }
import ./schedules { Next, Spell, Stay, cost, is_possible, length, stay_cost }

fn single_stay_cost(tier: Tier, spell: Spell) -> Int {
  claim result == stay_cost(Stay { tier, days: spell.days }, :ends(spell.ending))

  match spell.ending {
    :still_idle => tier.rent * spell.days
    :deleted => tier.rent * max(spell.days, tier.min_days)
    :used => tier.rent * max(spell.days, tier.min_days) + tier.retrieval
  }
}

// Of two classes that cost the same, this chooses the warmer.
pub fn stays(tiers: Tiers, spell: Spell) -> List<Stay> {
  claim is_possible(result, tiers, spell.days)
  claim every stay in result { stay.days > 0 }
  claim is_cheapest(result, tiers, spell)

  prove every other: [Stay] {
    if other.size > 0 and is_possible(other, tiers, spell.days) {
      tiers.has(coldest(other))
        and cost(other, :ends(spell.ending))
          >= stay_cost(Stay { tier: coldest(other), days: spell.days }, :ends(spell.ending))
    }
  } by {
    coldest_class_is_a_floor(other, :ends(spell.ending))
  }

  if spell.days == 0 { return [] }
  tier =
    tiers.min_by(tier => single_stay_cost(tier, spell)) else panic("there's always a first class")
  [Stay { tier, days: spell.days }]
}

// Whether no schedule for the spell costs less, however often it moves the file up and down.
pub spec fn is_cheapest(chosen: [Stay], tiers: [Tier], spell: Spell) -> Bool {
  every other: [Stay] {
    if is_possible(other, tiers, spell.days) {
      cost(chosen, :ends(spell.ending)) <= cost(other, :ends(spell.ending))
    }
  }
}

spec fn coldest(schedule: [Stay]) -> Tier {
  require schedule.size > 0
  claim any stay in schedule { stay.tier == result }

  last = schedule[schedule.size - 1].tier
  if schedule.size == 1 { return last }
  earlier = coldest(schedule[..schedule.size - 1])
  if last.rent < earlier.rent { last } else { earlier }
}

// A schedule pays at least its coldest class's rent on every day. It also pays for that class's
// minimum stay, and for a retrieval from it, unless it ends there in a way that's spared those.
proof fn coldest_class_is_a_floor(schedule: [Stay], next: Next) {
  claim if schedule.size > 0 and length(schedule) <= 4_000_000 {
    cost(schedule, next)
      >= stay_cost(Stay { tier: coldest(schedule), days: length(schedule) }, next)
  }

  if schedule.size > 1 {
    coldest_class_is_a_floor(
      schedule[..schedule.size - 1],
      :moves_to(schedule[schedule.size - 1].tier),
    )
  }
}
