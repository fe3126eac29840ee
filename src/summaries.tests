import time { Date }
import ./prices { Class, max_file_bytes }
import ./schedules { Plan, Spell, Stay }

test "a total that's too large is refused, and not wrapped" {
  dearest = PriceList { classes: [Class { name: "gold", rent_per_kib_day: 1_000_000 }] }
  (tier, uploaded, days) = (dearest.tier(0, max_file_bytes), Date.from_day_number(0), 2_900_000)
  spell = Spell { after: uploaded, days, is_instant: false, ending: :still_idle }
  bill = bills.itemize(uploaded, tier, [Plan { spell, stays: [Stay { tier, days }] }])

  var summary = Summary {}
  for _ in 0..3 { summary.add(bill, dearest) }
  expect summary.add(bill, dearest) fails TooLarge {}
  expect summary.lines == [Line { class: "gold", kind: :rent, amount: 9_122_614_345_728_000_000 }]
}
