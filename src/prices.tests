expect [0, 1, 1024, 1025, max_file_bytes].map(size => charged_kib(size)) == [1, 1, 1, 2, 1 << 20]

expect standard.tier(1, 2049)
  == Tier { class: 1, rent: 30, retrieval: 1000, min_days: 30, delay_hours: 0 }

test "a file that needs instant access may use every class but those with a delay" {
  prices = PriceList {
    classes: [
      Class { name: "hot", rent_per_kib_day: 3 },
      Class { name: "tape", rent_per_kib_day: 2, delay_hours: 1 },
      Class { name: "cold", rent_per_kib_day: 1 },
    ],
  }

  expect prices.tiers(1, is_instant: true).map(tier => tier.class) == [0, 2]
  expect prices.tiers(1, is_instant: false).map(tier => tier.class) == [0, 1, 2]
}
