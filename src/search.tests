import time { Date }
import ./prices { Class, PriceList, standard }
import ./tracked { TrackedFile }
import ./usage { File }

// Returns each stay's class and length, for a file of 1 KiB.
fn outline(prices: PriceList, days: Days, is_instant: Bool = false) -> List<(Int, Int)> {
  uploaded = Date.from_day_number(0)
  file = File { first_name: "a", size: 1024, prices, is_instant, uploaded, last_used: uploaded }
  tracked = TrackedFile("a", file, [], Frozen.of([]))
  tiers = prices.tiers(1024, is_instant)
  stays(Course { tracked, prices, tiers, used: 0 }, days)
    .map(stay => (Int(stay.tier.class), Int(stay.days)))
}

fn hot_and(colder: Class) -> PriceList {
  PriceList { classes: [Class { name: "hot", rent_per_kib_day: 10 }, colder] }
}

expect outline(standard, 0) == []

// Cool saves 10 a day, and a retrieval costs 400.
expect outline(standard, 40) == [(0, 40)]
expect outline(standard, 41) == [(0, 40), (1, 1)]

expect outline(standard, 4_000_000) == [(0, 40), (1, 94), (2, 465), (3, 3_999_401)]
expect outline(standard, 4_000_000, is_instant: true) == [(0, 40), (1, 94), (2, 3_999_866)]

// Retrieval is free, but after 18 days the 162 saved only just covers the other 162 of the stay.
expect outline(hot_and(Class { name: "cold", rent_per_kib_day: 1, min_days: 180 }), 19)
  == [(0, 18), (1, 1)]

test "a class that's free to leave is entered at once, unless a retrieval needs the time" {
  free = Class { name: "free", rent_per_kib_day: 0 }
  expect outline(hot_and(free), 5) == [(1, 5)]
  expect outline(hot_and(Class { ..free, delay_hours: 25 }), 5) == [(0, 3), (1, 2)]
}

test "a file sees out a minimum stay, and then skips to the coldest class that's due" {
  prices = PriceList {
    classes: [
      Class { name: "hot", rent_per_kib_day: 100 },
      Class { name: "cool", rent_per_kib_day: 10, min_days: 50 },
      Class { name: "cold", rent_per_kib_day: 2, retrieval_per_kib: 600 },
      Class { name: "ice", rent_per_kib_day: 1, retrieval_per_kib: 700 },
    ],
  }

  expect outline(prices, 60) == [(0, 5), (1, 50), (3, 5)]
}
