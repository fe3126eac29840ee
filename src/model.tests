// A slow model, written from the rules in README.md, which lives through a file's life a day at a
// time. It has no spells and no formulas, and calls none of the code that it checks.
import json
import time { Date }
import server/scenarios { power_loss, set_disk_fault, start }
import ./bills { Period }
import ./histories { History }
import ./names { Rename }
import ./prices { Class, PriceList }
import ./rules { Rule, RuleList, Rules, Setting }
import ./scenes {
  class_of, fetch, flat_prices, owner, pass_days, rename, says_unsaved, set_instant, store_file,
  with_server,
}
import ./schedules { Spell }
import ./tracked { NotReady, TrackedFile }
import ./usage { File, Now }

// A file's class, and for how many days it has been there.
data Spot { class: Int, days: Int }

const first_name = "logs/a"

type Model {
  name: Text = first_name,
  classes: List<Class>,
  size: Int,
  kib: Int,
  is_instant: Bool,
  rules: List<Rule> = [],
  spot: Spot = Spot { class: 0, days: 1 },
  idle_rents: List<Int> = [],  // what each day since the last use has cost
  ready_hour: Int = 0,
  waits: Int = 0,
  charged: List<Int>,        // for each day so far
  cheapest: Map<Spot, Int>,  // the least that any schedule has paid to be in each spot
}

fn Model.new(prices: PriceList, size: Int, is_instant: Bool) -> Model {
  kib = max((size + 1023) / 1024, 1)
  first_rent = prices.classes[0].rent_per_kib_day * kib
  Model {
    classes: prices.classes,
    size,
    kib,
    is_instant,
    charged: [first_rent],
    cheapest: Map.of_pairs([(Spot { class: 0, days: 1 }, first_rent)]),
  }
}

fn Model.rent(self, class: Int) -> Int { @classes[class].rent_per_kib_day * @kib }

fn Model.may_enter(self, class: Int) -> Bool { not @is_instant or @classes[class].delay_hours == 0 }

fn Model.leaving_fees(self, spot: Spot, is_retrieved: Bool) -> Int {
  class = @classes[spot.class]
  retrieval = class.retrieval_per_kib * @kib + class.retrieval_per_file
  max(class.min_days - spot.days, 0) * @rent(spot.class) + if is_retrieved { retrieval } else { 0 }
}

fn Model.is_sent_to(self, class: Int) -> Bool {
  @rules.any(rule => {
    rule.class == @classes[class].name
      and @idle_rents.size >= rule.idle_days
      and @name.first_bytes(rule.prefix.size) == rule.prefix
      and @size >= rule.min_size
  })
}

fn Model.may_move_down(self, colder: Int) -> Bool {
  idle = @idle_rents.size
  for class, terms in @classes {
    if @may_enter(class) and terms.delay_hours > 0 and idle * 24 < terms.delay_hours + 24 {
      return false
    }
  }

  extra_rent = @idle_rents.sum(paid => paid - @rent(colder))
  is_paid_for = extra_rent >= @leaving_fees(Spot { class: colder, days: idle }, is_retrieved: true)
  @may_enter(colder)
    and @spot.days >= @classes[@spot.class].min_days
    and (is_paid_for or @is_sent_to(colder))
}

fn Model.pass_midnight(edit self) {
  for colder in reverse @spot.class + 1..@classes.size {
    if @may_move_down(colder) {
      @spot = Spot { class: colder, days: 0 }
      break
    }
  }

  @spot.days += 1
  @idle_rents.push(@rent(@spot.class))
  @charged.push(@rent(@spot.class))

  // Hindsight tries staying, and every move up or down.
  var reached = Map<Spot, Int>()
  for from, paid in @cheapest {
    for class in 0..@classes.size {
      if not @may_enter(class) { continue }
      stays = class == from.class
      to = Spot { class, days: if stays { min(from.days + 1, longest_minimum) } else { 1 } }
      total = paid + @rent(class) + if stays { 0 } else { @leaving_fees(from, class < from.class) }
      reached[to] = min(reached.get(to) else total, total)
    }
  }

  @cheapest = reached
}

// Takes the file out of its class, for a use or a delete.
fn Model.leave(edit self, is_retrieved: Bool) {
  @charged[@charged.size - 1] += @leaving_fees(@spot, is_retrieved)
  totals = @cheapest.map((spot, paid) => paid + @leaving_fees(spot, is_retrieved))
  @spot = Spot { class: 0, days: 1 }
  @cheapest = Map.of_pairs([(@spot, totals.min() else panic("the file is somewhere"))])
  @idle_rents.clear()
}

fn Model.hour(self) -> Int { (@charged.size - 1) * 24 }

fn Model.download(edit self) {
  delay = @classes[@spot.class].delay_hours
  if delay > 0 {
    @ready_hour = @hour() + delay
    @waits += 1
  }

  @leave(is_retrieved: true)
}

fn Model.toggle_mark(edit self) -> Bool {
  if not @is_instant and (@classes[@spot.class].delay_hours > 0 or @hour() < @ready_hour) {
    return false
  }

  @download()
  @is_instant = not @is_instant
  true
}

// Prices are small and close together, so that short lives have moves, early leaves and ties.
const longest_minimum = 12
type Small = Int where 0 <= it <= longest_minimum

table Delay  | hours: Int {
  instant    | 0
  hour       | 1
  day        | 24
  over_a_day | 25
}

data Warmer { dearer_by: Small, per_kib: Small, per_file: Small, min_days: Small, delay: Delay }
type Warmers = List<Warmer> where it.size <= 4

type Step =
  | idle(Small)
  | download
  | download_with_no_room
  | check_copy
  | toggle_mark
  | set_rules(Sketches, then_idle: Small)
  | rename(NewName, then_idle: Small)

type Steps = List<Step> where it.size <= 12
type SmallSize = Int where 0 <= it <= 3000

table NewName | text: Str {
  original    | "logs/a"
  longer      | "logs/ab"
  capital     | "Logs/a"
  unrelated   | "b"
}

// Most rules are for the file under its first name, and the rest only just miss it.
table Filter  | prefix: Str | size_over: Int? {
  everything  | ""          | none
  folder      | "logs/"     | none
  whole_name  | "logs/a"    | none
  same_size   | ""          | 0
  both        | "l"         | 0
  other_case  | "Logs/"     | none
  longer_name | "logs/ab"   | none
  larger      | "logs/"     | 1
}

data Sketch { class: Small, idle_days: Small, filter: Filter }
type Sketches = List<Sketch> where it.size <= 3

// A rule may name any of the file's classes, or one that only another file has.
fn rules_for(sketches: Sketches, prices: PriceList, size: SmallSize) -> Rules {
  sketches.map(sketch => Rule {
    class: prices.classes.get(sketch.class % (prices.classes.size + 1))?.name else "free",
    idle_days: sketch.idle_days,
    prefix: sketch.filter.prefix,
    min_size: sketch.filter.size_over.map(over => size + over) else 0,
  })
}

fn price_list(lowest_rent: Small, warmers: Warmers) -> PriceList {
  var classes = List<Class>(), rent: Int = lowest_rent
  for at, terms in warmers {
    classes.push(Class {
      name: "class {at}",
      rent_per_kib_day: rent,
      retrieval_per_kib: terms.per_kib * 3,
      retrieval_per_file: terms.per_file,
      min_days: terms.min_days,
      delay_hours: terms.delay.hours,
    })

    rent += terms.dearer_by + 1
  }

  classes.push(Class { name: "first", rent_per_kib_day: rent })
  PriceList { classes: classes.reversed() }
}

fn now_at(clock: Moment) -> Now { Now { today: time.date(clock), clock } }

fn check_life(
  lowest_rent: Small,
  warmers: Warmers,
  size: SmallSize,
  is_instant: Bool,
  steps: Steps,
  is_deleted: Bool,
) {
  prices = price_list(lowest_rent, warmers)
  var model = Model(prices, size, is_instant)
  uploaded = Date.from_day_number(0)
  var file = File { first_name, size, prices, is_instant, uploaded, last_used: uploaded }
  var now = uploaded.start_of_day(), spells = List<Spell>(), timeline = List<Setting>()
  var renames = List<Rename>()
  for step in steps {
    if step is :set_rules(sketches, _) {
      model.rules = rules_for(sketches, prices, size)
      day = time.date(now).day_number()
      timeline.retain(setting => setting.day != day)
      timeline.push(Setting { day, rules: Frozen.of(model.rules) })
    }

    if step is :rename(name, _) {
      model.name = name.text
      day = time.date(now).day_number()
      renames.retain(earlier => earlier.day != day)
      renames.push(Rename { day, name: name.text })
    }

    var tracked = TrackedFile("a", file, renames, Frozen.of(timeline))
    match step {
      :idle(days) | :set_rules(_, days) | :rename(_, days) => for _ in 0..days {
        now += 24h
        model.pass_midnight()
        expect tracked.tier(time.date(now)).class == model.spot.class
      }
      :download => {
        model.download()
        if tracked.use(now_at(now)) is some(ended) { spells.push(ended) }
      }
      :download_with_no_room | :check_copy => {}  // Neither is a use.
      :toggle_mark => if model.toggle_mark() {
        if tracked.mark(model.is_instant, now_at(now)) is some(ended) { spells.push(ended) }
      } else {
        expect tracked.mark(true, now_at(now)) fails NotReady {}
      }
    }

    file = tracked.file
    expect (file.awaited(now_at(now)) is not none) == (model.hour() < model.ready_hour)
  }

  if is_deleted {
    model.leave(is_retrieved: false)
    file.deleted = time.date(now)
    now += 240h
  }

  tracked = TrackedFile("a", file, renames, Frozen.of(timeline))
  found = History(tracked, spells, time.date(now), prices).compare()
  for day, charged in model.charged {
    expect found.actual.within(Period { first: day, last: day }).total == charged
  }

  expect found.actual.total == model.charged.sum() and found.waits == model.waits
  expect found.cheapest.total == model.cheapest.values().min()
}

test "each day's class and charge, and the cheapest cost, agree with the model" (
  lowest_rent: Small,
  warmers: Warmers,
  size: SmallSize,
  is_instant: Bool,
  steps: Steps,
  is_deleted: Bool,
) {
  check_life(lowest_rent, warmers, size, is_instant, steps, is_deleted)
}

// A generated life seldom has a rename just as a rule falls due, so this tries each timing.
test "renames before, on and after the day that a rule falls due agree with the model" {
  slow_to_pay = Warmer { dearer_by: 0, per_kib: 12, per_file: 12, min_days: 2, delay: :instant }
  sketches: Sketches = [
    Sketch { class: 1, idle_days: 2, filter: :longer_name },
    Sketch { class: 2, idle_days: 3, filter: :other_case },
  ]

  var steps: Steps = [:set_rules(sketches, each(0..4))]
  for _ in 0..2 {
    steps.push(:rename(each(NewName.longer, :capital, :unrelated), each(0..4)))
  }

  steps.extend([:idle(3), :download, :idle(5)])
  check_life(1, [slow_to_pay, slow_to_pay], 5, is_instant: false, steps: steps, is_deleted: false)
}

// The proofs start from the uses that are saved, so this checks that the routes save the right
// ones.
test "the server agrees with the model, and its past bills stay word for word, but for the name" (
  lowest_rent: Small,
  warmers: Warmers,
  size: SmallSize,
  is_instant: Bool,
  steps: Steps,
  is_deleted: Bool,
) with scenarios {
  set_time_limit(5m)
  with_server(() => {
    prices = price_list(lowest_rent, warmers)
    var model = Model(prices, size, is_instant)
    _ = owner().put("/prices", json.encode(prices))
    id = store_file("name={first_name}&instant={is_instant}", size)

    // Another file, which costs nothing, is used and renamed on other days.
    _ = owner().put("/prices", flat_prices(0, "free"))
    other = store_file()

    var past_bills = Map<Text, (Text, Text)>()
    for step in steps {
      if step is :set_rules(sketches, _) {
        model.rules = rules_for(sketches, prices, size)
        expect owner().put("/rules", json.encode(RuleList { rules: model.rules })).status() == 200
        expect owner().get("/bill").int_at("total") == model.charged.sum()
      }

      if step is :rename(name, _) {
        model.name = name.text
        expect rename(id, name.text).status() == 200
        expect owner().get("/bill").int_at("total") == model.charged.sum()
      }

      match step {
        :idle(days) | :set_rules(_, days) | :rename(_, days) => {
          for _ in 0..days { model.pass_midnight() }
          pass_days(days)
          expect fetch(other).status() == 200 and rename(other, "logs/{days}").status() == 200
        }
        :download => {
          model.download()
          expect fetch(id).status() == if model.hour() < model.ready_hour { 202 } else { 200 }
        }
        :download_with_no_room => {
          set_disk_fault(:full, optional: true)
          reply = fetch(id)
          set_disk_fault(:ok)

          // A file that has been used today has nothing more to save.
          is_on_record = model.idle_rents.is_empty()
          expect says_unsaved(reply) == not is_on_record
          expect reply.status()
            == if is_on_record and model.hour() < model.ready_hour { 202 } else { 200 }
        }
        :check_copy => expect fetch(id, [("if-none-match", "*")]).status() == 304
        :toggle_mark => {
          status = set_instant(id, not model.is_instant).status()
          expect status == if model.toggle_mark() { 200 } else { 409 }
        }
      }

      expect class_of(id) == prices.classes[model.spot.class].name
      path = "/bill/files/{id}?through={time.date(Clock.now() - 24h)}"
      if not past_bills.has(path) { past_bills[path] = (model.name, owner().get(path).body) }
    }

    if is_deleted {
      model.leave(is_retrieved: false)
      expect owner().delete("/files/{id}").status() == 204
      pass_days(10)
    }

    power_loss()
    start([])
    for path, (name, sent) in past_bills {
      expect owner().get(path).body == sent.replace(json.quote(name), json.quote(model.name))
    }

    expect owner().get("/bill").int_at("total") == model.charged.sum()
    expect owner().post("/replay", `{}`).json_at("actual") == owner().get("/bill").body
    expect owner().get("/hindsight").int_at("waits") == model.waits
    expect owner().get("/hindsight").int_at("cheapest.total") == model.cheapest.values().min()
  })
}
