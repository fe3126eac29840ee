// The prices and rules that a file's history is tried under.
import json { Json }
import time { Date }
import ./bills { Period }
import ./histories { Comparison }
import ./prices { Classes, PriceList }
import ./rules { Rules, Timeline }
import ./state { State }
import ./usage { File }

// Whatever is left out stays as it really was, so hindsight is a replay of `{}`.
pub data Replay { classes: Classes? = none, rules: Rules? = none }
pub Replay is Json { null_is_none = false }

// A replay as it applies to a store. This is worked out once for all of a request's files.
pub type Trial { other_prices: PriceList?, timeline: Timeline }

pub fn Trial.new(replay: Replay, state: State) -> Trial {
  Trial {
    other_prices: replay.classes.map(classes => PriceList { classes }),
    timeline: if replay.rules is some(list) { rules.always(list) } else { state.timeline() },
  }
}

pub fn Trial.prices(self, file: File) -> read PriceList { @other_prices else file.prices }

pub fn Trial.compare(self, state: State, id: Str, file: File, today: Date) -> Comparison {
  state.history(id, file, today, @prices(file), @timeline).compare()
}

// A replay that changes nothing has the lines of the file's bill, for any period.
pub proof fn unchanged_replay_is_the_bill(
  replay: Replay,
  state: State,
  id: Text,
  file: File,
  today: Date,
  period: Period,
) {
  require replay.rules is none and (replay.classes else file.prices.classes) == file.prices.classes
  claim if Trial(replay, state) returns trial
      and trial.compare(state, id, file, today) returns both
      and state.bill(id, file, today, state.timeline(), period) returns bill {
    both.actual.within(period) == bill
  }
}
