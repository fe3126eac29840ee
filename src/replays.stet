// The prices and rules that a file's history is tried under.
import json { Json }
import time { Date }
import ./bills { Period }
import ./histories { Comparison }
import ./prices { Classes, PriceList }
import ./rules { Rules, Timeline }
import ./state { State }
import ./tracked { TrackedFile }
import ./usage { File }

// Whatever is left out stays as it really was, so hindsight is a replay of `{}`.
pub data Replay { classes: Classes? = none, rules: Rules? = none }
pub Replay is Json { null_is_none = false }

// A replay as it applies to a store. This is worked out once for all of a request's files.
pub type Trial { other_prices: PriceList?, timeline: Frozen<Timeline> }

pub fn Trial.new(replay: Replay, state: State) -> Trial {
  Trial {
    other_prices: replay.classes.map(classes => PriceList { classes }),
    timeline: if replay.rules is some(list) {
      Frozen.of(rules.always(list))
    } else {
      state.timeline()
    },
  }
}

pub fn Trial.prices(self, file: File) -> read PriceList { @other_prices else file.prices }

pub fn Trial.track(self, state: State, id: Str, take file: File) -> TrackedFile {
  from id

  state.track_under(@timeline, id, file)
}

// `tracked` comes from `Trial.track`, and so has the trial's rules.
pub fn Trial.compare(self, state: State, tracked: TrackedFile, today: Date) -> Comparison {
  state.history(tracked, today, @prices(tracked.file)).compare()
}

// A replay that changes nothing has the lines of the file's bill, for any period.
pub proof fn unchanged_replay_is_the_bill(
  replay: Replay,
  state: State,
  id: Text,
  file: File,
  today: Date,
  period: Period,
) {
  require replay.rules is none and (replay.classes else file.prices.classes) == file.prices.classes
  claim if Trial(replay, state) returns trial
      and trial.compare(state, trial.track(state, id, file), today) returns both
      and state.bill(state.track(id, file), today, period) returns bill {
    both.actual.within(period) == bill
  }
}
