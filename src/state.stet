// The stored data, and the rules that every change to it follows.
import system
import server/attachments
import server/saved_state { Tx }
import server/store
import ./prices { PriceList }

pub type Name = Text where 1 <= it.size <= 255

// What a download sends.
pub data Contents { name: Name, media_type: Text, bytes: attachments.File }

pub type State {
  pub contents: store.Table<Text, Contents> = store.Table(),  // by id
  pub prices: PriceList = prices.standard,                    // for new uploads
}

pub State is store.Tables

pub const database = saved_state.Database<State>.new()

// There's one owner, who may fill the disk.
pub const options = saved_state.Options {
  files: attachments.Options {
    max_bytes_per_owner: system.no_limit,
    max_files_per_owner: 1_000_000,
  },
}

pub State is saved_state.Stored {
  keeps_files = true

  fn rules(before: State, after: State, edit tx: Tx) {
    // A new table won't compile until it's listed here.
    State { contents, prices: _ } = after

    are_fixed = contents.all_changes(before.contents, (_, was, now) => was is none or now is none)
    tx.guard_rule("a file's contents are never replaced", are_fixed)
  }
}
