// The stored data, and the rules that every change to it has to pass.
import server/saved_state { Tx }
import server/store
import ./live

pub type State { pub files: live.Files = store.Table() }
pub State is store.Tables

pub const database = saved_state.Database<State>.new()

pub State is saved_state.Stored {
  keeps_members = true
  keeps_files = true

  fn rules(before: State, after: State, edit tx: Tx) {
    State { files } = after  // A new table won't compile until it's listed here.

    none_overwritten = files.all_changes(before.files, (_, was, now) => was is none or now is none)
    tx.guard_rule("no file is overwritten", none_overwritten)
  }
}
