// The stored data, and the rules that every change to it has to pass.
import error
import server/saved_state { Tx }
import server/store
import ./catalog { Catalog }
import ./terms { Year }

pub type State { pub drafts: store.Table<Year, Frozen<Catalog>> = store.Table() }
pub State is store.Tables

pub const database = saved_state.Database<State>.new()

pub fn State.draft(self) -> Frozen<Catalog> {
  copy @drafts.all().values().first() else fail error.conflict("no draft is open", code: "no_draft")
}

pub State is saved_state.Stored {
  keeps_members = true

  fn rules(_before: State, after: State, edit tx: Tx) {
    // A new table won't compile until it's listed here.
    State { drafts } = after

    tx.guard_rule("there is one draft at a time", drafts.size() <= 1)
  }
}
