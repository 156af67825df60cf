// The stored data, and the rules that every change to it follows.
import server/private_rows { Private }
import server/saved_state { Tx }
import server/store
import ./farm { Farm }

// Every row is `Private` to its farm, so handlers can only look inside one through access.stet.
pub type State {
  pub farms: store.Table<Text, Private<Farm>, store.InMemory, FarmIndexes> = store.Table(),
}

pub State is store.Tables

pub data FarmIndexes { founder: store.Index<Text> }

pub FarmIndexes is store.Indexes<Text, Private<Farm>> {
  fn add_keys(edit self, _id: Text, stored: Private<Farm>) {
    @founder.add(stored.read_for_index(@founder).founder)
  }
}

pub const database = saved_state.Database<State>.new()

pub State is saved_state.Stored {
  keeps_members = true

  // This runs after every change, whichever route made it. If a rule is broken, nothing is saved.
  fn rules(before: State, after: State, edit tx: Tx) {
    // A new table won't compile until it's listed here.
    State { farms } = after

    is_own_row = farms.all_changes(before.farms, (id, _, row) => row?.owner == id)
    tx.guard_rule("a farm's row belongs to it, and is never removed", is_own_row)

    founded = farms.count_by(it => it.founder, tx.user_id)
    tx.guard_rule("farms per founder", founded <= 20, message: "You can start at most 20 farms.")
  }
}
