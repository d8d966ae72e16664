// The stored data, and the rules that every change to it has to follow.
import server/private_rows { Private }
import server/saved_state { Tx }
import server/store

// A laboratory's account has role 0.
pub const coordinator_role = 1

pub data Lab { name: Text }

// A laboratory's id is that of its account. Its rows are `Private`, with that id as their owner,
// so a route can only look inside one through access.stet.
pub type State { pub labs: store.Table<Text, Private<Lab>> = store.Table() }
pub State is store.Tables

pub const database = saved_state.Database<State>.new()

pub State is saved_state.Stored {
  keeps_members = true

  // The routes refuse a bad request themselves. These are for the day that one has a bug.
  fn rules(before: State, after: State, edit tx: Tx) {
    // A new table won't compile until it's listed here.
    State { labs } = after
    is_coordinator = tx.role >= coordinator_role

    labs_are_registered = labs.all_changes(before.labs, (id, _, lab) => {
      is_coordinator and lab is some(row) and row.owner == id
    })

    tx.guard_rule(
      "only a coordinator registers a laboratory, and none is removed",
      labs_are_registered,
    )
  }
}
