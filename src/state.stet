// The stored data, and the rules that every change to it has to pass.
import server/saved_state { Tx }
import server/store
import ./access
import ./climbs { Climb }

pub type State { pub climbs: store.Table<Text, Climb> = store.Table() }
pub State is store.Tables

pub const database = saved_state.Database<State>.new()

pub State is saved_state.Stored {
  keeps_members = true

  fn rules(before: State, after: State, edit tx: Tx) {
    // A new table won't compile until it's listed here.
    State { climbs } = after

    by_setter = climbs.all_changes(before.climbs, (_, _, _) => tx.role >= access.setter_role)
    tx.guard_rule("only a setter can change the wall", by_setter)
  }
}
