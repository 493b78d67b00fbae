// The stored data, and the rules that every change has to pass.
import server/saved_state { Tx }
import server/store
import ./airport { Area }

const max_areas = 500

pub type State { pub areas: store.Table<Text, Area> = store.Table() }
pub State is store.Tables

pub const database = saved_state.Database<State>.new()

pub State is saved_state.Stored {
  fn rules(_before: State, after: State, edit tx: Tx) {
    // A new table won't compile until it's listed here.
    State { areas } = after

    tx.guard_rule("areas fit", areas.size() <= max_areas, message: "There are too many areas.")
  }
}
