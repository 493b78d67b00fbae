// The stored data, and the rules that every change has to pass.
import server/saved_state { Tx }
import server/store
import ./airport { Airline, Area, Policy, default_policy, max_kiosks }
import ./kiosks { Kiosk }

const max_areas = 500
const max_airlines = 500

pub type State {
  pub policy: Policy = default_policy,
  pub areas: store.Table<Text, Area> = store.Table(),
  pub airlines: store.Table<Text, Airline> = store.Table(),
  pub kiosks: store.Table<Text, Kiosk, store.InMemory, KioskIndexes> = store.Table(),
}

pub State is store.Tables

pub const database = saved_state.Database<State>.new()

pub data KioskIndexes { serial: store.Index<Text> }

KioskIndexes is store.Indexes<Text, Kiosk> {
  fn add_keys(edit self, _id: Text, kiosk: Kiosk) {
    for credential in kiosk.credentials() { @serial.add_unique(credential.serial) }
  }
}

pub State is saved_state.Stored {
  fn rules(_before: State, after: State, edit tx: Tx) {
    // A new table won't compile until it's listed here.
    State { policy: _, areas, airlines, kiosks } = after

    tx.guard_rule("areas fit", areas.size() <= max_areas, message: "There are too many areas.")
    airlines_fit = airlines.size() <= max_airlines
    tx.guard_rule("airlines fit", airlines_fit, message: "There are too many airlines.")
    tx.guard_rule("kiosks fit", kiosks.size() <= max_kiosks, message: "There are too many kiosks.")
  }
}
