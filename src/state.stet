// The stored data. The rules that every change has to pass are in state_rules.stet.
part state_rules, state_lemmas

import server/saved_state { Tx }
import server/store
import ./airport { Airport, Group, Needs, Policy, default_policy, max_kiosks }
import ./kiosks { Credential, Dates, Kiosk, Turn, are_neighbors, counts_as_stuck }
import ./lifetimes
import ./minimums { can_be_used, can_do_without, is_enough, serves }
import ./retries { retry_at }
import ./roles { agent_role, operator_role }

const max_areas = 500
const max_airlines = 500

pub data Withdrawal { kiosk: Text, at: Moment, by: Text }

pub type State {
  pub policy: Policy = default_policy,
  pub areas: store.Table<Text, Needs> = store.Table(),
  pub airlines: store.Table<Text, Needs> = store.Table(),
  pub kiosks: store.Table<Text, Kiosk, store.InMemory, KioskIndexes> = store.Table(),
  pub withdrawals: store.Table<Text, Withdrawal> = store.Table(),  // by serial
  pub turns: store.Table<Text, Turn> = store.Table(),              // by kiosk

  // The dates of every credential that a kiosk has given up, by serial. They're kept for good, so
  // that a serial can't come back with others.
  pub retired: store.Table<Text, Dates> = store.Table(),

  // Its one row says when the turns next have to be planned again.
  pub reviews: store.Table<Text, Moment, store.InMemory, ReviewIndexes> = store.Table(),

  // What the clock showed when the turns were last planned.
  pub planned_at: Moment = Moment.epoch(),
}

pub State is store.Tables

pub const database = saved_state.Database<State>.new()

pub data KioskIndexes { serial: store.Index<Text> }

KioskIndexes is store.Indexes<Text, Kiosk> {
  fn add_keys(edit self, _id: Text, kiosk: Kiosk) {
    claim every serial: Text {
      @serial.has(serial)
        == ((old @serial).has(serial) or any it in kiosk.credentials() { it.serial == serial })
    }

    for credential in kiosk.credentials() { @serial.add_unique(credential.serial) }
  }
}

pub data ReviewIndexes { due: store.Due }

ReviewIndexes is store.Indexes<Text, Moment> {
  fn add_keys(edit self, _id: Text, at: Moment) { @due.add(at) }
}

pub fn State.airport(self) -> Airport {
  claim result.policy == @policy
  claim every id: Text { identical(result.areas.get(id), @areas.row(id)) }
  claim every id: Text { identical(result.airlines.get(id), @airlines.row(id)) }
  claim every id: Text { identical(result.kiosks.get(id), @kiosks.row(id)) }

  Airport {
    policy: @policy,
    areas: @areas.all().to_map(),
    airlines: @airlines.all().to_map(),
    kiosks: @kiosks.all().to_map(),
  }
}

pub fn State.table_for(self, group: Group) -> edit store.Table<Text, Needs> {
  match group {
    :area(_) => @areas
    :airline(_) => @airlines
  }
}

pub spec fn State.holds(self, id: Str, credential: Credential) -> Bool {
  @kiosks.row(id) is some(kiosk) and kiosk.has(credential)
}

// Returns the kiosk that has a credential with this serial.
pub fn State.holder(self, serial: Str) -> (Text, Kiosk)? {
  claim if result is some((id, kiosk)) {
    identical(@kiosks.row(id), some(kiosk))
      and any it in kiosk.credentials() { it.serial == serial }
  }

  claim every id: Text {
    every held: Credential {
      if @holds(id, held) and held.serial == serial { result is some((holder, _)) and holder == id }
    }
  }

  @kiosks.find(it => it.serial, serial)
}

// Saves a kiosk, and retires any credential that it no longer has.
pub fn State.put_kiosk(edit self, id: Str, kiosk: Kiosk) {
  @retire_credentials(id, kept: kiosk.credentials())
  @kiosks.put(id, kiosk)
}

pub fn State.remove_kiosk(edit self, id: Str) {
  @retire_credentials(id, kept: [])
  @kiosks.remove(id)
}

fn State.retire_credentials(edit self, id: Str, kept: [Credential]) {
  claim identical(self, State { ..old self, retired: @retired })
  claim every held: Credential {
    if @holds(id, held) and not kept.has(held) { @retired.row(held.serial) is not none }
  }

  claim every serial: Text {
    @retired.row(serial) == (old @retired).row(serial)
      or (old @retired).row(serial) is none
        and @kiosks.row(id) is some(kiosk)
        and any held in kiosk.credentials() {
          held.serial == serial and @retired.row(serial) == held.dates()
        }
  }

  kiosk = @kiosks.get(id) else return
  for credential in kiosk.credentials() {
    if not kept.has(credential) and not @retired.has(credential.serial) {
      @retired.insert(credential.serial, credential.dates())
    }
  }
}

// Whether this serial was given up with other dates than these.
pub fn State.is_redated(self, credential: Credential) -> Bool {
  @retired.get(credential.serial) is some(dates) and dates != credential.dates()
}
