// These break each rule in `State.rules` on purpose. The routes never do, so nothing else would
// notice if a rule were weakened.
import ./airport { Minimum }
import ./kiosks { Renewal }
import ./samples { airport_needing, day, install, noon }

// Kiosks a and b share north and SK, and the serial "stolen" has been withdrawn.
fn state_needing(north: Minimum, sk: Minimum) -> State {
  var airport = airport_needing(north, sk), state = State {}
  for id in ["a", "b"] { install(edit airport, id, "north", ["SK"], noon + day) }
  for id, area in airport.areas { state.areas.put(id, area) }
  for id, airline in airport.airlines { state.airlines.put(id, airline) }
  for id, kiosk in airport.kiosks { state.kiosks.put(id, kiosk) }
  state.withdrawals.put("stolen", Withdrawal { kiosk: "a", at: noon, by: "olga" })
  state
}

fn passes_rules(before: State, change: fn(edit State)) -> Bool {
  var after = copy before, tx = saved_state.fake_tx("bot", noon)
  change(edit after)
  saved_state.run_rules(before, after, edit tx)
  tx.broken_rule is none
}

// Returns whether the rules allow this edit of kiosk a.
fn is_allowed(north: Minimum, sk: Minimum, change: fn(edit Kiosk)) -> Bool {
  passes_rules(state_needing(north, sk), state => { _ = state.kiosks.update("a", change) })
}

fn switch(edit kiosk: Kiosk, lifetime: Duration) {
  new = Credential { serial: "new", issued_at: noon, expires_at: noon + lifetime }
  kiosk.standing = :switching(Renewal { previous: kiosk.credential(), new, due_by: noon + 5m })
}

test "a routine renewal keeps every minimum" {
  expect is_allowed(north: 1, sk: 1, kiosk => switch(edit kiosk, day))
  expect not is_allowed(north: 2, sk: 1, kiosk => switch(edit kiosk, day))
  expect not is_allowed(north: 1, sk: 2, kiosk => switch(edit kiosk, day))
}

test "no credential is stretched" {
  expect is_allowed(north: 0, sk: 0, kiosk => switch(edit kiosk, day * 90))
  expect not is_allowed(north: 0, sk: 0, kiosk => switch(edit kiosk, day * 90 + 1s))
  moved = Credential { serial: "first-a", issued_at: noon, expires_at: noon + day * 2 }
  expect not is_allowed(north: 0, sk: 0, kiosk => kiosk.standing = :holds(moved))
}

test "a withdrawn credential never comes back" {
  stolen = Credential { serial: "stolen", issued_at: noon, expires_at: noon + day }
  expect not is_allowed(north: 0, sk: 0, kiosk => kiosk.standing = :holds(stolen))

  before = state_needing(north: 2, sk: 2)
  record = Withdrawal { kiosk: "a", at: noon, by: "olga" }
  expect not passes_rules(before, state => state.withdrawals.remove("stolen"))
  expect not passes_rules(before, state => state.withdrawals.put("first-a", record))
  expect passes_rules(before, state => {
    state.withdrawals.put("first-a", record)
    _ = state.kiosks.update("a", kiosk => kiosk.standing = :withdrawn)
  })
}
