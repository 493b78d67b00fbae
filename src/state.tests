// These break each rule in `State.rules` on purpose. The routes never do, so nothing else would
// notice if a rule were weakened.
import ./airport { Minimum }
import ./kiosks { Renewal }
import ./samples { airport_needing, day, install, noon }

// Returns whether the rules allow this edit of kiosk a, which shares north and SK with b.
fn is_allowed(north: Minimum, sk: Minimum, change: fn(edit Kiosk)) -> Bool {
  var airport = airport_needing(north, sk), before = State {}
  for id in ["a", "b"] { install(edit airport, id, "north", ["SK"], noon + day) }
  for id, area in airport.areas { before.areas.put(id, area) }
  for id, airline in airport.airlines { before.airlines.put(id, airline) }
  for id, kiosk in airport.kiosks { before.kiosks.put(id, kiosk) }

  var after = copy before, tx = saved_state.fake_tx("bot", noon)
  _ = after.kiosks.update("a", change)
  saved_state.run_rules(before, after, edit tx)
  tx.broken_rule is none
}

fn switch(edit kiosk: Kiosk, lifetime: Duration) {
  new = Credential { serial: "new", issued_at: noon, expires_at: noon + lifetime }
  kiosk.standing = :switching(Renewal { previous: kiosk.credential(), new, due_by: noon + 5m })
}

test "a routine renewal keeps every minimum" {
  expect is_allowed(north: 1, sk: 1, kiosk => switch(edit kiosk, day))
  expect not is_allowed(north: 2, sk: 1, kiosk => switch(edit kiosk, day))
  expect not is_allowed(north: 1, sk: 2, kiosk => switch(edit kiosk, day))
}

test "no credential is stretched" {
  expect is_allowed(north: 0, sk: 0, kiosk => switch(edit kiosk, day * 90))
  expect not is_allowed(north: 0, sk: 0, kiosk => switch(edit kiosk, day * 90 + 1s))
  moved = Credential { serial: "first-a", issued_at: noon, expires_at: noon + day * 2 }
  expect not is_allowed(north: 0, sk: 0, kiosk => kiosk.standing = :holds(moved))
}
