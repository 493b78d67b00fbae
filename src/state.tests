// These break each rule in `State.rules` on purpose. The routes never do, so nothing else would
// notice if a rule were weakened.
import ./airport { Minimum }
import ./kiosks { Renewal, Standing }
import ./quiet_hours { window }
import ./roles { reader_role }
import ./samples { airport_needing, day, install, noon }

// Kiosks a and b share north and SK, and both are in their turns. The serial "stolen" has been
// withdrawn.
fn state_needing(north: Minimum, sk: Minimum) -> State {
  var airport = airport_needing(north, sk), state = State {}
  for id in ["a", "b"] { install(edit airport, id, "north", ["SK"], noon + day) }
  for id, area in airport.areas { state.areas.put(id, area) }
  for id, airline in airport.airlines { state.airlines.put(id, airline) }
  for id, kiosk in airport.kiosks {
    state.kiosks.put(id, kiosk)
    state.turns.put(id, turn_from(noon))
  }

  state.withdrawals.put("stolen", Withdrawal { kiosk: "a", at: noon, by: "olga" })
  state
}

fn turn_from(from: Moment) -> Turn { Turn { from, until: from + 10m, in_quiet_hours: true } }

fn passes_rules(before: State, role: Int = agent_role, change: fn(edit State)) -> Bool {
  var after = copy before, tx = saved_state.fake_tx("bot", noon, role)
  change(edit after)
  saved_state.run_rules(before, after, edit tx)
  tx.broken_rule is none
}

// Returns whether the rules allow this edit of kiosk a.
fn is_allowed(north: Minimum, sk: Minimum, change: fn(edit Kiosk)) -> Bool {
  passes_rules(state_needing(north, sk), state => {
    var kiosk = state.kiosks.get("a") else panic("it was installed")
    change(edit kiosk)
    state.put_kiosk("a", kiosk)
  })
}

fn in_north(standing: Standing) -> Kiosk { Kiosk { area: "north", airlines: Set(), standing } }

fn switch(edit kiosk: Kiosk, lifetime: Duration, due_in: Duration = 5m) {
  new = Credential { serial: "new-{lifetime}", issued_at: noon, expires_at: noon + lifetime }
  kiosk.standing = :switching(Renewal { previous: kiosk.credential(), new, due_by: noon + due_in })
}

test "a routine renewal keeps every minimum" {
  expect is_allowed(north: 1, sk: 1, kiosk => switch(edit kiosk, day * 60))
  expect not is_allowed(north: 2, sk: 1, kiosk => switch(edit kiosk, day * 60))
  expect not is_allowed(north: 1, sk: 2, kiosk => switch(edit kiosk, day * 60))
}

test "a routine renewal keeps every minimum for the whole switch" {
  (north, sk) = each<(Minimum, Minimum)>((1, 0), (0, 1))

  // The policy allows 5 minutes, and whichever of that and the renewal's own time is longer counts.
  (due_in, cover_lasts, is_enough) =
    each((5m, 5m + 1s, true), (5m, 5m, false), (1m, 4m, false), (20m, 10m, false))
  var before = state_needing(north, sk)
  cover = Credential { serial: "cover", issued_at: noon, expires_at: noon + cover_lasts }
  _ = before.kiosks.update("b", kiosk => kiosk.standing = :holds(cover))
  expect is_enough == passes_rules(before, state => {
    _ = state.kiosks.update("a", kiosk => switch(edit kiosk, day * 60, due_in))
  })
}

test "a routine renewal keeps the minimum that's in force at each moment" {
  (from, to, is_enough) =
    each(("12:00", "12:06", true), ("12:00", "12:05", false), ("12:01", "13:00", false))
  var before = state_needing(north: 0, sk: 0)
  quiet_minimum = each<Minimum>(1, 2)
  needs = Needs { minimum: 2, quiet_hours: [window(from, to)], quiet_minimum }
  if each(true, false) {
    before.areas.put("north", needs)
  } else {
    before.airlines.put("SK", needs)
  }

  expect (is_enough and quiet_minimum == 1) == passes_rules(before, state => {
    _ = state.kiosks.update("a", kiosk => switch(edit kiosk, day * 60))
  })
}

test "a routine renewal keeps the full minimum of a group that has a stuck kiosk" {
  var before = state_needing(north: 0, sk: 0)
  needs = Needs { minimum: 2, quiet_hours: [window("11:00", "13:00")], quiet_minimum: 1 }
  is_area = each(true, false)
  if is_area { before.areas.put("north", needs) } else { before.airlines.put("SK", needs) }
  (area, airline, failed_renewals) = (each("north", "south"), each("SK", "DY"), each(0, 1))
  before.put_kiosk("c", Kiosk {
    area,
    airlines: Set.of<Text>([airline]),
    standing: :lacks,
    failed_renewals,
  })

  is_paused = failed_renewals > 0 and if is_area { area == "north" } else { airline == "SK" }
  expect is_paused != passes_rules(before, state => {
    _ = state.kiosks.update("a", kiosk => switch(edit kiosk, day * 60))
  })
}

test "two kiosks that start in one change don't cover for each other" {
  north = each<Minimum>(0, 1)
  expect (north == 0) == passes_rules(state_needing(north, sk: 0), state => {
    _ = state.kiosks.update("a", kiosk => switch(edit kiosk, day * 90))
    _ = state.kiosks.update("b", kiosk => switch(edit kiosk, day * 60))
  })
}

test "an operator's start has to keep the minimums too" {
  north = each<Minimum>(1, 2)
  var before = state_needing(north, sk: 0)
  before.turns.remove("a")
  expect (north == 1) == passes_rules(before, operator_role, state => {
    _ = state.kiosks.update("a", kiosk => switch(edit kiosk, day * 60))
  })
}

test "only an operator starts a kiosk outside its turn" {
  var before = state_needing(north: 0, sk: 0)
  (from, is_open) =
    each<(Moment?, Bool)>((noon, true), (noon + 1s, false), (noon - 5m, false), (none, false))
  if from is some(at) { before.turns.put("a", turn_from(at)) } else { before.turns.remove("a") }
  role = each(agent_role, operator_role)
  expect (is_open or role == operator_role) == passes_rules(before, role, state => {
    state.turns.put("a", turn_from(noon))  // A change can't give itself a turn.
    _ = state.kiosks.update("a", kiosk => switch(edit kiosk, day * 60))
  })
}

test "a switch keeps the credential to go back to" {
  var before = state_needing(north: 0, sk: 0)
  if each(false, true) {
    _ = before.kiosks.update("a", kiosk => switch(edit kiosk, day * 60))
  }

  is_forgotten = each(false, true)
  expect is_forgotten != passes_rules(before, state => {
    var kiosk = state.kiosks.get("a") else panic("it was installed")
    if is_forgotten { kiosk.standing = :lacks }
    switch(edit kiosk, day * 60)
    state.put_kiosk("a", kiosk)
  })
}

test "a new expiry is apart from its neighbors'" {
  // Kiosk b expires in a day, and a tenth of the maximum is 9.
  expect is_allowed(north: 0, sk: 0, kiosk => switch(edit kiosk, day * 10))
  (area, airline, is_stranger) =
    each(("north", "DY", false), ("south", "SK", false), ("south", "DY", true))
  expect is_stranger == is_allowed(north: 0, sk: 0, kiosk => {
    kiosk.area = area
    kiosk.airlines = Set.of<Text>([airline])
    switch(edit kiosk, day * 10 - 1s)
  })
}

test "no credential is stretched" {
  expect is_allowed(north: 0, sk: 0, kiosk => switch(edit kiosk, day * 90))
  expect not is_allowed(north: 0, sk: 0, kiosk => switch(edit kiosk, day * 90 + 1s))
  moved = Credential { serial: "first-a", issued_at: noon, expires_at: noon + day * 2 }
  expect not is_allowed(north: 0, sk: 0, kiosk => kiosk.standing = :holds(moved))
}

test "a serial keeps its dates for good" {
  var before = state_needing(north: 0, sk: 0)
  first = before.kiosks.get("a")?.credential() else panic("it was installed")
  moved = Credential { ..first, issued_at: noon, expires_at: noon + day * 2 }
  expect passes_rules(before, state => state.remove_kiosk("a"))
  expect not passes_rules(before, state => state.kiosks.remove("a"))
  expect not passes_rules(before, state => {
    state.kiosks.remove("a")
    state.retired.put("first-a", moved.dates())
  })

  before.remove_kiosk("a")
  expect passes_rules(before, state => state.put_kiosk("c", in_north(:holds(first))))
  expect not passes_rules(before, state => state.put_kiosk("c", in_north(:holds(moved))))
  expect not passes_rules(before, state => state.retired.put("first-a", moved.dates()))
  expect not passes_rules(before, state => state.retired.remove("first-a"))
}

test "a withdrawn credential never comes back" {
  stolen = Credential { serial: "stolen", issued_at: noon, expires_at: noon + day }
  expect not is_allowed(north: 0, sk: 0, kiosk => kiosk.standing = :holds(stolen))

  before = state_needing(north: 2, sk: 2)
  record = Withdrawal { kiosk: "a", at: noon, by: "olga" }
  expect not passes_rules(before, state => state.withdrawals.remove("stolen"))
  expect not passes_rules(before, state => state.withdrawals.put("first-a", record))
  expect passes_rules(before, state => {
    state.withdrawals.put("first-a", record)
    state.put_kiosk("a", in_north(:withdrawn))
  })
}

test "a withdrawal takes all of a kiosk's credentials" {
  var before = state_needing(north: 0, sk: 0)
  _ = before.kiosks.update("a", kiosk => switch(edit kiosk, day * 60))
  recorded = each(0..=2)
  expect (recorded == 2) == passes_rules(before, state => {
    for credential in (state.kiosks.get("a")?.credentials() else [])[..recorded] {
      state.withdrawals.put(credential.serial, Withdrawal { kiosk: "a", at: noon, by: "olga" })
    }

    state.put_kiosk("a", in_north(:withdrawn))
  })
}

test "only an operator's start cuts a wait short" {
  var before = state_needing(north: 0, sk: 0)
  (until, is_over) = each((noon + 1s, false), (noon, true))
  before.put_kiosk("c", Kiosk { ..in_north(:lacks), waits_until: until })
  role = each(agent_role, operator_role)
  expect (is_over or role == operator_role) == passes_rules(before, role, state => {
    _ = state.kiosks.update("c", kiosk => switch(edit kiosk, day * 60))
  })

  expect is_over == passes_rules(before, role, state => {
    _ = state.kiosks.update("c", kiosk => kiosk.waits_until = none)
  })
}

test "a reader changes nothing" {
  role = each(reader_role, agent_role, operator_role)
  before = state_needing(north: 0, sk: 0)
  expect (role != reader_role) == passes_rules(before, role, state => state.remove_kiosk("a"))
}
