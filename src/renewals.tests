import ./samples { airport_needing, day, install, noon }

// Two kiosks, one of which has to stay in use.
fn pair() -> Airport {
  var airport = airport_needing(north: 1, sk: 0)
  for id in ["a", "b"] { install(edit airport, id, "north", ["SK"], noon + day) }
  airport
}

// Every kiosk is given a turn, so that the minimums alone decide.
fn begin(edit airport: Airport, id: Str, now: Moment) {
  turn = Turn { from: now, until: now + 10m, in_quiet_hours: true }
  renewal = start(airport, id, airport.kiosk(id), turn, "new-{id}", :agent, now)
  record_start(edit airport.kiosks[id], renewal, now)
}

test "the second kiosk waits until the first has reported, however late" {
  var airport = pair()
  begin(edit airport, "a", noon)
  expect begin(edit airport, "b", noon) fails :area_minimum
  expect airport.kiosk("a").status(noon + 5m) is :overdue
  expect begin(edit airport, "a", noon + 1h) fails :already_switching
  expect begin(edit airport, "b", noon + 1h) fails :area_minimum
  complete(edit airport.kiosks["a"], "new-a", noon + 1h)
  begin(edit airport, "b", noon + 1h)
}

test "a failure that keeps the old credential doesn't change its dates" {
  var airport = pair()
  begin(edit airport, "a", noon)
  record_failure(edit airport.kiosks["a"], "new-a", old_credential_works: true, noon)
  expect airport.kiosk("a") == Kiosk { ..pair().kiosk("a"), failed_renewals: 1, attempted_at: noon }
}

test "a failure that loses the old credential stops the others, and can be retried at once" {
  var airport = pair()
  begin(edit airport, "a", noon)
  record_failure(edit airport.kiosks["a"], "new-a", old_credential_works: false, noon)
  expect begin(edit airport, "b", noon) fails :area_minimum
  begin(edit airport, "a", noon)
}

test "a report has to name the renewal that's under way" {
  var airport = pair()
  expect complete(edit airport.kiosks["a"], "new-a", noon) fails :not_under_way
  begin(edit airport, "a", noon)
  expect complete(edit airport.kiosks["a"], "first-a", noon) fails :not_under_way
  for _ in 0..2 { complete(edit airport.kiosks["a"], "new-a", noon) }
  expect record_failure(edit airport.kiosks["a"], "new-a", true, noon) fails :not_under_way
}

test "a kiosk that's out of order neither renews nor covers for another" {
  var airport = pair()
  airport.kiosks["a"].is_out_of_order = true
  expect begin(edit airport, "a", noon) fails :out_of_order
  expect begin(edit airport, "b", noon) fails :area_minimum
}

fn begin_early(airport: Airport, id: Str, now: Moment) -> Renewal {
  start(airport, id, airport.kiosk(id), none, "new-{id}", :operator_early, now)
}

test "an early renewal needs no turn, and is the one that a turn would have given" {
  var airport = pair()
  starter = each<Starter>(:agent, :operator)
  expect start(airport, "a", airport.kiosk("a"), none, "new-a", starter, noon) fails :not_its_turn
  early = begin_early(airport, "a", noon)
  begin(edit airport, "a", noon)
  expect airport.kiosk("a").standing == :switching(early)
}

test "an early renewal needs cover until it's due back" {
  var airport = pair()
  expect begin_early(airport, "a", noon + day - 5m - 1s).is_routine()
  expect begin_early(airport, "a", noon + day - 5m) fails :area_minimum
  airport.airlines["SK"].minimum = 2
  expect begin_early(airport, "a", noon) fails :airline_minimum
}

test "an early renewal may begin up to the expiry, and is counted on until its last second" {
  var airport = airport_needing(north: 0, sk: 0)
  install(edit airport, "a", "north", [], noon + 500ms)
  expect begin_early(airport, "a", noon - 1ms).is_routine()
  expect not begin_early(airport, "a", noon).is_routine()
}
