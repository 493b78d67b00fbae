import ./planner
import ./samples { airport_needing, day, install, noon }

fn as_planned(airport: Airport) -> Forecast {
  forecast(airport, planner.plan(airport, Map(), noon), noon)
}

test "with a kiosk to spare, an airline only falls short if renewals stop" {
  var airport = airport_needing(north: 0, sk: 2)
  for days in 1..=3 {
    install(edit airport, "k{days}", "north", ["SK"], noon + day * days)
  }

  report = as_planned(airport)
  expect report.first_shortfall is none
  expect report.airlines[0].short_if_renewals_stop_at == noon + day * 2
}

test "an area with nothing to spare lets its kiosks expire, which an airline feels if they coincide" {
  var airport = airport_needing(north: 2, sk: 2)
  (second_expiry, short_at) =
    each<(Moment, Moment?)>((noon + day + 5m, noon + day + 5m), (noon + day * 2, none))
  install(edit airport, "a", "north", ["SK"], noon + day)
  install(edit airport, "b", "north", ["SK"], second_expiry)
  install(edit airport, "c", "south", ["SK"], noon + day * 3)
  report = as_planned(airport)
  expect report.areas[0].short_at == noon + day
  expect report.first_shortfall?.at == short_at
}

test "the airline that falls short first is named" {
  var airport = airport_needing(north: 0, sk: 1)
  airport.airlines["DY"].minimum = 1
  install(edit airport, "a", "north", ["SK"], noon + day * 2)
  install(edit airport, "b", "north", ["DY"], noon + day)
  expect as_planned(airport).first_shortfall == Shortfall { airline: "DY", at: noon + day }
  _ = airport.kiosks["a"].withdraw()
  expect as_planned(airport).first_shortfall == Shortfall { airline: "SK", at: noon }
}
