import ./samples { airport_needing, day, install, noon }

fn short_without(airport: Airport, id: Str) -> Group? {
  group_left_short(airport, id, airport.kiosk(id), noon + 5m)
}

test "an area needs its minimum from its own kiosks" {
  var airport = airport_needing(north: 1, sk: 0)
  install(edit airport, "a", "north", [], noon + day)
  install(edit airport, "b", "south", [], noon + day)
  expect short_without(airport, "a") == :area("north")
  expect short_without(airport, "b") is none
  install(edit airport, "c", "north", [], noon + day)
  expect short_without(airport, "a") is none
}

test "an airline counts its kiosks in every area" {
  var airport = airport_needing(north: 0, sk: 1)
  install(edit airport, "a", "north", ["DY", "SK"], noon + day)
  install(edit airport, "b", "north", ["DY"], noon + day)
  expect short_without(airport, "a") == :airline("SK")
  install(edit airport, "c", "south", ["SK"], noon + day)
  expect short_without(airport, "a") is none
}

test "a kiosk that expires during the switch is no cover" {
  var airport = airport_needing(north: 1, sk: 0)
  install(edit airport, "a", "north", [], noon + day)
  install(edit airport, "b", "north", [], noon + 4m)
  expect short_without(airport, "a") == :area("north")
}
