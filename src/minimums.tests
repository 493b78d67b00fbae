import ./airport { Needs }
import ./quiet_hours { window }
import ./samples { airport_needing, day, install, noon }

fn short_without(airport: Airport, id: Str) -> Group? {
  group_left_short(airport, id, airport.kiosk(id), noon, noon + 5m)
}

test "an area needs its minimum from its own kiosks" {
  var airport = airport_needing(north: 1, sk: 0)
  install(edit airport, "a", "north", [], noon + day)
  install(edit airport, "b", "south", [], noon + day)
  expect short_without(airport, "a") == :area("north")
  expect short_without(airport, "b") is none
  install(edit airport, "c", "north", [], noon + day)
  expect short_without(airport, "a") is none
}

test "an airline counts its kiosks in every area" {
  var airport = airport_needing(north: 0, sk: 1)
  install(edit airport, "a", "north", ["DY", "SK"], noon + day)
  install(edit airport, "b", "north", ["DY"], noon + day)
  expect short_without(airport, "a") == :airline("SK")
  install(edit airport, "c", "south", ["SK"], noon + day)
  expect short_without(airport, "a") is none
}

test "a kiosk that expires during the switch is no cover" {
  var airport = airport_needing(north: 1, sk: 0)
  install(edit airport, "a", "north", [], noon + day)
  install(edit airport, "b", "north", [], noon + 4m)
  expect short_without(airport, "a") == :area("north")
}

test "each moment of a switch has its own minimum" {
  // The switch is from 12:00 to 12:05. It needs two others, or one in the quiet hours.
  (from, to, cover_lasts, is_allowed) = each(
    ("12:00", "12:06", 0m, true),
    ("12:00", "12:05", 0m, false),
    ("12:01", "13:00", 0m, false),
    ("12:02", "13:00", 2m, true),
    ("12:02", "13:00", 2m - 1us, false),
    ("12:01", "12:03", 4m, false),
    ("12:01", "12:03", 6m, true),
  )

  var airport = airport_needing(north: 0, sk: 0)
  needs = Needs { minimum: 2, quiet_hours: [window(from, to)], quiet_minimum: 1 }
  group = each<Group>(:area("north"), :airline("SK"))
  if group is :area(_) { airport.areas["north"] = needs } else { airport.airlines["SK"] = needs }
  for id in ["a", "b"] { install(edit airport, id, "north", ["SK"], noon + day) }
  install(edit airport, "c", "north", ["SK"], noon + cover_lasts)
  expect short_without(airport, "a") == if is_allowed { none } else { some(group) }

  // The quiet minimum has to last too.
  install(edit airport, "b", "north", ["SK"], noon + 5m)
  expect short_without(airport, "a") == group
}
