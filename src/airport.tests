import time
import ./quiet_hours { window }

fn minimum_in_oslo(windows: [Window], utc: Str) -> Int {
  needs = Needs { minimum: 3, quiet_hours: windows, quiet_minimum: 1 }
  at = time.parse("2027-{utc}Z") else panic("that's a moment")
  needs.in_force(Policy { ..default_policy, time_zone: "Europe/Oslo" }.zone(), at).minimum
}

test "the quiet minimum is in force by local time, through midnight" {
  (utc, minimum) = each(
    ("06-01T20:59:59.999", 3),
    ("06-01T21:00:00", 1),
    ("06-02T00:00:00", 1),
    ("06-02T01:59:59.999", 1),
    ("06-02T02:00:00", 3),
    ("12-02T02:00:00", 1),
  )

  expect minimum_in_oslo([window("23:00", "04:00")], utc) == minimum
}

test "a repeated hour at a window's edge has the full minimum, unless the whole day is quiet" {
  // The clocks show 02:30 at both 00:30 and 01:30 in UTC.
  expect minimum_in_oslo([window("02:00", "04:00")], "10-31T00:30:00") == 3
  expect minimum_in_oslo([window("02:00", "04:00")], "10-31T01:30:00") == 1
  expect minimum_in_oslo([window("02:00", "04:00"), window("04:00", "02:00")], "10-31T00:30:00")
    == 1
}
