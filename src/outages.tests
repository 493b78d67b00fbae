import ./quiet_hours { window }
import ./samples { noon }

fn out(from: Int, until: Int?) -> Outage {
  Outage { from: noon + 1h * from, until: until.map(hours => noon + 1h * hours) }
}

fn short_at(outages: [Outage], needs: Needs) -> Moment? {
  first_shortfall(outages, needs, Zone.new_utc(), noon)
}

test "a kiosk that's back as another leaves is no shortfall" {
  expect short_at([out(2, 3), out(1, 2)], Needs { minimum: 1 }) is none
  expect short_at([out(2, 3), out(1, none)], Needs { minimum: 1 }) == noon + 2h
}

test "a shortfall that has already begun is reported now" {
  expect short_at([out(-2, 3)], Needs { minimum: 1 }) == noon
  expect short_at([out(-2, -1)], Needs { minimum: 1 }) is none
}

test "a group with no kiosks is short unless it needs none" {
  expect short_at([], Needs { minimum: 1 }) == noon
  expect short_at([], Needs { minimum: 0 }) is none
}

// It needs two kiosks, and one from 14:00 to 16:00.
fn with_lull() -> Needs {
  Needs { minimum: 2, quiet_hours: [window("14:00", "16:00")], quiet_minimum: 1 }
}

test "a window includes its beginning and not its end" {
  stays = out(900, 900)
  expect short_at([stays, out(2, 4)], with_lull()) is none
  expect short_at([stays, out(1, 4)], with_lull()) == noon + 1h
  expect short_at([stays, out(2, 5)], with_lull()) == noon + 4h
  expect short_at([stays, out(4, 5)], with_lull()) == noon + 4h
}

test "the quiet minimum can be broken too" {
  expect short_at([out(2, 4), out(3, 4)], with_lull()) == noon + 3h
}

test "quiet hours end only where no other window goes on, however far off that is" {
  (last_ends, hours) = each<(Text, Int?)>(("13:00", 24 * 3_000 + 25), ("14:00", none))
  needs = Needs {
    ..with_lull(),
    quiet_hours: [window("14:00", "02:00"), window("02:00", last_ends)],
  }

  expect short_at([out(-1, -1), out(24 * 3_000 + 2, none)], needs)
    == hours.map(it => noon + 1h * it)
}
