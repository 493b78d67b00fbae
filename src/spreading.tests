// How an area's turns are spread over the nights, through the real server. All dates are in 2027,
// and times are in UTC.
import server/scenarios { day, wait }
import ./airport { LifetimeDays, Policy, default_policy }
import ./main { agent, operator, with_server }
import ./quiet_hours { Window }
import ./scenes {
  PlannedTurn, add_april_kiosks, add_kiosk, begin, edit_kiosk, june, move_to, one_to_four,
  put_needs, put_policy, renew_early, report_failure, report_success, restart, turn_of, turns,
  wait_for_next_turn,
}

with scenarios

const six: List<Text> = ["a", "b", "c", "d", "e", "f"]

// When each of these kiosks' turns begins.
fn quiet_turns(ids: [Text]) -> List<Moment> {
  ids.map(id => {
    turn = turn_of(id) else panic("it has a turn")
    expect turn.in_quiet_hours
    turn.from
  })
}

// The days of those turns, in order, with 1 for 1 June.
fn nights(ids: [Text]) -> List<Int> { quiet_turns(ids).map(day_of).sorted() }

fn day_of(at: Moment) -> Int { 1 + (at - june(1, "00:00")) / day }

const august_8 = 30 + 31 + 8

test "kiosks that were installed ten minutes apart get a night each" {
  with_server(() => {
    move_to(june(1, "18:00"))
    put_needs("/areas/north", 2, quiet_hours: each<List<Window>>(one_to_four(), []))
    for number, id in six {
      add_kiosk(id, june(1, "13:00") + 10m * number + day * 90, airlines: [])
    }

    expect nights(six) == List.filled_by(6, number => august_8 + number)
    planned = quiet_turns(six)
    restart()
    expect quiet_turns(six) == planned
  })
}

test "a bank of 24 that was installed in a day has two turns on each of twelve nights" {
  with_server(() => {
    move_to(june(1, "18:00"))
    put_needs("/areas/north", 16, one_to_four())
    ids = List.filled_by(24, number => "k{number}")
    for number, id in ids {
      add_kiosk(id, june(1, "09:00") + 20m * number + day * 90, airlines: [])
    }

    expect nights(ids) == List.filled_by(24, number => august_8 + number / 2)
  })
}

test "turns that are bunched on one night stay there, until the switch is changed and changed back" {
  with_server(() => {
    move_to(june(1, "12:00"))
    for area in six + ["north"] { put_needs("/areas/{area}", 0, one_to_four()) }
    for id in six { add_april_kiosks([id], area: id) }
    bunched = List.filled_by(6, number => june(2, "01:00") + 10m * number)
    expect quiet_turns(six) == bunched
    for id in six { edit_kiosk(id, area: "north") }
    restart()
    expect quiet_turns(six) == bunched
    put_policy(Policy { ..default_policy, switch_minutes: 6 })
    put_policy(default_policy)
    expect quiet_turns(six) == List.filled_by(6, number => june(2 + number, "01:00"))
  })
}

// ## Kiosks that have already renewed

// It's noon on 1 June, and a to f have turns at 01:00 on 2 to 7 June.
fn with_six(minimum: Int, quiet_minimum: Int?, scene: fn()) {
  with_server(() => {
    move_to(june(1, "12:00"))
    put_needs("/areas/north", minimum, one_to_four(), quiet_minimum)
    add_april_kiosks(six)
    expect quiet_turns(six) == List.filled_by(6, number => june(2 + number, "01:00"))
    scene()
  })
}

fn expect_nights_across_restart(ids: [Text], expected: [Int]) {
  expect nights(ids) == expected
  restart()
  expect nights(ids) == expected
}

test "six kiosks that each report a minute late renew on six nights" {
  with_six(minimum: 5, quiet_minimum: none, () => {
    for number, id in six {
      move_to(june(2 + number, "01:00"))
      started = begin(id)
      wait(6m)
      expect report_success(started).status() == 200
      expect_nights_across_restart(six[number + 1..], [3, 4, 5, 6, 7][number..])
    }
  })
}

test "a failure that's mended brings no other kiosk into its night" {
  with_six(minimum: 6, quiet_minimum: 1, () => {
    started = begin(wait_for_next_turn())
    wait(1m)
    expect report_failure(started, old_credential_works: false).status() == 200
    wait(1m)
    retry = begin("a")
    wait(1m)
    expect report_success(retry).status() == 200
    expect_nights_across_restart(six[1..], [3, 4, 5, 6, 7])
  })
}

test "a kiosk that failed is tried again that night, and no other joins it" {
  with_six(minimum: 5, quiet_minimum: none, () => {
    _ = wait_for_next_turn()

    // Kiosk f is the last to choose its turn.
    id = each<Text>("a", "f")
    started = renew_early(id)
    wait(6m)
    expect report_failure(started, old_credential_works: true).status() == 200
    expect quiet_turns([id]) == [june(2, "01:10")]
    expect_nights_across_restart(six.filter(other => other != id), [3, 4, 5, 6, 7])
  })
}

test "a kiosk counts once toward its night, whatever has become of its renewal" {
  with_six(minimum: 2, quiet_minimum: none, () => {
    move_to(june(2, "01:08"))
    started = renew_early("a")
    match each("switching", "overdue", "failed", "withdrawn") {
      "overdue" => wait(30m)
      "failed" => expect report_failure(started, old_credential_works: true).status() == 200
      "withdrawn" => {
        if each(true, false) { expect report_success(started).status() == 200 }
        expect operator().post("/kiosks/a/withdraw", "").status() == 200
      }
      else => {}
    }

    // The first half of their leads has the nights of 2 to 8 June, and only the last is empty.
    for id in ["g", "h"] {
      add_kiosk(id, june(15, "12:00"), issued_at: june(1, "12:00"), airlines: [])
    }

    expect quiet_turns(["g", "h"]).map(day_of) == [8, 2]
  })
}

test "a kiosk that has renewed counts toward its night only while it's in the area" {
  with_six(minimum: 2, quiet_minimum: none, () => {
    put_needs("/areas/south", 0, one_to_four())
    move_to(june(2, "01:07"))
    expect report_success(renew_early("a")).status() == 200
    fate = each("stays", "is removed", "is moved")
    if fate == "is removed" { expect operator().delete("/kiosks/a").status() == 204 }
    if fate == "is moved" { edit_kiosk("a", area: "south") }
    add_april_kiosks(["g"])
    expect quiet_turns(["g"]) == [if fate == "stays" { june(8, "01:00") } else { june(2, "01:10") }]
    expect quiet_turns(six[1..]) == List.filled_by(5, number => june(3 + number, "01:00"))
  })
}

test "entering a credential that was issued tonight isn't a renewal" {
  with_server(() => {
    move_to(june(2, "01:05"))
    put_needs("/areas/north", 0, one_to_four())
    add_kiosk("a", june(12, "01:00"), issued_at: june(2, "01:00"), airlines: [])
    expect quiet_turns(["a"]) == [june(2, "01:10")]
  })
}

// ## Turns before the lead

// It's 23:00 on 1 June. North can only spare kiosks at night, and a to f have new credentials,
// whose leads have no night in them.
fn with_short_lifetimes(days: LifetimeDays, scene: fn()) {
  with_server(() => {
    move_to(june(1, "23:00"))
    put_policy(Policy { ..default_policy, max_lifetime_days: days })
    put_needs("/areas/north", 6, one_to_four(), quiet_minimum: 1)
    for id in six {
      add_kiosk(id, june(1 + days, "23:00"), issued_at: june(1, "23:00"), airlines: [])
    }

    scene()
  })
}

// Follows the plan, and reports each success after a minute. Returns who was renewed, and when.
fn follow_plan(until: Moment) -> List<(Text, Moment)> {
  var renewed = List<(Text, Moment)>()
  loop {
    PlannedTurn { kiosk: id, from, .. } = turns().first() else return renewed
    if from >= until { return renewed }
    move_to(max(from, Clock.now()))
    expect agent().get("/forecast").int_at("areas.0.in_use") == 6
    started = begin(id)
    wait(1m)
    expect report_success(started).status() == 200
    renewed.push((id, from))
  }
}

test "kiosks that need turns before their leads share out the nights, the latest first" {
  with_short_lifetimes(3, () => {
    expected = ["01:00", "01:10"].flat_map(clock => [4, 3, 2].map(date => june(date, clock)))
    expect quiet_turns(six) == expected
    restart()
    expect quiet_turns(six) == expected
  })
}

test "a kiosk that fails in a turn before its lead gets another" {
  id = six[each(0..6)]
  with_short_lifetimes(3, () => {
    from = quiet_turns([id])[0]
    _ = follow_plan(until: from)
    move_to(from)
    expect report_failure(begin(id), old_credential_works: true).status() == 200
    expect turn_of(id) is some(turn) and from < turn.from and turn.until <= june(4, "23:00")
  })
}

test "over ten days of short lifetimes, no kiosk expires or is renewed twice in a night" {
  with_short_lifetimes(3, () => {
    renewed = follow_plan(until: june(11, "23:00"))
    move_to(june(11, "23:00"))
    expect agent().get("/forecast").int_at("areas.0.in_use") == 6
    expect Set.of(renewed.map(((id, at)) => (id, day_of(at)))).size == renewed.size
  })
}

test "a kiosk that no later night has room for is renewed again that night, but not over and over" {
  with_short_lifetimes(1, () => {
    renewed = follow_plan(until: june(2, "04:00"))
    expect six.map(id => renewed.count(((other, _)) => other == id)).max() == 3
  })
}
