// Quiet minimums, through the real server. All dates are in 2027, and times are in UTC.
import tasks
import time
import server/scenarios { Reply, day, kill, move_clock, set_disk_fault, start, wait }
import ./airport { Policy, default_policy }
import ./main { agent, operator, with_server }
import ./quiet_hours { window }
import ./scenes {
  add_april_kiosks, add_bare_kiosk, begin, june, moment_at, move_to, one_to_four, put_needs,
  put_policy, refusal, report_failure, report_success, restart, turns, wait_for_next_turn,
  wait_until,
}

with scenarios

// It's noon on 1 June. North needs three kiosks, and one from 01:00 to 04:00.
fn with_north(scene: fn()) {
  with_server(() => {
    move_to(june(1, "12:00"))
    put_needs("/areas/north", 3, one_to_four(), quiet_minimum: 1)
    scene()
  })
}

fn add_three(airlines: [Text] = []) { add_april_kiosks(["a", "b", "c"], airlines: airlines) }

// No two of them are at once.
fn expect_turns(count: Int, from: Str, to: Str, in_quiet_hours: Bool = true) {
  (shown, hours) = (turns(), window(from, to))
  expect shown.size == count and Set.of(shown.map(turn => turn.from)).size == count
  for turn in shown {
    expect hours.from <= time.time_of_day(turn.from) and time.time_of_day(turn.until) <= hours.to
    expect turn.in_quiet_hours == in_quiet_hours
  }
}

fn nights() -> Int { Set.of(turns().map(turn => time.date(turn.from))).size }
fn without_turn() -> Text { agent().get("/plan").json_at("without_turn") }
fn forecast() -> Reply { agent().get("/forecast") }

test "an area with no kiosk to spare by day is renewed at night" {
  with_north(() => {
    add_three()
    expect_turns(3, "01:00", "04:00")
    expect nights() == 3
    expect forecast().int_at("areas.0.minimum_now") == 3
    expect forecast().json_at("areas.0.short_at") == "null"
    expect moment_at(forecast(), "areas.0.short_if_renewals_stop_at") == june(21, "12:00")
    id = wait_for_next_turn()
    expect forecast().int_at("areas.0.minimum_now") == 1
    expect forecast().int_at("areas.0.minimum") == 3
    expect begin(id).status() == 201
  })
}

test "the turns go if the quiet minimum is removed, or is no lower" {
  quiet_minimum = each<Int?>(none, 3)
  with_north(() => {
    add_three()
    put_needs("/areas/north", 3, one_to_four(), quiet_minimum)
    expect without_turn() == `["a","b","c"]`
    expect moment_at(forecast(), "areas.0.short_at") == june(21, "12:00")
  })
}

test "a shortfall begins when the quiet hours end" {
  with_north(() => {
    add_april_kiosks(["a"], june(21, "02:00"))
    add_april_kiosks(["b", "c"], june(25, "12:00"))
    expect moment_at(forecast(), "areas.0.short_if_renewals_stop_at") == june(21, "04:00")
    expect operator().post("/kiosks/c/withdraw", "").status() == 200
    expect forecast().is_time_near("areas.0.short_at", 0s)
    expect_turns(2, "01:00", "04:00")
    wait_until(june(2, "02:00"))
    expect forecast().int_at("areas.0.in_use") == 2
    expect forecast().int_at("areas.0.minimum_now") == 1
    expect moment_at(forecast(), "areas.0.short_at") == june(2, "04:00")
  })
}

test "a turn that's partly quiet has to keep the full minimum" {
  with_north(() => {
    add_three()
    put_policy(Policy { ..default_policy, switch_minutes: 45 })
    expect_turns(3, "01:30", "03:00")
    expect nights() == 3
    put_needs("/areas/north", 3, [window("02:00", "04:00")], quiet_minimum: 1)
    expect without_turn() == `["a","b","c"]`
    put_needs("/areas/north", 2, [window("02:00", "04:00")], quiet_minimum: 1)
    expect_turns(3, "01:30", "04:30", in_quiet_hours: false)
    expect nights() == 3
  })
}

test "a start has to fit in the quiet hours, from beginning to end" {
  is_shortened = each(false, true)
  with_north(() => {
    put_needs("/areas/north", 3, [window("01:00", "01:10")], quiet_minimum: 1)
    add_three()
    expect_turns(3, "01:00", "01:10")
    expect nights() == 3
    first = turns()[0].from
    wait_until(first - 2m)
    expect refusal(begin("a")) == "area_minimum"
    wait_until(first + 2m)
    expect refusal(begin("b")) == "not_its_turn"
    if is_shortened {
      put_needs("/areas/north", 3, [window("01:00", "01:05")], quiet_minimum: 1)
      expect refusal(begin("a")) == "area_minimum"
    } else {
      wait_until(first + 4m)
      expect begin("a").status() == 201
    }
  })
}

test "an airline's own quiet hours set its minimum, and the area's set the preference" {
  with_north(() => {
    put_needs("/areas/north", 1, one_to_four())
    put_needs("/airlines/SK", 3, [window("03:00", "05:00")], quiet_minimum: 2)
    add_three(["SK"])
    expect_turns(3, "03:00", "04:00")
    expect nights() == 3 and forecast().json_at("first_shortfall") == "null"
    put_policy(Policy { ..default_policy, time_zone: "Europe/Oslo" })
    expect_turns(3, "01:00", "02:00")
    put_policy(default_policy)
    put_needs("/airlines/SK", 3, [window("13:00", "15:00")], quiet_minimum: 2)
    expect_turns(3, "13:00", "15:00", in_quiet_hours: false)
    expect refusal(begin("a")) == "airline_minimum"
    expect begin(wait_for_next_turn()).status() == 201
  })
}

test "an airline with quiet hours and no quiet minimum has its full minimum at all hours" {
  with_north(() => {
    put_needs("/airlines/SK", 3, one_to_four())
    add_three(["SK"])
    wait_until(june(2, "02:00"))
    expect without_turn() == `["a","b","c"]` and refusal(begin("a")) == "airline_minimum"
    expect forecast().int_at("airlines.0.minimum_now") == 3
  })
}

test "removing a quiet minimum isn't refused for a shortage, and doesn't stop a switch" {
  with_north(() => {
    add_three()
    started = begin(wait_for_next_turn())
    put_needs("/areas/north", 3, one_to_four())
    expect forecast().is_time_near("areas.0.short_at", 0s)
    expect report_success(started).status() == 200
  })
}

// ## Pauses

fn paused_by(line: Str = "areas.0") -> Text { forecast().json_at("{line}.paused_by") }

// Adds a, b and c, and starts a in its turn.
fn begin_first_turn() -> Reply {
  add_three()
  expect wait_for_next_turn() == "a"
  begin("a")
}

test "a failure that leaves no credential pauses the quiet minimum until that kiosk is back" {
  with_north(() => {
    _ = report_failure(begin_first_turn(), old_credential_works: false)
    expect agent().get("/plan").json_at("renew_now") == `["a"]`
    expect paused_by() == `["a"]` and without_turn() == `["b","c"]`
    expect refusal(begin("b")) == "area_minimum" and refusal(begin("c")) == "area_minimum"
    expect forecast().int_at("areas.0.minimum_now") == 1
    expect moment_at(forecast(), "areas.0.short_at") == june(2, "04:00")

    retry = begin("a")
    expect retry.status() == 201
    expect paused_by() == `["a"]` and without_turn() == `["b","c"]`
    _ = report_success(retry)
    expect paused_by() == "[]"
    expect_turns(3, "01:00", "04:00")
  })
}

test "a kiosk that's out of order, withdrawn or removed pauses nothing" {
  (method, path, body) = each(
    ("PUT", "/kiosks/a", `{"area":"north","airlines":[],"out_of_order":true}`),
    ("POST", "/kiosks/a/withdraw", ""),
    ("DELETE", "/kiosks/a", ""),
  )

  with_north(() => {
    _ = report_failure(begin_first_turn(), old_credential_works: false)
    expect operator().call(method, path, body).status()
      == if method == "DELETE" { 204 } else { 200 }
    expect paused_by() == "[]"
    expect_turns(2, "01:00", "04:00")
    expect begin(wait_for_next_turn()).status() == 201
  })
}

test "a failure that keeps the old credential causes no pause" {
  with_north(() => {
    _ = report_failure(begin_first_turn(), old_credential_works: true)
    expect paused_by() == "[]"
    expect_turns(3, "01:00", "04:00")
  })
}

test "a kiosk that's overdue pauses its own area, until it reports" {
  with_north(() => {
    put_needs("/areas/south", 3, one_to_four(), quiet_minimum: 1)
    add_april_kiosks(["x", "y", "z"], june(21, "12:00") + day * 10, area: "south")
    started = begin_first_turn()
    planned = turns()
    due_by = moment_at(started, "renewal.due_by")
    wait_until(due_by - 1s)
    expect paused_by() == "[]" and turns() == planned and planned.size == 5
    wait_until(due_by)
    for _ in 0..2 {
      expect paused_by() == `["a"]` and without_turn() == `["b","c"]`
      expect paused_by("areas.1") == "[]" and turns().size == 3
      restart()
    }

    _ = report_success(started)
    expect paused_by() == "[]" and paused_by("areas.1") == "[]" and turns().size == 6
  })
}

test "a kiosk's first renewal pauses its airline once it's overdue, even if no plan can be saved" {
  is_disk_full = each(false, true)
  with_north(() => {
    put_needs("/areas/north", 0, one_to_four())
    put_needs("/airlines/SK", 3, one_to_four(), quiet_minimum: 1)
    add_three(["SK"])
    for id in ["e", "d"] { add_bare_kiosk(id) }
    for id in ["e", "d"] { expect begin(id).status() == 201 }
    expect paused_by("airlines.0") == "[]" and turns().size == 3
    if is_disk_full { set_disk_fault(:full) }
    wait(5m)
    expect paused_by("airlines.0") == `["d","e"]` and without_turn() == `["a","b","c"]`

    // North has the same kiosks, but no quiet minimum.
    expect paused_by() == "[]"
  })
}

test "when every kiosk asks at once at night, only as many as can be spared go out of use" {
  with_north(() => {
    put_needs("/areas/north", 4, [window("01:00", "01:20")], quiet_minimum: 2)
    add_april_kiosks(["k0", "k1", "k2", "k3"], june(2, "12:00"))
    _ = wait_for_next_turn()
    statuses = simulate(only: [], () => tasks.map_index(4, number => begin("k{number}").status()))
    expect statuses.sorted() == [201, 201, 409, 409]

    // Neither reports, so the two whose turn is next are held back.
    wait(10m)
    expect turns().is_empty() and forecast().int_at("areas.0.paused_by.size") == 2
  })
}
