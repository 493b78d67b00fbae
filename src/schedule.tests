import tasks
import time
import server/scenarios { day, kill, main_host, move_clock, start, wait }
import ./airport { Policy, SwitchMinutes, default_policy }
import ./main { agent, operator, with_server }
import ./quiet_hours { window }
import ./scenes {
  add_kiosk, add_kiosks, begin, edit_kiosk, is_valid, moment_at, put_needs, put_policy,
  report_failure, report_success, set_minimums, turns, wait_for_next_turn,
}

with scenarios

test "a routine renewal starts only in its own turn" {
  with_server(() => {
    set_minimums(area: 1, airline: 1)
    add_kiosks(3, Clock.now() + day * 3)
    expect begin("k0").text_at("error") == "not_its_turn"
    expect wait_for_next_turn() == "k0"
    expect begin("k1").text_at("error") == "not_its_turn"
    expect report_success(begin("k0")).status() == 200
    expect begin("k0").text_at("error") == "not_its_turn"
    expect turns()[2].kiosk == "k0"
  })
}

test "a kiosk gets another turn after missing one, even if the server was down" {
  with_server(() => {
    set_minimums(area: 0, airline: 0)
    add_kiosks(1, Clock.now() + day * 3)
    _ = wait_for_next_turn()
    is_down = each(false, true)
    if is_down { kill() }
    wait(6m)
    if is_down { start([]) }
    expect begin("k0").text_at("error") == "not_its_turn"
    expect begin(wait_for_next_turn()).status() == 201
  })
}

test "a failed renewal is given a later turn" {
  with_server(() => {
    set_minimums(area: 0, airline: 0)
    add_kiosks(1, Clock.now() + day * 3)
    _ = report_failure(begin(wait_for_next_turn()), old_credential_works: true)
    expect turns()[0].from > Clock.now()
    expect begin(wait_for_next_turn()).status() == 201
  })
}

test "a renewal that's never reported holds the others back until it is" {
  with_server(() => {
    set_minimums(area: 1, airline: 0)
    add_kiosks(2, Clock.now() + day * 3)
    started = begin(wait_for_next_turn())
    expect turns()[0].kiosk == "k1"
    wait(5m)
    expect agent().get("/plan").json_at("without_turn") == `["k1"]`
    expect begin("k1").text_at("error") == "area_minimum"
    _ = report_success(started)
    expect turns()[0].kiosk == "k1"
  })
}

test "the plan follows the minimums, the policy and the kiosks" {
  with_server(() => {
    set_minimums(area: 0, airline: 2)
    add_kiosks(2, Clock.now() + day * 3)
    expect agent().get("/plan").int_at("without_turn.size") == 2
    set_minimums(area: 0, airline: 1)
    put_policy(Policy { ..default_policy, switch_minutes: 30 })
    turn = turns()[0]
    expect turn.until - turn.from == 1h
    _ = operator().delete("/kiosks/k0")
    expect agent().get("/plan").json_at("without_turn") == `["k1"]`
  })
}

test "the airport can still be edited if the clock is set back by years during a switch" {
  with_server(() => {
    set_minimums(area: 1, airline: 1)
    add_kiosks(3, Clock.now() + day * 3)
    started = begin(wait_for_next_turn())
    move_clock(day * -10_000)
    set_minimums(area: 1, airline: 0)
    expect turns().size == 2
    expect report_success(started).status() == 200
  })
}

test "the turns come back when a clock that ran ahead is corrected" {
  with_server(() => {
    set_minimums(area: 2, airline: 2)
    add_kiosks(3, Clock.now() + day * 20)
    move_clock(day * 365)
    wait(1m)
    move_clock(day * -365)
    expect turns().size == 3
    expect agent().get("/forecast").json_at("first_shortfall") == "null"
    wait(1m)
    expect begin(wait_for_next_turn()).status() == 201
  })
}

test "when every kiosk asks at once, only as many as can be spared go out of use" {
  with_server(() => {
    set_minimums(area: 1, airline: 2)
    add_kiosks(4, Clock.now() + 35m)
    _ = wait_for_next_turn()
    statuses = simulate(only: [], () => tasks.map_index(4, number => begin("k{number}").status()))
    expect statuses.sorted() == [201, 201, 409, 409]
  })
}

test "kiosks that are entered one by one get a night each, though no turn fits the quiet hours" {
  (minutes, time_zone, quiet_until, starts) = each<(SwitchMinutes, Text, Text, List<Text>)>(
    (45, "UTC", "04:00", ["01:30:00", "03:00:00"]),
    (30, "Asia/Kolkata", "03:00", ["20:00:00", "21:00:00"]),
  )

  with_server(() => {
    put_policy(Policy { ..default_policy, switch_minutes: minutes, time_zone })
    set_minimums(area: 2, airline: 0)
    put_needs("/areas/north", 2, [window("02:00", quiet_until)])
    add_kiosks(6, Clock.now() + day * 40)
    planned = turns()
    expect Set.of(planned.map(turn => time.date(turn.from))).size == 6
    for turn in planned {
      expect starts.has("{time.time_of_day(turn.from)}") and not turn.in_quiet_hours
    }
  })
}

test "a turn that's wholly outside soon moves to one that another kiosk has left" {
  with_server(() => {
    // It's 09:00. Each night has one partly quiet turn, from 01:30, and "later" gets the first.
    put_policy(Policy { ..default_policy, switch_minutes: 45 })
    set_minimums(area: 0, airline: 1)
    put_needs("/areas/south", 0)
    add_kiosk("sooner", Clock.now() + day)
    edit_kiosk("sooner", "south", ["SK"])
    add_kiosk("later", Clock.now() + day * 2)
    night = window("02:00", "03:00")
    put_needs("/areas/north", 0, [night])
    edit_kiosk("sooner", "north", ["SK"])
    left = turns()[1]
    expect left.kiosk == "later"

    // Only "later" lasts long enough for this wholly quiet turn.
    put_needs("/areas/north", 0, [night, window("09:00", "10:30")])
    is_restarted = each(false, true)
    if is_restarted { start([]) } else { wait(1m + 3s) }
    taken = turns()[0]
    expect taken.kiosk == "sooner" and taken.from == left.from
  })
}

test "the server starts, and takes a withdrawal, with no room for a new plan" {
  with_server(() => {
    set_minimums(area: 0, airline: 0)
    add_kiosks(1, Clock.now() + day * 3)
    kill()
    main_host().edit_disk(disk => { disk.free_bytes = 0 })
    start([])
    expect turns().size == 1
    expect operator().post("/kiosks/k0/withdraw", "").status() == 200
  })
}

// ## Lowering the maximum

// Three kiosks have 90-day credentials. Returns when those expire.
fn lower_maximum(minimum: Int, issued_days_ago: Int, to_days: Int) -> Moment {
  set_minimums(area: 0, airline: 0)
  put_needs("/areas/north", minimum, [window("02:00", "04:00")])
  expiry = Clock.now().round_down(1s) + day * (90 - issued_days_ago)
  add_kiosks(3, expiry)
  kiosks = agent().get("/kiosks").body
  put_policy(Policy { ..default_policy, max_lifetime_days: to_days })
  expect agent().get("/kiosks").body == kiosks
  expiry
}

test "lowering the maximum brings the turns forward, and leaves the credentials alone" {
  (issued_days_ago, to_days, earliest, latest) =
    each((1, 7, day * 4 + 6h, day * 6), (50, 30, 0s, day * 7 + 12h))
  with_server(() => {
    expiry = lower_maximum(minimum: 2, issued_days_ago, to_days)
    planned = turns()
    var free_from = Clock.now() + earliest
    for number in 0..3 {
      expect planned[number].in_quiet_hours and planned[number].from >= free_from
      free_from = planned[number].until
      expect is_valid("first-k{number}")
    }

    expect free_from <= Clock.now() + latest
    forecast = agent().get("/forecast")
    expect forecast.json_at("areas.0.short_at") == "null"
    expect moment_at(forecast, "areas.0.short_if_renewals_stop_at") == expiry

    var renewed = Set<Text>()
    for _ in 0..3 {
      renewed.add(report_success(begin(wait_for_next_turn())).text_at("id"))
    }

    expect renewed.size == 3
  })
}

test "with no kiosk to spare, credentials over the maximum stay in use until they really expire" {
  with_server(() => {
    expiry = lower_maximum(minimum: 3, issued_days_ago: 50, to_days: 30)
    expect agent().get("/plan").int_at("without_turn.size") == 3
    expect moment_at(agent().get("/forecast"), "areas.0.short_at") == expiry
    wait(expiry - 1m - Clock.now())
    expect agent().get("/forecast").int_at("areas.0.in_use") == 3
    wait(2m)
    expect agent().get("/plan").int_at("renew_now.size") == 3
  })
}

// ## Whatever the clock does

// It's measured from the kiosks' expiry, since the plan changes most around then.
type HoursOff = Int where -1_000 <= it <= 1_000

type Meanwhile = nothing | edited | restarted | down_when_corrected
data WrongClock { hours: HoursOff, meanwhile: Meanwhile }
type WrongClocks = List<WrongClock> where it.size <= 3

fn WrongClock.happen(self, expiry: Moment) {
  error = expiry + 1h * @hours - Clock.now()
  move_clock(error)
  wait(1m)
  match @meanwhile {
    :nothing => {}
    :edited => set_minimums(area: 2, airline: 2)
    :restarted | :down_when_corrected => kill()
  }

  if @meanwhile is :restarted { start([]) }
  move_clock(-error)
  if @meanwhile is :down_when_corrected { start([]) }
  wait(1m)
}

test "once the clock is right, following the plan renews every kiosk in time" (
  mishaps: WrongClocks,
) {
  with_server(() => {
    set_minimums(area: 2, airline: 2)
    expiry = Clock.now() + day * 2
    add_kiosks(3, expiry)
    for mishap in mishaps { mishap.happen(expiry) }

    var renewed = Set<Text>()
    for _ in 0..3 {
      expect turns().size == 3
      id = wait_for_next_turn()
      expect report_success(begin(id)).status() == 200
      renewed.add(id)
    }

    expect renewed.size == 3 and Clock.now() < expiry
  })
}
