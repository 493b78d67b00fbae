// Quiet minimums, through the real server. All dates are in 2027, and times are in UTC.
import json
import time
import server/scenarios { Reply, day, move_clock, wait }
import ./airport { Policy, default_policy }
import ./main { agent, operator, with_server }
import ./quiet_hours { window }
import ./scenes { begin, moment_at, report_success, wait_for_next_turn }

with scenarios

fn june(date: Int, clock: Str) -> Moment {
  time.parse("2027-06-{date.zero_pad(2)}T{clock}:00Z") else panic("that's a moment")
}

fn wait_until(at: Moment) { wait(at - Clock.now()) }

fn put_needs(path: Str, minimum: Int, from: Str, to: Str, quiet_minimum: Int?) {
  body = json.object().put("minimum", minimum).put("quiet_hours", [window(from, to)])
  sent = if quiet_minimum is some(lower) { body.put("quiet_minimum", lower) } else { body }
  expect operator().put(path, sent.finish()).status() == 200
}

fn put_policy(policy: Policy) {
  expect operator().put("/policy", json.encode(policy)).status() == 200
}

fn add_kiosk(id: Str, area: Str, airlines: [Text], expires_at: Moment) {
  credential = json.object()
    .put("serial", "first-{id}")
    .put("issued_at", june(1, "12:00") - day * 60)
    .put("expires_at", expires_at)
  kiosk = json.object().put("id", id).put("area", area).put("airlines", airlines)
  expect operator().post("/kiosks", kiosk.object("credential", credential).finish()).status() == 201
}

// It's noon on 1 June. North needs three kiosks, and one from 01:00 to 04:00.
fn with_north(scene: fn()) {
  with_server(() => {
    move_clock(june(1, "12:00") - Clock.now())
    put_needs("/areas/north", 3, "01:00", "04:00", 1)
    scene()
  })
}

fn add_three(airlines: [Text] = []) {
  for id in ["a", "b", "c"] { add_kiosk(id, "north", airlines, june(21, "12:00")) }
}

data Shown { from: Moment, until: Moment, in_quiet_hours: Bool }

fn turns() -> List<Shown> {
  plan = agent().get("/plan")
  List.filled_by(plan.int_at("turns.size"), number => Shown {
    from: moment_at(plan, "turns.{number}.from"),
    until: moment_at(plan, "turns.{number}.until"),
    in_quiet_hours: plan.json_at("turns.{number}.in_quiet_hours") == "true",
  })
}

// No two of them are at once.
fn expect_turns(count: Int, from: Str, to: Str, in_quiet_hours: Bool = true) {
  (shown, hours) = (turns(), window(from, to))
  expect shown.size == count and Set.of(shown.map(turn => turn.from)).size == count
  for turn in shown {
    expect hours.from <= time.time_of_day(turn.from) and time.time_of_day(turn.until) <= hours.to
    expect turn.in_quiet_hours == in_quiet_hours
  }
}

fn nights() -> Int { Set.of(turns().map(turn => time.date(turn.from))).size }
fn without_turn() -> Text { agent().get("/plan").json_at("without_turn") }
fn forecast() -> Reply { agent().get("/forecast") }

fn refusal(id: Str) -> Text {
  reply = begin(id)
  expect reply.status() == 409
  reply.text_at("error")
}

test "an area with no kiosk to spare by day is renewed at night" {
  with_north(() => {
    add_three()
    expect_turns(3, "01:00", "04:00")
    expect nights() == 3
    expect forecast().int_at("areas.0.minimum_now") == 3
    expect forecast().json_at("areas.0.short_at") == "null"
    expect moment_at(forecast(), "areas.0.short_if_renewals_stop_at") == june(21, "12:00")
    id = wait_for_next_turn()
    expect forecast().int_at("areas.0.minimum_now") == 1
    expect forecast().int_at("areas.0.minimum") == 3
    expect begin(id).status() == 201
  })
}

test "the turns go if the quiet minimum is removed, or is no lower" {
  quiet_minimum = each<Int?>(none, 3)
  with_north(() => {
    add_three()
    put_needs("/areas/north", 3, "01:00", "04:00", quiet_minimum)
    expect without_turn() == `["a","b","c"]`
    expect moment_at(forecast(), "areas.0.short_at") == june(21, "12:00")
  })
}

test "a shortfall begins when the quiet hours end" {
  with_north(() => {
    add_kiosk("a", "north", [], june(21, "02:00"))
    for id in ["b", "c"] { add_kiosk(id, "north", [], june(25, "12:00")) }
    expect moment_at(forecast(), "areas.0.short_if_renewals_stop_at") == june(21, "04:00")
    expect operator().post("/kiosks/c/withdraw", "").status() == 200
    expect forecast().is_time_near("areas.0.short_at", 0s)
    expect_turns(2, "01:00", "04:00")
    wait_until(june(2, "02:00"))
    expect forecast().int_at("areas.0.in_use") == 2
    expect forecast().int_at("areas.0.minimum_now") == 1
    expect moment_at(forecast(), "areas.0.short_at") == june(2, "04:00")
  })
}

test "a turn that's partly quiet has to keep the full minimum" {
  with_north(() => {
    add_three()
    put_policy(Policy { ..default_policy, switch_minutes: 45 })
    expect_turns(3, "01:30", "03:00")
    expect nights() == 3
    put_needs("/areas/north", 3, "02:00", "04:00", 1)
    expect without_turn() == `["a","b","c"]`
    put_needs("/areas/north", 2, "02:00", "04:00", 1)
    expect_turns(3, "01:30", "04:30", in_quiet_hours: false)
    expect nights() == 3
  })
}

test "a start has to fit in the quiet hours, from beginning to end" {
  is_shortened = each(false, true)
  with_north(() => {
    put_needs("/areas/north", 3, "01:00", "01:10", 1)
    add_three()
    expect_turns(3, "01:00", "01:10")
    expect nights() == 3
    first = turns()[0].from
    wait_until(first - 2m)
    expect refusal("a") == "area_minimum"
    wait_until(first + 2m)
    expect refusal("b") == "not_its_turn"
    if is_shortened {
      put_needs("/areas/north", 3, "01:00", "01:05", 1)
      expect refusal("a") == "area_minimum"
    } else {
      wait_until(first + 4m)
      expect begin("a").status() == 201
    }
  })
}

test "an airline's own quiet hours set its minimum, and the area's set the preference" {
  with_north(() => {
    put_needs("/areas/north", 1, "01:00", "04:00", none)
    put_needs("/airlines/SK", 3, "03:00", "05:00", 2)
    add_three(["SK"])
    expect_turns(3, "03:00", "04:00")
    expect nights() == 3 and forecast().json_at("first_shortfall") == "null"
    put_policy(Policy { ..default_policy, time_zone: "Europe/Oslo" })
    expect_turns(3, "01:00", "02:00")
    put_policy(default_policy)
    put_needs("/airlines/SK", 3, "13:00", "15:00", 2)
    expect_turns(3, "13:00", "15:00", in_quiet_hours: false)
    expect refusal("a") == "airline_minimum"
    expect begin(wait_for_next_turn()).status() == 201
  })
}

test "an airline with quiet hours and no quiet minimum has its full minimum at all hours" {
  with_north(() => {
    put_needs("/airlines/SK", 3, "01:00", "04:00", none)
    add_three(["SK"])
    wait_until(june(2, "02:00"))
    expect without_turn() == `["a","b","c"]` and refusal("a") == "airline_minimum"
    expect forecast().int_at("airlines.0.minimum_now") == 3
  })
}

test "removing a quiet minimum isn't refused for a shortage, and doesn't stop a switch" {
  with_north(() => {
    add_three()
    started = begin(wait_for_next_turn())
    put_needs("/areas/north", 3, "01:00", "04:00", none)
    expect forecast().is_time_near("areas.0.short_at", 0s)
    expect report_success(started).status() == 200
  })
}
