// Early renewals, through the real server. All dates are in 2027, and times are in UTC.
import tasks
import server/scenarios { Reply, anonymous, day, stored_rows, wait }
import ./main { add_reader, agent, operator, with_server }
import ./scenes {
  add_april_kiosks, begin, edit_kiosk, is_valid, june, moment_at, move_to, one_to_four, put_needs,
  refusal, renew_early, report_failure, report_success, restart, status_of, turn_of,
  wait_for_next_turn,
}

with scenarios

// It's noon on 1 June. North needs one of its kiosks a, b and c, which serve no airline.
fn with_north(a_expires_at: Moment = june(21, "12:00"), scene: fn()) {
  with_server(() => {
    move_to(june(1, "12:00"))
    put_needs("/areas/north", 1, one_to_four())
    add_april_kiosks(["a"], a_expires_at)
    add_april_kiosks(["b", "c"])
    scene()
  })
}

fn has_quiet_turn(id: Str, from: Moment, until: Moment) -> Bool {
  turn_of(id) is some(turn) and turn.in_quiet_hours and from <= turn.from and turn.until <= until
}

fn new_serial(started: Reply) -> Text { started.text_at("renewal.credential.serial") }

test "an operator renews a kiosk early, and it gives up its turn" {
  with_north(() => {
    others = ["b", "c"].map(id => turn_of(id) else panic("it has a turn"))
    expect turn_of("a") is not none
    expect refusal(operator().post("/kiosks/a/renewals", "")) == "not_its_turn"
    started = renew_early("a")
    expect started.status() == 201 and started.text_at("status") == "switching"
    expect started.body == agent().get("/kiosks/a").body
    expect moment_at(started, "renewal.due_by").round_down(1s) == june(1, "12:05")
    expect started.text_at("renewal.credential.issued_at") == "2027-06-01T12:00:00.000Z"
    expect started.text_at("renewal.credential.expires_at") == "2027-08-30T12:00:00.000Z"
    expect is_valid("first-a") and is_valid(new_serial(started))
    expect turn_of("a") is none and stored_rows("turns").size == 2
    expect turn_of("b") == others[0] and turn_of("c") == others[1]
    expect agent().get("/forecast").int_at("areas.0.in_use") == 2
  })
}

test "after an early renewal works, the next turn goes by the new expiry" {
  with_north(() => {
    started = renew_early("a")
    wait(3m)
    done = report_success(started)
    expect done.text_at("status") == "in_use"
    expect done.text_at("credential.serial") == new_serial(started)
    expect is_valid(new_serial(started)) and not is_valid("first-a")
    august_8 = june(1, "00:00") + day * 68
    expect has_quiet_turn("a", august_8, moment_at(done, "credential.expires_at"))
  })
}

test "after an early renewal fails, the kiosk is back on a credential that still works" {
  with_north(() => {
    first = agent().get("/kiosks/a").json_at("credential")
    started = renew_early("a")
    failed = report_failure(started, old_credential_works: true)
    expect failed.text_at("status") == "in_use" and failed.json_at("credential") == first
    expect failed.int_at("failed_renewals") == 1
    expect is_valid("first-a") and not is_valid(new_serial(started))
    expect has_quiet_turn("a", Clock.now(), june(21, "12:00"))
  })
}

test "an early renewal that loses the old credential leaves the kiosk to be renewed now" {
  with_north(() => {
    _ = report_failure(renew_early("a"), old_credential_works: false)
    expect status_of("a") == "no_credential"
    expect agent().get("/plan").json_at("renew_now") == `["a"]`
  })
}

test "an early renewal that isn't reported can't be started again, and becomes overdue" {
  with_north(() => {
    expect renew_early("a").status() == 201
    expect refusal(renew_early("a")) == "already_switching"
    wait(5m - 1s)
    expect status_of("a") == "switching"
    wait(1s)
    expect status_of("a") == "overdue"
    restart()
    expect status_of("a") == "overdue"
    expect refusal(renew_early("a")) == "already_switching"
  })
}

test "only an operator may renew early, and only a kiosk that exists" {
  with_north(() => {
    reader = add_reader("gate")
    rows = stored_rows()
    expect agent().post("/kiosks/a/renew-early", "").status() == 403
    expect reader.post("/kiosks/a/renew-early", "").status() == 403
    expect anonymous().post("/kiosks/a/renew-early", "").status() == 401
    expect renew_early("nobody").status() == 404
    expect stored_rows() == rows
  })
}

test "a kiosk that's withdrawn or out of order isn't renewed early" {
  with_north(() => {
    expect operator().post("/kiosks/a/withdraw", "").status() == 200
    edit_kiosk("b", out_of_order: true)
    expect refusal(renew_early("a")) == "withdrawn"
    expect refusal(renew_early("b")) == "out_of_order"
    expect operator().post("/kiosks/a/reinstate", "").status() == 200
    expect renew_early("a").status() == 201
  })
}

test "a retried early renewal gets its 201 only while it's under way" {
  with_north(() => {
    keyed = operator().with_header("idempotency-key", "once")
    started = keyed.post("/kiosks/a/renew-early", "")
    for is_restarted in [false, true] {
      if is_restarted { restart() }
      retry = keyed.post("/kiosks/a/renew-early", "")
      expect retry.status() == 201 and retry.body == started.body
    }

    done = report_success(started)
    expect refusal(keyed.post("/kiosks/a/renew-early", "")) == "not_under_way"
    expect agent().get("/kiosks/a").body == done.body
  })
}

test "a kiosk that expires too soon for a turn can be renewed early" {
  with_north(a_expires_at: june(1, "12:08"), () => {
    expect agent().get("/plan").json_at("without_turn") == `["a"]`
    expect renew_early("a").status() == 201
  })
}

test "an early renewal that would leave an area or an airline short is refused" {
  with_north(() => {
    put_needs("/airlines/SK", 1)
    edit_kiosk("a", airlines: ["SK"])
    expect refusal(renew_early("a")) == "airline_minimum"
    put_needs("/airlines/SK", 0)
    for id in ["a", "b"] { expect renew_early(id).status() == 201 }
    rows = stored_rows()
    expect refusal(renew_early("c")) == "area_minimum"
    expect stored_rows() == rows

    // This is how an operator goes ahead anyway.
    put_needs("/areas/north", 0)
    expect renew_early("c").status() == 201
  })
}

test "an early renewal goes by the minimum in force, and by a pause" {
  with_north(() => {
    put_needs("/areas/north", 3, one_to_four(), quiet_minimum: 1)
    expect refusal(renew_early("a")) == "area_minimum"
    move_to(june(2, "03:55"))
    expect refusal(renew_early("a")) == "area_minimum"
    move_to(june(3, "02:00"))
    _ = report_failure(renew_early("a"), old_credential_works: false)
    expect refusal(renew_early("b")) == "area_minimum"

    // No shortage stops a kiosk that's out of use already.
    _ = report_success(renew_early("a"))
    expect renew_early("b").status() == 201
  })
}

test "a turn that an early renewal has made unsafe moves, and can't be started" {
  with_north(() => {
    put_needs("/areas/north", 2, one_to_four())
    turn = turn_of("b") else panic("it has a turn")
    move_to(turn.from - 2m)
    expect renew_early("c").status() == 201
    expect has_quiet_turn("b", turn.until, june(21, "12:00"))
    expect agent().get("/forecast").json_at("areas.0.short_at") == "null"
    wait(3m)
    expect refusal(begin("b")) == "area_minimum"
  })
}

test "a kiosk that expires during its early renewal ends as the report says" {
  with_north(a_expires_at: june(1, "12:02"), () => {
    first = agent().get("/kiosks/a").json_at("credential")
    started = renew_early("a")
    wait(3m)
    expect status_of("a") == "switching" and not is_valid("first-a")
    if each(true, false) {
      expect report_success(started).text_at("status") == "in_use"
    } else {
      failed = report_failure(started, old_credential_works: true)
      expect failed.text_at("status") == "expired" and failed.json_at("credential") == first
    }
  })
}

test "a withdrawal during an early renewal leaves nothing to go back to" {
  with_north(() => {
    started = renew_early("a")
    expect operator().post("/kiosks/a/withdraw", "").status() == 200
    expect refusal(report_failure(started, old_credential_works: true)) == "not_under_way"
    expect not is_valid("first-a") and not is_valid(new_serial(started))
  })
}

test "of early renewals and a turn that start at once, only as many go ahead as can be spared" {
  with_north(() => {
    in_turn = wait_for_next_turn()
    replies = simulate(only: [], () => tasks.map_index(4, number => {
      if number == 3 { begin(in_turn) } else { renew_early(["a", "b", "c"][number]) }
    }))

    expect replies.map(reply => reply.status()).sorted() == [201, 201, 409, 409]
    expect agent().get("/forecast").int_at("areas.0.in_use") == 1
  })
}

test "whatever fails, a retry gets the early renewal that was saved" {
  with_north(() => {
    keyed = operator().with_header("idempotency-key", "once")
    first = simulate(() => keyed.post("/kiosks/a/renew-early", ""))
    retry = keyed.post("/kiosks/a/renew-early", "")
    if first.end is :status(201) { expect retry.body == first.body }
    expect report_success(retry).text_at("status") == "in_use"
    expect refusal(keyed.post("/kiosks/a/renewals", "")) == "key_reused"
  })
}
