import tasks
import server/scenarios { day, kill, set_disk_fault, stored_rows }
import ./airport { Policy, default_policy }
import ./main { agent, operator, with_server }
import ./scenes {
  add_kiosk, add_kiosks, begin, june, moment_at, move_to, one_to_four, put, put_needs, put_policy,
  refusal, report_failure, report_success, restart, set_minimums, status_of, wait_for_next_turn,
}

with scenarios

test "a renewal survives a crash, and ends with the credential that it was given" {
  with_server(() => {
    set_minimums(area: 0, airline: 0)
    add_kiosk("k1", Clock.now() - day)
    started = begin("k1")
    restart()
    expect status_of("k1") == "switching"
    done = report_success(started)
    expect done.text_at("status") == "in_use"
    expect done.json_at("credential") == started.json_at("renewal.credential")
    expect done.is_time_near("credential.expires_at", day * 90)
  })
}

test "a failed renewal is counted, and its serial is no use afterward" {
  with_server(() => {
    set_minimums(area: 0, airline: 0)
    add_kiosk("k1", Clock.now() - day)
    started = begin("k1")
    expect report_failure(started, old_credential_works: false).int_at("failed_renewals") == 1
    expect status_of("k1") == "no_credential"
    expect report_success(started).text_at("error") == "not_under_way"
    expect report_success(begin("k1")).int_at("failed_renewals") == 0
  })
}

test "when two agents start the same kiosk, only one gets it" {
  with_server(() => {
    set_minimums(area: 0, airline: 0)
    add_kiosk("k1", Clock.now() - day)
    statuses = simulate(only: [], () => tasks.map_index(2, _ => begin("k1").status()))
    expect statuses.sorted() == [201, 409]
  })
}

test "whatever fails, a retry gets the renewal that was saved" {
  with_server(() => {
    set_minimums(area: 0, airline: 0)
    add_kiosk("k1", Clock.now() - day)
    keyed = agent().with_header("idempotency-key", "once")
    first = simulate(() => keyed.post("/kiosks/k1/renewals", ""))
    retry = keyed.post("/kiosks/k1/renewals", "")
    if first.end is :status(201) { expect retry.body == first.body }
    expect report_success(retry).text_at("status") == "in_use"
  })
}

test "a retried start gives no leave to touch a kiosk once its renewal has been called off" {
  with_server(() => {
    set_minimums(area: 1, airline: 1)
    add_kiosks(2, Clock.now() + 1h)
    keyed = agent().with_header("idempotency-key", "once")
    expect wait_for_next_turn() == "k0"
    lost = keyed.post("/kiosks/k0/renewals", "")

    // The agent never saw that reply, so the kiosk is put back in use, and covers for the other.
    _ = report_failure(lost, old_credential_works: true)
    expect wait_for_next_turn() == "k1"
    expect begin("k1").status() == 201
    retry = keyed.post("/kiosks/k0/renewals", "")
    expect retry.status() == 409 and retry.text_at("error") == "not_under_way"
    expect status_of("k0") == "in_use"
    expect keyed.post("/kiosks/k1/renewals", "").text_at("error") == "key_reused"
  })
}

test "a start that's repeated once it's due back is refused, until its renewal is reported" {
  with_server(() => {
    move_to(june(1, "12:00"))
    set_minimums(area: 0, airline: 0)
    put_needs("/areas/north", 6, one_to_four(), quiet_minimum: 1)
    add_kiosks(6, june(21, "12:00"))
    (caller, path) = if each(true, false) {
      (agent(), "/kiosks/k0/renewals")
    } else {
      (operator(), "/kiosks/k0/renew-early")
    }

    keyed = caller.with_header("idempotency-key", "once")
    move_to(june(2, "01:00"))
    lost = keyed.post(path, "")
    move_to(june(2, "01:04"))
    retry = keyed.post(path, "")
    expect retry.status() == 201 and retry.body == lost.body

    for at in [moment_at(lost, "renewal.due_by"), june(2, "08:00")] {
      move_to(at)
      for _ in 0..2 {
        rows = stored_rows("kiosks")
        expect refusal(keyed.post(path, "")) == "overdue"
        expect stored_rows("kiosks") == rows
        restart()
      }
    }

    // This is how README.md tells the agent to end it.
    shown = agent().get("/kiosks/k0")
    expect shown.text_at("status") == "overdue"
      and shown.json_at("renewal") == lost.json_at("renewal")
    expect report_failure(shown, old_credential_works: true).text_at("status") == "in_use"
    expect refusal(keyed.post(path, "")) == "not_under_way"
  })
}

test "a new start gets no 201 if it's due back by the time that it's saved" {
  with_server(() => {
    put_policy(Policy { ..default_policy, switch_minutes: 1 })
    set_minimums(area: 0, airline: 0)
    add_kiosks(1, Clock.now() - day)
    set_disk_fault(:slow(1m))
    expect refusal(agent().with_timeout(10m).post("/kiosks/k0/renewals", "")) == "overdue"
    set_disk_fault(:ok)
    expect status_of("k0") == "overdue"
  })
}

test "a report that names any other serial is refused, and changes nothing" {
  with_server(() => {
    set_minimums(area: 0, airline: 0)
    for id in ["k1", "k2"] { add_kiosk(id, Clock.now() - day) }
    started = begin("k1")
    others = begin("k2").text_at("renewal.credential.serial")
    for serial in [others, "first-k1", "never-issued"] {
      path = "/kiosks/k1/renewals/{serial}"
      expect agent().post("{path}/complete", "").text_at("error") == "not_under_way"
      failure = agent().post("{path}/fail", `{"old_credential_works":true}`)
      expect failure.text_at("error") == "not_under_way"
    }

    expect agent().get("/kiosks/k1").body == started.body
  })
}
