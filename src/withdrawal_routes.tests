import tasks
import server/scenarios { Reply, day, main_host, power_loss, set_disk_fault, start, wait }
import ./main { agent, operator, with_server }
import ./scenes {
  add_april_kiosks, add_kiosk, add_kiosks, begin, first_credential, is_valid, june, move_to,
  one_to_four, post_kiosk, put_needs, report_failure, report_success, set_minimums, status_of,
  turns, wait_for_next_turn,
}

with scenarios

fn withdraw_k0() -> Reply { operator().post("/kiosks/k0/withdraw", "") }

test "a withdrawal takes effect even if it leaves no kiosk at all" {
  with_server(() => {
    set_minimums(area: 1, airline: 1)
    add_kiosks(1, Clock.now() + day)
    expect agent().post("/kiosks/k0/withdraw", "").status() == 403
    expect is_valid("first-k0")
    for _ in 0..2 { expect withdraw_k0().text_at("status") == "withdrawn" }
    power_loss()
    start([])
    expect not is_valid("first-k0")
    expect agent().get("/credentials/first-k0").text_at("withdrawn.by") == "olga"
  })
}

test "a withdrawal stops the others' turns until the kiosk is reinstated and renewed" {
  with_server(() => {
    set_minimums(area: 1, airline: 0)
    add_kiosks(2, Clock.now() + day)
    _ = withdraw_k0()
    expect agent().get("/plan").body
      == `{"renew_now":[],"waiting":[],"turns":[],"without_turn":["k1"]}`
    expect begin("k0").text_at("error") == "withdrawn"
    expect operator().post("/kiosks/k1/reinstate", "").text_at("error") == "not_withdrawn"
    expect operator().post("/kiosks/k0/reinstate", "").text_at("status") == "no_credential"
    expect agent().get("/plan").json_at("renew_now") == `["k0"]`
    expect is_valid(report_success(begin("k0")).text_at("credential.serial"))
    expect not is_valid("first-k0")
    expect wait_for_next_turn() == "k1"
  })
}

test "a withdrawal that races with a renewal's report always wins" {
  with_server(() => {
    set_minimums(area: 0, airline: 0)
    add_kiosks(1, Clock.now() + day)
    started = begin(wait_for_next_turn())
    _ = simulate(only: [], () => tasks.map_index(3, caller => match caller {
      0 => withdraw_k0()
      1 => report_success(started)
      else => report_failure(started, old_credential_works: true)
    }))

    expect status_of("k0") == "withdrawn"
    expect not is_valid("first-k0") and not is_valid(started.text_at("renewal.credential.serial"))
  })
}

test "whatever fails, an acknowledged withdrawal stands" {
  with_server(() => {
    set_minimums(area: 1, airline: 1)
    add_kiosks(2, Clock.now() + day)
    reply = simulate(withdraw_k0)
    if reply.end is :status(200) { expect not is_valid("first-k0") }
    expect is_valid("first-k0") == (status_of("k0") == "in_use")
    expect turns().size == if is_valid("first-k0") { 2 } else { 0 }
  })
}

test "a withdrawal gets through when the disk is too full for a renewal" {
  with_server(() => {
    set_minimums(area: 0, airline: 0)
    add_kiosks(1, Clock.now() + day)
    add_kiosk("expired", Clock.now() - day)

    // Unlike `set_disk_fault(:full)`, which fails every write, this lets the store use its reserve.
    main_host().edit_disk(disk => { disk.free_bytes = 0 })
    expect begin("expired").status() == 507
    expect withdraw_k0().status() == 200
    expect not is_valid("first-k0")
  })
}

test "a withdrawal that the disk can't take at all isn't acknowledged, and can be repeated" {
  with_server(() => {
    set_minimums(area: 0, airline: 0)
    add_kiosks(1, Clock.now() + day)
    set_disk_fault(:full)
    expect withdraw_k0().status() == 507
    set_disk_fault(:ok)
    wait(5s)
    expect withdraw_k0().status() == 200
    expect not is_valid("first-k0")
  })
}

test "the plan follows a withdrawal even if the clock is set back" {
  with_server(() => {
    set_minimums(area: 1, airline: 1)
    add_kiosks(2, Clock.now() + day)
    expect simulate(replay: "jump_back(date, 1)", withdraw_k0).status() == 200
    expect turns().size == 0
  })
}

test "a withdrawn credential can't be entered again" {
  with_server(() => {
    set_minimums(area: 0, airline: 0)
    add_kiosks(1, Clock.now() + day)
    _ = withdraw_k0()
    _ = operator().delete("/kiosks/k0")
    again = first_credential("k0", Clock.now() + day)
    expect post_kiosk("k0", again).text_at("error") == "serial_withdrawn"
  })
}

test "a credential stops being valid when it's replaced or expires" {
  with_server(() => {
    set_minimums(area: 0, airline: 0)
    add_kiosks(2, Clock.now() + 1h)
    started = begin(wait_for_next_turn())
    expect is_valid("first-k0") and is_valid(started.text_at("renewal.credential.serial"))
    _ = report_success(started)
    expect not is_valid("first-k0") and is_valid("first-k1") and not is_valid("never-issued")
    wait(1h)
    expect not is_valid("first-k1")
  })
}

// It's noon on 1 June, and north needs no kiosk.
fn with_north(scene: fn()) {
  with_server(() => {
    move_to(june(1, "12:00"))
    put_needs("/areas/north", 0, one_to_four())
    scene()
  })
}

test "a withdrawal under an old key gets the old answer, and withdraws nothing" {
  with_north(() => {
    add_april_kiosks(["a"])
    keyed = operator().with_header("idempotency-key", "once")
    expect keyed.post("/kiosks/a/withdraw", "").status() == 200
    expect operator().post("/kiosks/a/reinstate", "").status() == 200
    serial = report_success(begin("a")).text_at("credential.serial")
    second = keyed.post("/kiosks/a/withdraw", "")
    expect second.status() == 200 and second.text_at("status") == "withdrawn"
    expect status_of("a") == "in_use" and is_valid(serial)
  })
}

fn ask_about(serial: Str) -> Reply {
  reply = agent().get("/credentials/{serial}")
  expect reply.status() == 200
  reply
}

test "any serial can be asked about, and the answer names its kiosk if it's held or withdrawn" {
  with_north(() => {
    add_april_kiosks(["a", "c", "d"])
    add_april_kiosks(["b"], june(1, "11:00"))
    expect operator().post("/kiosks/c/withdraw", "").status() == 200
    for id in ["c", "d"] { expect operator().delete("/kiosks/{id}").status() == 204 }
    expect ask_about("first-a").body == `{"valid":true,"kiosk":"a"}`
    expect ask_about("first-b").body == `{"valid":false,"kiosk":"b"}`
    withdrawn = ask_about("first-c")
    expect withdrawn.json_at("valid") == "false" and withdrawn.text_at("kiosk") == "c"
    expect withdrawn.text_at("withdrawn.by") == "olga"
    expect ask_about("first-d").body == `{"valid":false}`
    expect ask_about("never-entered").body == `{"valid":false}`
  })
}
