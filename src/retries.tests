import tasks
import server/scenarios { Reply, day, move_clock, power_loss, start, stored_rows, wait }
import ./main { agent, operator, with_server }
import ./scenes {
  add_bare_kiosk, add_kiosk, begin, edit_kiosk, moment_at, report_failure, report_success,
  set_minimums, wait_for_next_turn, wait_until,
}

with scenarios

// Kiosk k has no credential. Returns the reply to the third report.
fn fail_three_times() -> Reply {
  set_minimums(area: 0, airline: 0)
  add_bare_kiosk("k")
  for _ in 0..2 {
    expect report_failure(begin("k"), old_credential_works: false).json_at("retry_at") == "null"
  }

  report_failure(begin("k"), old_credential_works: false)
}

fn begin_as_operator() -> Reply { operator().post("/kiosks/k/renewals", "") }

// The plan's `waiting` and `renew_now`.
fn listed() -> (Text, Text) {
  plan = agent().get("/plan")
  (plan.json_at("waiting"), plan.json_at("renew_now"))
}

// Whether `retry_at` is this far away, but for the time that the last request took.
fn waits_for(kiosk: Reply, length: Duration) -> Bool {
  length - 100ms < moment_at(kiosk, "retry_at") - Clock.now() <= length
}

test "an agent that keeps failing is told to wait" {
  with_server(() => {
    third = fail_three_times()
    expect waits_for(third, 1m)
    if each(false, true) { start([]) }

    rows = stored_rows()
    refusal = agent().with_header("idempotency-key", "fourth").post("/kiosks/k/renewals", "")
    expect refusal.status() == 409 and refusal.text_at("error") == "too_soon"
    expect stored_rows() == rows
    expect agent().get("/kiosks/k").body == third.body
    expect listed() == (`["k"]`, "[]")

    wait_until(moment_at(third, "retry_at") - 100ms)
    expect begin("k").text_at("error") == "too_soon"
    wait_until(moment_at(third, "retry_at"))
    expect listed() == ("[]", `["k"]`)
    expect agent().get("/kiosks/k").json_at("retry_at") == "null"
    expect begin("k").status() == 201
  })
}

test "an operator needn't wait, and the wait doubles up to an hour" {
  with_server(() => {
    _ = fail_three_times()
    for minutes in [2, 4, 8, 16, 32, 60, 60] {
      started = begin_as_operator()
      expect started.status() == 201 and started.json_at("retry_at") == "null"
      expect waits_for(report_failure(started, old_credential_works: false), 1m * minutes)
    }

    done = report_success(begin_as_operator())
    expect done.int_at("failed_renewals") == 0 and done.json_at("retry_at") == "null"
    expect operator().post("/kiosks/k/withdraw", "").json_at("retry_at") == "null"
  })
}

test "a kiosk that's waiting can be withdrawn or marked out of order, which then comes first" {
  with_server(() => {
    _ = fail_three_times()
    status = each("withdrawn", "out_of_order")
    changed = if status == "withdrawn" {
      operator().post("/kiosks/k/withdraw", "")
    } else {
      operator().put("/kiosks/k", `{"area":"north","airlines":[],"out_of_order":true}`)
    }

    expect changed.text_at("status") == status
    expect listed() == ("[]", "[]")
    expect begin("k").text_at("error") == status
  })
}

test "failures that leave the old credential working count, but bring no wait" {
  with_server(() => {
    set_minimums(area: 0, airline: 0)
    add_kiosk("k", Clock.now() + day)
    for _ in 0..4 {
      failed = report_failure(begin(wait_for_next_turn()), old_credential_works: true)
      expect failed.json_at("retry_at") == "null"
    }

    expect waits_for(report_failure(begin(wait_for_next_turn()), old_credential_works: false), 4m)
  })
}

test "agents that retry at the same time get three attempts between them" {
  with_server(() => {
    set_minimums(area: 0, airline: 0)
    add_bare_kiosk("k")
    attempts = simulate(only: [], () => tasks.map_index(3, _ => {
      List.filled_by(4, _ => try_and_fail(old_credential_works: false)).count(it => it)
    }))

    expect attempts.sum() == 3
  })
}

type MinutesOff = Int where -600_000 <= it <= 600_000

test "no clock makes a kiosk wait for over an hour" (error: MinutesOff) {
  with_server(() => {
    _ = fail_three_times()
    move_clock(1m * error)
    kiosk = agent().get("/kiosks/k")
    is_waiting = kiosk.json_at("retry_at") != "null"
    expect (listed().0 == `["k"]`) == is_waiting
    if is_waiting {
      expect begin("k").text_at("error") == "too_soon"
      expect moment_at(kiosk, "retry_at") - Clock.now() <= 1h
      wait_until(moment_at(kiosk, "retry_at"))
    }

    expect begin("k").status() == 201
  })
}

// ## However it goes on failing

// How the kiosk came to have no valid credential.
type Cause = never_had_one | expired | broke_in_its_turn

type Meanwhile = nothing | power_cut | repaired | reinstated
type Minutes = Int where 0 <= it <= 70
data Try { after: Minutes, meanwhile: Meanwhile, says_old_one_works: Bool }
type Tries = List<Try> where it.size <= 10

fn Cause.happen(self) {
  match self {
    :never_had_one => add_bare_kiosk("k")
    :expired => add_kiosk("k", Clock.now() - day)
    :broke_in_its_turn => {
      add_kiosk("k", Clock.now() + 1h)
      _ = report_failure(begin(wait_for_next_turn()), old_credential_works: false)
    }
  }
}

fn Meanwhile.happen(self) {
  match self {
    :nothing => {}
    :power_cut => {
      power_loss()
      start([])
    }
    :repaired => for is_out in [true, false] { edit_kiosk("k", out_of_order: is_out) }
    :reinstated => for action in ["withdraw", "reinstate"] {
      expect operator().post("/kiosks/k/{action}", "").status() == 200
    }
  }
}

// Returns whether the start was allowed.
fn try_and_fail(old_credential_works: Bool) -> Bool {
  started = begin("k")
  if started.status() != 201 { return false }
  expect report_failure(started, old_credential_works).status() == 200
  true
}

test "a kiosk that keeps failing ends up with one attempt an hour" (
  cause: Cause,
  says_old_one_works: Bool,
  tries: Tries,
) {
  with_server(() => {
    set_minimums(area: 0, airline: 0)
    cause.happen()
    for _ in 0..9 {
      move_clock(1h)
      expect try_and_fail(says_old_one_works)
    }

    var last_attempt = Clock.now()
    for next in tries {
      move_clock(1m * next.after)
      next.meanwhile.happen()
      since = Clock.now() - last_attempt
      if try_and_fail(next.says_old_one_works) {
        expect since >= 1h - 1s  // The second is for the requests' own time.
        last_attempt = Clock.now()
      } else {
        expect since < 1h
      }
    }
  })
}
