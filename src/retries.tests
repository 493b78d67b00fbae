// An agent that keeps failing, and never pauses unless it's refused.
import server/scenarios { day, power_loss, start, wait }
import ./main { operator, with_server }
import ./scenes {
  add_bare_kiosk, add_kiosk, begin, report_failure, set_minimums, wait_for_next_turn,
}

with scenarios

// How the kiosk came to have no valid credential.
type Cause = never_had_one | expired | broke_in_its_turn

type Meanwhile = nothing | power_cut | repaired | reinstated
type Minutes = Int where 0 <= it <= 70
data Try { after: Minutes, meanwhile: Meanwhile, says_old_one_works: Bool }
type Tries = List<Try> where it.size <= 10

fn Cause.happen(self) {
  match self {
    :never_had_one => { _ = add_bare_kiosk("k") }
    :expired => { _ = add_kiosk("k", Clock.now() - day) }
    :broke_in_its_turn => {
      _ = add_kiosk("k", Clock.now() + 1h)
      _ = report_failure(begin(wait_for_next_turn()), old_credential_works: false)
    }
  }
}

fn Meanwhile.happen(self) {
  match self {
    :nothing => {}
    :power_cut => {
      power_loss()
      start([])
    }
    :repaired => for is_out in [true, false] {
      body = "\{\"area\":\"north\",\"airlines\":[],\"out_of_order\":{is_out}}"
      expect operator().put("/kiosks/k", body).status() == 200
    }
    :reinstated => for action in ["withdraw", "reinstate"] {
      expect operator().post("/kiosks/k/{action}", "").status() == 200
    }
  }
}

// Returns whether the start was allowed.
fn try_and_fail(old_credential_works: Bool) -> Bool {
  started = begin("k")
  if started.status() != 201 { return false }
  expect report_failure(started, old_credential_works).status() == 200
  true
}

test "a kiosk that keeps failing ends up with one attempt an hour" (
  cause: Cause,
  says_old_one_works: Bool,
  tries: Tries,
) {
  with_server(() => {
    set_minimums(area: 0, airline: 0)
    cause.happen()
    for _ in 0..9 {
      wait(1h)
      expect try_and_fail(says_old_one_works)
    }

    var last_attempt = Clock.now()
    for next in tries {
      wait(1m * next.after)
      next.meanwhile.happen()
      since = Clock.now() - last_attempt
      if try_and_fail(next.says_old_one_works) {
        expect since >= 1h - 1s  // The second is for the requests' own time.
        last_attempt = Clock.now()
      } else {
        expect since < 1h
      }
    }
  })
}
