// The routes by which an agent or an operator starts a renewal and reports how it ended.
import error
import json { Json }
import server/http { Request, Response, Staff }
import server/saved_state { Author }
import server/verbs { Verbs }
import ./kiosk_routes { RenewalView, view }
import ./kiosks { Kiosk }
import ./minimums { can_be_used }
import ./renewals { Refusal, Starter }
import ./roles { Renewer, operator_role }
import ./schedule
import ./state { database, State }

pub fn add_routes(edit router: http.Router<Text>) {
  router.write("POST /kiosks/:id/renewals", start)
  router.write("POST /kiosks/:id/renew-early", renew_early)
  router.write("POST /kiosks/:id/renewals/:serial/complete", complete)
  router.write("POST /kiosks/:id/renewals/:serial/fail", record_failure)
}

fn refused(refusal: Refusal) -> error.Error {
  error.conflict("{refusal.reason}", code: "{refusal}")
}

fn start(by: Renewer, request: Request, id: Str) -> Response {
  answer_start(by.caller, request, id, is_early: false)
}

fn renew_early(by: Staff<Text>, request: Request, id: Str) -> Response {
  answer_start(by, request, id, is_early: true)
}

table starter_of(is_operator: Bool, is_early: Bool) -> Starter {
  false | _     => :agent
  true  | false => :operator
  true  | true  => :operator_early
}

fn answer_start(by: any Author, request: Request, id: Str, is_early: Bool) -> Response {
  response = database.write(request, by, (state, tx) => {
    starter = starter_of(tx.role >= operator_role, is_early)
    kiosk = start_renewal(edit state, id, tx.new_id(), starter, tx.now)
    schedule.replan(edit state, tx.now)
    http.json_of(201, view(id, kiosk, tx.now))
  })

  check_agent_may_begin(id, response)
  response
}

// A 201 is leave to take the kiosk out of use, so it's only sent while that still holds.
fn check_agent_may_begin(id: Str, started: Response) {
  shown = renewal_in(started)
  if started.is_repeat {
    kiosk = database.state().kiosks.get(id) else fail refused(:not_under_way)
    if renewals.under_way(kiosk, shown.credential.serial) is none { fail refused(:not_under_way) }
  }

  // The minimums were only checked until `due_by`. Even a new start can be held up past that.
  if Clock.now() >= shown.due_by { fail refused(:overdue) }
}

data StartReply is Json { renewal: RenewalView }

// For a repeat under an idempotency key, `database.write` runs nothing, and returns the reply that
// it saved. The kiosk may be on another renewal by then, so only that reply says which one is
// meant.
fn renewal_in(started: Response) -> RenewalView {
  body = started.bytes() else panic("a start's reply has a body")
  (json.decode<StartReply>(body) catch _ { panic("it shows the renewal") }).renewal
}

fn start_renewal(edit state: State, id: Str, serial: Str, starter: Starter, now: Moment) -> Kiosk {
  claim if succeeds {
    identical(state.kiosks.row(id), some(result))
      and state.kiosks.differs_only_at(old state.kiosks, id)
  }

  claim if succeeds and (old state).kiosks.row(id) is some(was) and can_be_used(was, now) {
    result.standing is :switching(renewal)
      and renewal.due_by == now + state.policy.switch_time()
      and state.stays_covered(result, now, renewal.due_by)
  }

  claim if succeeds {
    result.standing is :switching(renewal)
      and state.is_staggered(id, result, renewal.new.expires_at)
  }

  // The proof of `State.rules` needs this, and can't find it unaided.
  claim if succeeds and (old state).is_valid() { state.is_valid() }

  if state.holder(serial) is not none
      or state.retired.has(serial)
      or state.withdrawals.has(serial) {
    panic("a new id has never been used")
  }

  var kiosk = error.found(state.kiosks.get(id))
  (airport, turn) = (state.airport(), state.turns.get(id))
  renewal = renewals.start(airport, id, kiosk, turn, serial, starter, now) catch refusal {
    fail refused(refusal)
  }

  spec expires_at = renewal.new.expires_at
  renewals.record_start(edit kiosk, renewal, now)
  state.put_kiosk(id, kiosk)
  proof state.is_still_covered(airport, id, kiosk, now, now + airport.policy.switch_time())
  proof state.is_still_staggered(airport, id, kiosk, expires_at)
  kiosk
}

fn complete(by: Renewer, request: Request, id: Str, serial: Str) -> Response {
  answer_report(by, request, id, (kiosk, now) => renewals.complete(edit kiosk, serial, now))
}

data Failure is Json { old_credential_works: Bool }

fn record_failure(
  by: Renewer,
  request: Request,
  id: Str,
  serial: Str,
  failure: Failure,
) -> Response {
  answer_report(by, request, id, (kiosk, now) => {
    renewals.record_failure(edit kiosk, serial, failure.old_credential_works, now)
  })
}

fn answer_report(
  by: Renewer,
  request: Request,
  id: Str,
  record: fn(edit Kiosk, Moment) fails Refusal,
) -> Response {
  database.write(request, by.caller, (state, tx) => {
    var kiosk = error.found(state.kiosks.get(id))
    record(edit kiosk, tx.now) catch refusal { fail refused(refusal) }
    state.put_kiosk(id, kiosk)
    schedule.replan(edit state, tx.now)
    http.json_of(200, view(id, kiosk, tx.now))
  })
}
