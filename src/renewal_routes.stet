// The routes by which an agent starts a renewal and reports how it ended.
import error
import json { Json }
import server/http { Request, Response, SignedIn }
import server/verbs { Verbs }
import ./kiosk_routes { view }
import ./renewals { Refusal }
import ./schedule
import ./state { database }

pub fn add_routes(edit router: http.Router<Text>) {
  router.write("POST /kiosks/:id/renewals", start)
  router.write("POST /kiosks/:id/renewals/:serial/complete", complete)
  router.write("POST /kiosks/:id/renewals/:serial/fail", record_failure)
}

fn refused(refusal: Refusal) -> error.Error {
  error.conflict("{refusal.reason}", code: "{refusal}")
}

fn start(caller: SignedIn<Text>, request: Request, id: Str) -> Response {
  database.write(request, caller, (state, tx) => {
    var kiosk = error.found(state.kiosks.get(id))
    turn = state.turns.get(id)
    renewal = renewals.start(state.airport(), id, kiosk, turn, tx.new_id(), tx.now) catch refusal {
      fail refused(refusal)
    }

    kiosk.standing = :switching(renewal)
    state.put_kiosk(id, kiosk)
    schedule.replan(edit state, tx.now)
    http.json_of(201, view(id, kiosk, tx.now))
  })
}

fn complete(caller: SignedIn<Text>, request: Request, id: Str, serial: Str) -> Response {
  database.write(request, caller, (state, tx) => {
    var kiosk = error.found(state.kiosks.get(id))
    renewals.complete(edit kiosk, serial) catch refusal { fail refused(refusal) }
    state.put_kiosk(id, kiosk)
    schedule.replan(edit state, tx.now)
    http.json_of(200, view(id, kiosk, tx.now))
  })
}

data Failure is Json { old_credential_works: Bool }

fn record_failure(
  caller: SignedIn<Text>,
  request: Request,
  id: Str,
  serial: Str,
  failure: Failure,
) -> Response {
  database.write(request, caller, (state, tx) => {
    var kiosk = error.found(state.kiosks.get(id))
    renewals.record_failure(edit kiosk, serial, failure.old_credential_works) catch refusal {
      fail refused(refusal)
    }

    state.put_kiosk(id, kiosk)
    schedule.replan(edit state, tx.now)
    http.json_of(200, view(id, kiosk, tx.now))
  })
}
