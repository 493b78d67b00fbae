// The routes for emergency withdrawals, and for asking whether a credential is valid.
import error
import json { Json }
import server/http { Request, Response, SignedIn, Staff }
import server/verbs { Verbs }
import ./kiosk_routes { view }
import ./schedule
import ./state { database, State, Withdrawal }

pub fn add_routes(edit router: http.Router<Text>) {
  router.write("POST /kiosks/:id/withdraw", withdraw)
  router.write("POST /kiosks/:id/reinstate", reinstate)
  router.read("GET /credentials/:serial", check_credential)
}

// This doesn't run the planner, so that nothing about the plan can delay it or make it fail.
fn withdraw(caller: Staff<Text>, request: Request, id: Str) -> Response {
  database.write(request, caller, (state, tx) => {
    tx.allow_when_full()
    var kiosk = error.found(state.kiosks.get(id))
    for credential in kiosk.withdraw() {
      state.withdrawals.insert(credential.serial, Withdrawal {
        kiosk: id,
        at: tx.now,
        by: tx.user_id,
      })
    }

    state.put_kiosk(id, kiosk)
    schedule.replan_soon(edit state)
    http.json_of(200, view(id, kiosk, tx.now))
  })
}

// The kiosk may have been stolen, so it gets no replacement until an operator says so.
fn reinstate(caller: Staff<Text>, request: Request, id: Str) -> Response {
  database.write(request, caller, (state, tx) => {
    var kiosk = error.found(state.kiosks.get(id))
    if kiosk.standing is not :withdrawn {
      fail error.conflict("The kiosk isn't withdrawn.", code: "not_withdrawn")
    }

    kiosk.standing = :lacks
    state.put_kiosk(id, kiosk)
    schedule.replan(edit state, tx.now)
    http.json_of(200, view(id, kiosk, tx.now))
  })
}

data WithdrawalView is Json { at: Moment, by: Text }
data Validity is Json { valid: Bool, kiosk: Text? = none, withdrawn: WithdrawalView? = none }

fn check_credential(_: SignedIn<Text>, request: Request, serial: Str) -> Validity {
  now = Clock.now()
  database.read(request, state => validity(state, serial, now))
}

fn validity(state: State, serial: Str, now: Moment) -> Validity {
  claim if state.withdrawals.row(serial) is not none { not result.valid }

  if state.withdrawals.get(serial) is some(Withdrawal { kiosk, at, by }) {
    return Validity { valid: false, kiosk, withdrawn: WithdrawalView { at, by } }
  }

  (id, kiosk) = state.holder(serial) else return Validity { valid: false }
  valid = kiosk.credentials().any(it => it.serial == serial and now < it.expires_at)
  Validity { valid, kiosk: id }
}
