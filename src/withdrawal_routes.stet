// The routes for emergency withdrawals, and for asking whether a credential is valid.
import error
import json { Json }
import server/http { Request, Response, SignedIn, Staff }
import server/verbs { Verbs }
import ./kiosk_routes { view }
import ./kiosks { Credential, Kiosk }
import ./schedule
import ./state { database, State, Withdrawal }

pub fn add_routes(edit router: http.Router<Text>) {
  router.write("POST /kiosks/:id/withdraw", withdraw)
  router.write("POST /kiosks/:id/reinstate", reinstate)
  router.read("GET /credentials/:serial", check_credential)
}

// This doesn't run the planner, so that nothing about the plan can delay it or make it fail.
fn withdraw(caller: Staff<Text>, request: Request, id: Str) -> Response {
  database.write(request, caller, (state, tx) => {
    tx.allow_when_full()
    kiosk = withdraw_kiosk(edit state, id, tx.user_id, tx.now)
    schedule.replan_soon(edit state)
    http.json_of(200, view(id, kiosk, tx.now))
  })
}

fn withdraw_kiosk(edit state: State, id: Str, by: Str, now: Moment) -> Kiosk {
  // No shortage can refuse it.
  claim succeeds == ((old state).kiosks.row(id) is not none)
  claim if succeeds { state.kiosks.row(id)?.standing == :withdrawn }
  claim every held: Credential {
    if (old state).holds(id, held) { state.withdrawals.row(held.serial) is not none }
  }

  var kiosk = error.found(state.kiosks.get(id))
  for credential in kiosk.withdraw() {
    state.withdrawals.insert(credential.serial, Withdrawal { kiosk: id, at: now, by })
  }

  state.put_kiosk(id, kiosk)
  kiosk
}

// The kiosk may have been stolen, so it gets no replacement until an operator says so.
fn reinstate(caller: Staff<Text>, request: Request, id: Str) -> Response {
  database.write(request, caller, (state, tx) => {
    var kiosk = error.found(state.kiosks.get(id))
    if kiosk.standing is not :withdrawn {
      fail error.conflict("The kiosk isn't withdrawn.", code: "not_withdrawn")
    }

    kiosk.standing = :lacks
    state.put_kiosk(id, kiosk)
    schedule.replan(edit state, tx.now)
    http.json_of(200, view(id, kiosk, tx.now))
  })
}

data WithdrawalView is Json { at: Moment, by: Text }
data Validity is Json { valid: Bool, kiosk: Text? = none, withdrawn: WithdrawalView? = none }

fn check_credential(_: SignedIn<Text>, request: Request, serial: Str) -> Validity {
  now = Clock.now()
  database.read(request, state => validity(state, serial, now))
}

fn validity(state: State, serial: Str, now: Moment) -> Validity {
  claim if state.withdrawals.row(serial) is not none { not result.valid }

  // Otherwise it's valid exactly while a kiosk has it and it hasn't expired.
  claim if state.withdrawals.row(serial) is none {
    result.valid == any id: Text {
      any held: Credential {
        state.holds(id, held) and held.serial == serial and now < held.expires_at
      }
    }
  }

  if state.withdrawals.get(serial) is some(Withdrawal { kiosk, at, by }) {
    return Validity { valid: false, kiosk, withdrawn: WithdrawalView { at, by } }
  }

  (id, kiosk) = state.holder(serial) else return Validity { valid: false }
  valid = kiosk.credentials().any(it => it.serial == serial and now < it.expires_at)
  Validity { valid, kiosk: id }
}
