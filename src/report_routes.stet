// The routes that look ahead.
import json { Json }
import server/http { Request, SignedIn }
import server/verbs { Verbs }
import ./forecast { Forecast }
import ./retries { retry_at }
import ./schedule
import ./state { database }

pub fn add_routes(edit router: http.Router<Text>) {
  router.read("GET /plan", show_plan)
  router.read("GET /forecast", show_forecast)
}

data TurnView is Json {
  kiosk: Text,
  from: Moment,
  start_by: Moment,
  until: Moment,
  in_quiet_hours: Bool,
}

data PlanView is Json {
  renew_now: List<Text> = [],     // kiosks with no valid credential, which need no turn
  waiting: List<Text> = [],       // those that would be there, but have failed too often
  turns: List<TurnView> = [],     // earliest first
  without_turn: List<Text> = [],  // kiosks in use that will expire, since none can be spared
}

fn show_plan(_: SignedIn<Text>, request: Request) -> PlanView {
  now = Clock.now()
  database.read(request, state => {
    turns = schedule.current_turns(state, now)
    var plan = PlanView {}
    for (id, kiosk) in state.kiosks.all().to_list() {
      match (kiosk.status(now), turns.get(id)) {
        (:expired | :no_credential, _) if retry_at(kiosk, now) is not none => plan.waiting.push(id)
        (:expired | :no_credential, _) => plan.renew_now.push(id)
        (:in_use, none) => plan.without_turn.push(id)
        (:in_use, some(turn)) => plan.turns.push(TurnView {
          kiosk: id,
          from: turn.from,
          start_by: turn.start_by(),
          until: turn.until,
          in_quiet_hours: turn.in_quiet_hours,
        })
        (:switching | :overdue | :withdrawn | :out_of_order, _) => {}
      }
    }

    plan.turns.sort_by(turn => turn.from)
    plan
  })
}

fn show_forecast(_: SignedIn<Text>, request: Request) -> Forecast {
  now = Clock.now()
  database.read(
    request,
    state => forecast.forecast(state.airport(), schedule.current_turns(state, now), now),
  )
}
