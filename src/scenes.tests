// Steps that the scenes share. They use one area, north, and one airline, SK.
import json
import time
import server/scenarios { Reply, day, kill, move_clock, start, wait }
import ./main { agent, operator }

pub fn set_minimums(area: Int, airline: Int) {
  expect operator().put("/areas/north", json.object().put("minimum", area).finish()).status() == 200
  expect operator().put("/airlines/SK", json.object().put("minimum", airline).finish()).status()
    == 200
}

pub fn add_kiosk(id: Str, expires_at: Moment) -> Reply {
  add_kiosk_holding(id, "first-{id}", expires_at - day * 90, expires_at)
}

pub fn add_kiosk_holding(id: Str, serial: Str, issued_at: Moment, expires_at: Moment) -> Reply {
  credential =
    json.object().put("serial", serial).put("issued_at", issued_at).put("expires_at", expires_at)
  kiosk = json.object().put("id", id).put("area", "north").put("airlines", ["SK"])
  operator().post("/kiosks", kiosk.object("credential", credential).finish())
}

// It has no credential.
pub fn add_bare_kiosk(id: Str) -> Reply {
  kiosk = json.object().put("id", id).put("area", "north").put("airlines", ["SK"])
  operator().post("/kiosks", kiosk.finish())
}

// Adds k0, k1 and so on, which all expire together.
pub fn add_kiosks(count: Int, expires_at: Moment) {
  for number in 0..count { expect add_kiosk("k{number}", expires_at).status() == 201 }
}

pub fn june(date: Int, clock: Str) -> Moment {
  time.parse("2027-06-{date.zero_pad(2)}T{clock}:00Z") else panic("that's a moment")
}

pub fn moment_at(reply: Reply, path: Str) -> Moment {
  time.parse(reply.text_at(path)) else panic("that's a moment")
}

// Returns the kiosk whose turn it is.
pub fn wait_for_next_turn() -> Text {
  plan = agent().get("/plan")
  wait(max(moment_at(plan, "turns.0.from") - Clock.now(), 0s) + 1s)
  plan.text_at("turns.0.kiosk")
}

pub fn status_of(id: Str) -> Text { agent().get("/kiosks/{id}").text_at("status") }

pub fn is_valid(serial: Str) -> Bool {
  agent().get("/credentials/{serial}").json_at("valid") == "true"
}

pub fn begin(id: Str) -> Reply { agent().post("/kiosks/{id}/renewals", "") }

pub fn renew_early(id: Str) -> Reply { operator().post("/kiosks/{id}/renew-early", "") }

fn path_of(started: Reply) -> Text {
  "/kiosks/{started.text_at("id")}/renewals/{started.text_at("renewal.credential.serial")}"
}

pub fn report_success(started: Reply) -> Reply { agent().post("{path_of(started)}/complete", "") }

pub fn report_failure(started: Reply, old_credential_works: Bool) -> Reply {
  body = json.object().put("old_credential_works", old_credential_works).finish()
  agent().post("{path_of(started)}/fail", body)
}

// `move_clock` drops any fraction of a millisecond.
pub fn move_to(moment: Moment) { move_clock(moment - Clock.now().round_down(1ms)) }

pub fn put(path: Str, body: Str) { expect operator().put(path, body).status() == 200 }

pub data Shown { from: Moment, until: Moment, in_quiet_hours: Bool }

pub fn turn_of(id: Str) -> Shown? {
  plan = agent().get("/plan")
  turns = List.filled_by(plan.int_at("turns.size"), number => "turns.{number}")
  turn = try turns.first_where(it => plan.text_at("{it}.kiosk") == id)
  Shown {
    from: moment_at(plan, "{turn}.from"),
    until: moment_at(plan, "{turn}.until"),
    in_quiet_hours: plan.json_at("{turn}.in_quiet_hours") == "true",
  }
}

pub fn refusal(reply: Reply) -> Text {
  expect reply.status() == 409
  reply.text_at("error")
}

pub fn restart() {
  kill()
  start([])
}
