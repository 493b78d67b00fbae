// Steps that the scenes share. Most scenes have one area, north, and at most one airline, SK.
import json { Json }
import time
import server/scenarios { Reply, day, kill, move_clock, start, wait }
import ./airport { Policy }
import ./kiosks { Credential }
import ./main { agent, operator }
import ./quiet_hours { Window, window }

// ## The airport

pub fn put(path: Str, body: Str) { expect operator().put(path, body).status() == 200 }

pub fn put_policy(policy: Policy) { put("/policy", json.encode(policy)) }

// For an area or an airline. What isn't given isn't sent.
pub fn put_needs(path: Str, minimum: Int, quiet_hours: [Window] = [], quiet_minimum: Int? = none) {
  var needs = json.object().put("minimum", minimum)
  if not quiet_hours.is_empty() { needs = needs.put("quiet_hours", quiet_hours) }
  if quiet_minimum is some(lower) { needs = needs.put("quiet_minimum", lower) }
  put(path, needs.finish())
}

// The quiet hours that most scenes use.
pub fn one_to_four() -> List<Window> { [window("01:00", "04:00")] }

pub fn set_minimums(area: Int, airline: Int) {
  put_needs("/areas/north", area)
  put_needs("/airlines/SK", airline)
}

// Returns the reply, for a scene that may be refused.
pub fn post_kiosk(
  id: Str,
  credential: Credential?,
  area: Str = "north",
  airlines: [Text] = ["SK"],
) -> Reply {
  kiosk = json.object().put("id", id).put("area", area).put("airlines", airlines)
  sent = if credential is some(held) { kiosk.put("credential", held) } else { kiosk }
  operator().post("/kiosks", sent.finish())
}

// Unless `issued_at` is given, its lifetime is 90 days.
pub fn first_credential(id: Str, expires_at: Moment, issued_at: Moment? = none) -> Credential {
  Credential { serial: "first-{id}", issued_at: issued_at else (expires_at - day * 90), expires_at }
}

pub fn add_kiosk(
  id: Str,
  expires_at: Moment,
  issued_at: Moment? = none,
  area: Str = "north",
  airlines: [Text] = ["SK"],
) {
  expect post_kiosk(id, first_credential(id, expires_at, issued_at), area, airlines).status() == 201
}

// It has no credential.
pub fn add_bare_kiosk(id: Str) { expect post_kiosk(id, none).status() == 201 }

// Adds k0, k1 and so on, which all expire together.
pub fn add_kiosks(count: Int, expires_at: Moment) {
  for number in 0..count { add_kiosk("k{number}", expires_at) }
}

// For the scenes that are set in June. These kiosks' credentials were issued at noon on 2 April.
pub fn add_april_kiosks(
  ids: [Text],
  expires_at: Moment = june(21, "12:00"),
  area: Str = "north",
  airlines: [Text] = [],
) {
  for id in ids {
    add_kiosk(id, expires_at, june(1, "12:00") - day * 60, area, airlines)
  }
}

pub fn edit_kiosk(id: Str, area: Str = "north", airlines: [Text] = [], out_of_order: Bool = false) {
  kiosk = json.object().put("area", area).put("airlines", airlines)
  put("/kiosks/{id}", kiosk.put("out_of_order", out_of_order).finish())
}

// ## Time

pub fn june(date: Int, clock: Str) -> Moment {
  time.parse("2027-06-{date.zero_pad(2)}T{clock}:00Z") else panic("that's a moment")
}

// The time left, rounded up, since `wait` and `move_clock` drop any fraction of a millisecond.
fn time_until(moment: Moment) -> Duration { moment - Clock.now().round_down(1ms) }

pub fn wait_until(moment: Moment) { wait(time_until(moment)) }
pub fn move_to(moment: Moment) { move_clock(time_until(moment)) }

pub fn restart() {
  kill()
  start([])
}

// ## What the server shows

pub fn moment_at(reply: Reply, path: Str) -> Moment {
  time.parse(reply.text_at(path)) else panic("that's a moment")
}

pub fn refusal(reply: Reply) -> Text {
  expect reply.status() == 409
  reply.text_at("error")
}

pub fn status_of(id: Str) -> Text { agent().get("/kiosks/{id}").text_at("status") }

pub fn is_valid(serial: Str) -> Bool {
  agent().get("/credentials/{serial}").json_at("valid") == "true"
}

pub data PlannedTurn is Json { kiosk: Text, from: Moment, until: Moment, in_quiet_hours: Bool }

// The plan's turns, earliest first.
pub fn turns() -> List<PlannedTurn> {
  listed = agent().get("/plan").json_at("turns")
  json.decode<List<PlannedTurn>>(listed) catch _ { panic("those are turns") }
}

pub fn turn_of(id: Str) -> PlannedTurn? { turns().first_where(turn => turn.kiosk == id) }

// ## Renewals

// Returns the kiosk whose turn it is.
pub fn wait_for_next_turn() -> Text {
  next = turns()[0]
  wait(max(next.from - Clock.now(), 0s) + 1s)
  next.kiosk
}

pub fn begin(id: Str) -> Reply { agent().post("/kiosks/{id}/renewals", "") }

pub fn renew_early(id: Str) -> Reply { operator().post("/kiosks/{id}/renew-early", "") }

fn path_of(started: Reply) -> Text {
  "/kiosks/{started.text_at("id")}/renewals/{started.text_at("renewal.credential.serial")}"
}

pub fn report_success(started: Reply) -> Reply { agent().post("{path_of(started)}/complete", "") }

pub fn report_failure(started: Reply, old_credential_works: Bool) -> Reply {
  body = json.object().put("old_credential_works", old_credential_works).finish()
  agent().post("{path_of(started)}/fail", body)
}
