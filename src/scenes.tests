// Steps that the scenes share. They use one area, north, and one airline, SK.
import json
import server/scenarios { Reply, day }
import ./main { agent, operator }

pub fn set_minimums(area: Int, airline: Int) {
  expect operator().put("/areas/north", json.object().put("minimum", area).finish()).status() == 200
  expect operator().put("/airlines/SK", json.object().put("minimum", airline).finish()).status()
    == 200
}

pub fn add_kiosk(id: Str, expires_at: Moment) -> Reply {
  credential = json.object()
    .put("serial", "first-{id}")
    .put("issued_at", expires_at - day * 90)
    .put("expires_at", expires_at)
  kiosk = json.object().put("id", id).put("area", "north").put("airlines", ["SK"])
  operator().post("/kiosks", kiosk.object("credential", credential).finish())
}

pub fn status_of(id: Str) -> Text { agent().get("/kiosks/{id}").text_at("status") }

pub fn begin(id: Str) -> Reply { agent().post("/kiosks/{id}/renewals", "") }

fn path_of(started: Reply) -> Text {
  "/kiosks/{started.text_at("id")}/renewals/{started.text_at("renewal.credential.serial")}"
}

pub fn report_success(started: Reply) -> Reply { agent().post("{path_of(started)}/complete", "") }

pub fn report_failure(started: Reply, old_credential_works: Bool) -> Reply {
  body = json.object().put("old_credential_works", old_credential_works).finish()
  agent().post("{path_of(started)}/fail", body)
}
