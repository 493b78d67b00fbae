import json
import server/scenarios { day, power_loss, start, wait }
import ./main { agent, operator, with_server }
import ./scenes {
  add_kiosk, begin, first_credential, is_valid, moment_at, one_to_four, post_kiosk, put_needs,
  report_failure, report_success, set_minimums, status_of, wait_for_next_turn,
}

with scenarios

test "a kiosk is in use until its credential expires" {
  with_server(() => {
    set_minimums(area: 0, airline: 0)
    add_kiosk("k1", Clock.now() + day)
    wait(day - 1m)
    expect status_of("k1") == "in_use"
    wait(1m)
    expect status_of("k1") == "expired"
    expect operator().delete("/kiosks/k1").status() == 204
    expect agent().get("/kiosks/k1").status() == 404
  })
}

test "a kiosk that doesn't fit the airport or the policy is refused" {
  with_server(() => {
    set_minimums(area: 0, airline: 0)
    add_kiosk("k1", Clock.now() + day)

    // These dates are exactly 90 days apart.
    dates = `"issued_at":"2027-01-01T00:00:00Z","expires_at":"2027-04-01T00:00:00Z"`
    body = `{"id":"k2","area":"north","airlines":["SK"],"credential":{"serial":"s",` + dates + "}}"
    for (good, bad, code) in [
      ("k2", "k1", "id_taken"),
      ("north", "south", "unknown_area"),
      ("SK", "XX", "unknown_airline"),
      (`"s"`, `"first-k1"`, "serial_taken"),
      ("04-01T00:00:00", "04-01T00:00:01", "over_max_lifetime"),
      ("2027-04-01", "2027-01-01", "bad_dates"),
      ("2027-01-01", "2027-03-15", "bad_dates"),
    ] {
      expect operator().post("/kiosks", body.replace(good, bad)).text_at("error") == code
    }

    expect operator().post("/kiosks", body).status() == 201
    expect agent().get("/kiosks").int_at("kiosks.size") == 2
  })
}

test "a kiosk serves up to 100 airlines, and each of them once" {
  with_server(() => {
    put_needs("/areas/north", 0, one_to_four())
    airlines = List.filled_by(101, number => "L{number + 1}")
    for name in airlines { put_needs("/airlines/{name}", 0) }
    credential = first_credential("a", Clock.now() + day * 20)
    entered = post_kiosk("a", credential, airlines: airlines)
    expect entered.status() == 400 and entered.text_at("field") == "airlines"
    expect post_kiosk("a", credential, airlines: airlines[..100]).status() == 201

    body = json.object().put("area", "north").put("airlines", airlines).put("out_of_order", false)
    edited = operator().put("/kiosks/a", body.finish())
    expect edited.status() == 400 and edited.body == entered.body
    expect post_kiosk("b", none, airlines: ["L1", "L1"]).json_at("airlines") == `["L1"]`
  })
}

test "editing a kiosk leaves its credential alone" {
  with_server(() => {
    set_minimums(area: 0, airline: 0)
    credential = post_kiosk("k1", first_credential("k1", Clock.now() + day)).json_at("credential")
    edited = operator().put("/kiosks/k1", `{"area":"north","airlines":[],"out_of_order":true}`)
    expect edited.text_at("status") == "out_of_order"
    expect edited.json_at("credential") == credential
  })
}

test "an area or an airline can't be removed while it has kiosks" {
  with_server(() => {
    set_minimums(area: 0, airline: 0)
    add_kiosk("k1", Clock.now() + day)
    path = each("/areas/north", "/airlines/SK")
    expect operator().delete(path).text_at("error") == "has_kiosks"
    _ = operator().delete("/kiosks/k1")
    expect operator().delete(path).status() == 204
    expect operator().delete(path).status() == 404
  })
}

test "a removed kiosk's serial can be entered again only with the dates that it had" {
  with_server(() => {
    set_minimums(area: 0, airline: 0)
    now = Clock.now() - 1500us  // The record has to keep a fraction of a second too.
    first = Credential { serial: "s", issued_at: now - day * 70, expires_at: now + day * 20 }
    expect post_kiosk("k1", first).status() == 201
    expect operator().delete("/kiosks/k1").status() == 204
    power_loss()
    start([])

    id = each("k1", "k2")
    for redated in [
      Credential { ..first, issued_at: now - day, expires_at: now + day * 89 },
      Credential { ..first, issued_at: first.issued_at + 1s },
      Credential { ..first, expires_at: first.expires_at - 1s },
    ] {
      expect post_kiosk(id, redated).text_at("error") == "dates_changed"
      expect not is_valid("s")
    }

    expect post_kiosk(id, first).status() == 201
    expect is_valid("s")
    wait(day * 20)
    expect not is_valid("s")
  })
}

type Loss = replaced | broken | never_installed

test "a serial that a renewal left behind can't come back with later dates" {
  with_server(() => {
    set_minimums(area: 0, airline: 0)
    add_kiosk("k1", Clock.now() + day)
    started = begin(wait_for_next_turn())
    loss = each(Loss.all)
    _ = match loss {
      :replaced => report_success(started)
      :broken => report_failure(started, old_credential_works: false)
      :never_installed => report_failure(started, old_credential_works: true)
    }

    wait(1h)
    lost = if loss is :never_installed { "renewal.credential" } else { "credential" }
    serial = started.text_at("{lost}.serial")
    later = moment_at(started, "{lost}.expires_at") + 1m
    redated = Credential { serial, issued_at: later - day * 90, expires_at: later }
    expect post_kiosk("k2", redated).text_at("error") == "dates_changed"
  })
}
