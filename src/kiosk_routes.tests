import server/scenarios { day, wait }
import ./main { agent, operator, with_server }
import ./scenes { add_kiosk, set_minimums, status_of }

with scenarios

test "a kiosk is in use until its credential expires" {
  with_server(() => {
    set_minimums(area: 0, airline: 0)
    expect add_kiosk("k1", Clock.now() + day).status() == 201
    wait(day - 1m)
    expect status_of("k1") == "in_use"
    wait(1m)
    expect status_of("k1") == "expired"
    expect operator().delete("/kiosks/k1").status() == 204
    expect agent().get("/kiosks/k1").status() == 404
  })
}

test "a kiosk that doesn't fit the airport or the policy is refused" {
  with_server(() => {
    set_minimums(area: 0, airline: 0)
    _ = add_kiosk("k1", Clock.now() + day)

    // These dates are exactly 90 days apart.
    dates = `"issued_at":"2027-01-01T00:00:00Z","expires_at":"2027-04-01T00:00:00Z"`
    body = `{"id":"k2","area":"north","airlines":["SK"],"credential":{"serial":"s",` + dates + "}}"
    for (good, bad, code) in [
      ("k2", "k1", "id_taken"),
      ("north", "south", "unknown_area"),
      ("SK", "XX", "unknown_airline"),
      (`"s"`, `"first-k1"`, "serial_taken"),
      ("04-01T00:00:00", "04-01T00:00:01", "over_max_lifetime"),
      ("2027-04-01", "2027-01-01", "bad_dates"),
      ("2027-01-01", "2027-03-15", "bad_dates"),
    ] {
      expect operator().post("/kiosks", body.replace(good, bad)).text_at("error") == code
    }

    expect operator().post("/kiosks", body).status() == 201
    expect agent().get("/kiosks").int_at("kiosks.size") == 2
  })
}

test "editing a kiosk leaves its credential alone" {
  with_server(() => {
    set_minimums(area: 0, airline: 0)
    credential = add_kiosk("k1", Clock.now() + day).json_at("credential")
    edited = operator().put("/kiosks/k1", `{"area":"north","airlines":[],"out_of_order":true}`)
    expect edited.text_at("status") == "out_of_order"
    expect edited.json_at("credential") == credential
  })
}

test "an area or an airline can't be removed while it has kiosks" {
  with_server(() => {
    set_minimums(area: 0, airline: 0)
    _ = add_kiosk("k1", Clock.now() + day)
    path = each("/areas/north", "/airlines/SK")
    expect operator().delete(path).text_at("error") == "has_kiosks"
    _ = operator().delete("/kiosks/k1")
    expect operator().delete(path).status() == 204
    expect operator().delete(path).status() == 404
  })
}
