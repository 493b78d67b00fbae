import server/scenarios
import ./main { operator, with_server }

with scenarios

test "an area needs a plain id and a minimum that isn't negative" {
  with_server(() => {
    expect operator().put("/areas/north", `{"minimum":-1}`).status() == 400
    expect operator().put("/areas/north", `{}`).status() == 400
    expect operator().put("/areas/a%20b", `{"minimum":1}`).status() == 404
    expect operator().get("/areas").int_at("areas.size") == 0
  })
}

test "the policy has defaults, and a bad one is refused" {
  with_server(() => {
    expect operator().get("/policy").int_at("max_lifetime_days") == 90
    policy = `{"max_lifetime_days":30,"switch_minutes":10,"time_zone":"Europe/Oslo"}`
    expect operator().put("/policy", policy).status() == 200
    for (good, bad) in [("Oslo", "Atlantis"), ("30", "0"), ("10", "61")] {
      expect operator().put("/policy", policy.replace(good, bad)).status() == 400
    }

    expect operator().get("/policy").body == policy
  })
}

test "an airline's minimum can be changed" {
  with_server(() => {
    expect operator().put("/airlines/SK", `{"minimum":1}`).status() == 200
    expect operator().put("/airlines/SK", `{"minimum":4}`).status() == 200
    expect operator().get("/airlines").body == `{"airlines":[{"id":"SK","minimum":4}]}`
  })
}

test "an area has quiet hours, each of which has some length" {
  with_server(() => {
    area = `{"minimum":1,"quiet_hours":[{"from":"23:00","to":"04:30"}]}`
    expect operator().put("/areas/north", area).text_at("quiet_hours.0.to") == "04:30:00"
    expect operator().put("/areas/north", area.replace("04:30", "23:00")).status() == 400
    expect operator().put("/areas/north", area.replace("04:30", "25:00")).status() == 400
  })
}
