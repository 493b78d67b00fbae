import server/scenarios
import ./main { operator, with_server }

with scenarios

test "an area needs a plain id and a minimum that isn't negative" {
  with_server(() => {
    expect operator().put("/areas/north", `{"minimum":-1}`).status() == 400
    expect operator().put("/areas/north", `{}`).status() == 400
    expect operator().put("/areas/a%20b", `{"minimum":1}`).status() == 404
    expect operator().get("/areas").int_at("areas.size") == 0
  })
}

test "the policy has defaults, and a bad one is refused" {
  with_server(() => {
    expect operator().get("/policy").int_at("max_lifetime_days") == 90
    policy = `{"max_lifetime_days":30,"switch_minutes":10,"time_zone":"Europe/Oslo"}`
    expect operator().put("/policy", policy).status() == 200
    for (good, bad) in [("Oslo", "Atlantis"), ("30", "0"), ("10", "61")] {
      expect operator().put("/policy", policy.replace(good, bad)).status() == 400
    }

    expect operator().get("/policy").body == policy
  })
}

test "an airline's minimum can be changed" {
  with_server(() => {
    expect operator().put("/airlines/SK", `{"minimum":1}`).status() == 200
    expect operator().put("/airlines/SK", `{"minimum":4}`).status() == 200
    expect operator().get("/airlines").body
      == `{"airlines":[{"id":"SK","minimum":4,"quiet_hours":[],"quiet_minimum":null}]}`
  })
}

test "an area has quiet hours, each of which has some length" {
  with_server(() => {
    area = `{"minimum":1,"quiet_hours":[{"from":"23:00","to":"04:30"}]}`
    expect operator().put("/areas/north", area).text_at("quiet_hours.0.to") == "04:30:00"
    expect operator().put("/areas/north", area.replace("04:30", "23:00")).status() == 400
    expect operator().put("/areas/north", area.replace("04:30", "25:00")).status() == 400
  })
}

const night = `{"from":"01:00:00","to":"04:00:00"}`

// These scenes are about the JSON itself, so they spell it out.
fn needing_three(windows: Int, quiet_minimum: Str) -> Text {
  `{"minimum":3,"quiet_hours":[WINDOWS],"quiet_minimum":LOWER}`
    .replace("WINDOWS", List.filled(windows, night).join(","))
    .replace("LOWER", quiet_minimum)
}

test "an area or an airline has a quiet minimum until a PUT leaves it out" {
  list = each("areas", "airlines")
  with_server(() => {
    for quiet_minimum in ["0", "null", "3"] {
      body = needing_three(windows: 12, quiet_minimum)
      shown = body.replace(`{"minimum"`, `{"id":"x","minimum"`)
      expect operator().put("/{list}/x", body).body == shown
      expect operator().get("/{list}").json_at("{list}.0") == shown
    }

    reply = operator().put("/{list}/x", `{"minimum":3,"quiet_hours":[` + night + "]}")
    expect reply.json_at("quiet_minimum") == "null" and reply.int_at("quiet_hours.size") == 1
    expect operator().get("/{list}").json_at("{list}.0") == reply.body
  })
}

test "a quiet minimum is from 0 up to the minimum, and needs 1 to 12 windows" {
  list = each("areas", "airlines")
  with_server(() => {
    expect operator().put("/{list}/x", needing_three(windows: 1, "1")).status() == 200
    before = operator().get("/{list}").body
    for (windows, quiet_minimum) in [(1, "4"), (1, "-1"), (0, "1"), (0, "0"), (13, "null")] {
      expect operator().put("/{list}/x", needing_three(windows, quiet_minimum)).status() == 400
    }

    reply = operator().put("/{list}/x", `{"minimum":3,"quiet_minimum":1}`)
    expect reply.status() == 400 and reply.text_at("field") == "quiet_minimum"
    expect operator().get("/{list}").body == before
  })
}
