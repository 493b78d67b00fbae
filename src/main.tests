// These tests run the real server on a simulated network, disk and clock.
import server/access_test { Customer }
import server/request_search
import server/scenarios {
  TestClient, anonymous, as_user, day, kill, served_routes, start, stored_rows,
}
import ./airport { Policy }
import ./quiet_hours { window }
import ./scenes {
  add_kiosk, begin, edit_kiosk, put_needs, put_policy, renew_early, report_failure, report_success,
  restart, set_minimums,
}

with scenarios

pub fn with_server(scene: fn()) {
  settings = ["OPERATOR_TOKENS=olga:olga-token-0123456789", "AGENT_TOKENS=bot:bot-token-0123456789"]
  scenarios.run(main, settings: settings, scene)
}

// Restarts the server with a reader, whom the other scenes do without.
pub fn add_reader(name: Str) -> TestClient {
  start(["READER_TOKENS={name}:{name}-token-0123456789"])
  signed_in(name)
}

fn signed_in(name: Str) -> TestClient {
  as_user(name).with_header("authorization", "Bearer {name}-token-0123456789")
}

pub fn operator() -> TestClient { signed_in("olga") }
pub fn agent() -> TestClient { signed_in("bot") }

test "only an operator can enter an area, and it survives a crash" {
  with_server(() => {
    expect anonymous().put("/areas/north", `{"minimum":2}`).status() == 401
    expect signed_in("eve").put("/areas/north", `{"minimum":2}`).status() == 401
    expect agent().put("/areas/north", `{"minimum":2}`).status() == 403
    expect operator().put("/areas/north", `{"minimum":2}`).status() == 200
    restart()
    expect agent().get("/areas").int_at("areas.0.minimum") == 2
  })
}

test "a stranger can use no route, and an agent can only read and renew" {
  with_server(() => {
    routes = served_routes().filter(((_, path)) => path != "/healthz")
    expect routes.size >= 20
    for (method, pattern) in routes {
      path = pattern.replace(":id", "k0").replace(":serial", "s0")
      body = if method == "GET" { "" } else { "\{}" }
      expect anonymous().call(method, path, body).status() == 401
      is_for_agents = method == "GET" or path.contains("/renewals")
      expect (agent().call(method, path, body).status() == 403) == not is_for_agents
    }
  })
}

test "a reader sees all that an agent does, and changes nothing" {
  with_server(() => {
    set_minimums(area: 0, airline: 0)
    for id in ["k0", "k1"] { add_kiosk(id, Clock.now() - day) }
    serial = begin("k0").text_at("renewal.credential.serial")
    expect signed_in("gate").get("/plan").status() == 401
    reader = add_reader("gate")
    rows = stored_rows()
    for (method, pattern) in served_routes() {
      path = pattern.replace(":serial", serial)
      if method == "GET" {
        shown = reader.get(path.replace(":id", "k0"))
        expect shown.status() == 200 and shown.body == agent().get(path.replace(":id", "k0")).body
        continue
      }

      for id in ["k0", "k1", "north", "SK"] {
        for body in ["", `{"old_credential_works":true}`, `{"minimum":1}`] {
          expect reader.call(method, path.replace(":id", id), body).status() == 403
        }
      }
    }

    expect stored_rows() == rows
  })
}

test "a token that's listed as a reader's can only read, wherever else it's listed" {
  with_server(() => {
    set_minimums(area: 0, airline: 0)
    add_kiosk("k0", Clock.now() - day)
    name = each("olga", "bot")
    keyed = signed_in(name).with_header("idempotency-key", "once")
    expect keyed.post("/kiosks/k0/renewals", "").status() == 201
    expect add_reader(name).get("/plan").status() == 200
    expect keyed.post("/kiosks/k0/renewals", "").status() == 403
  })
}

test "a token that's listed for an operator and for an agent is an operator's" {
  with_server(() => {
    start(["AGENT_TOKENS=bot:olga-token-0123456789"])
    expect operator().put("/areas/north", `{"minimum":0}`).status() == 200
  })
}

// Sends each kind of write once, for the search to vary.
fn set_up_airport(name: Str) -> Customer {
  set_minimums(area: 1, airline: 1)
  put_policy(Policy { max_lifetime_days: 90, switch_minutes: 60, time_zone: "Europe/Oslo" })
  put_needs("/areas/south", 0, [window("23:00", "04:00")])
  put_needs("/airlines/SK", 1, [window("22:00", "06:00")], quiet_minimum: 0)
  for id in ["{name}-1", "{name}-2"] { add_kiosk(id, Clock.now() + day) }
  edit_kiosk("{name}-2", "south", ["SK"])
  for action in ["withdraw", "reinstate"] { _ = operator().post("/kiosks/{name}-1/{action}", "") }
  _ = report_failure(begin("{name}-1"), old_credential_works: false)
  _ = report_success(begin("{name}-1"))
  _ = report_failure(renew_early("{name}-2"), old_credential_works: true)
  Customer { people: [operator(), agent()] }
}

test "no sequence of requests breaks a rule or panics" (seed: request_search.Seed) {
  request_search.run(with_server, seed, set_up_airport)
}
