// These tests run the real server on a simulated network, disk and clock.
import server/scenarios { TestClient, anonymous, as_user, kill, start }

with scenarios

pub fn with_server(scene: fn()) {
  settings = ["OPERATOR_TOKENS=olga:olga-token-0123456789", "AGENT_TOKENS=bot:bot-token-0123456789"]
  scenarios.run(main, settings: settings, scene)
}

fn signed_in(name: Str) -> TestClient {
  as_user(name).with_header("authorization", "Bearer {name}-token-0123456789")
}

pub fn operator() -> TestClient { signed_in("olga") }
pub fn agent() -> TestClient { signed_in("bot") }

test "only an operator can enter an area, and it survives a crash" {
  with_server(() => {
    expect anonymous().put("/areas/north", `{"minimum":2}`).status() == 401
    expect signed_in("eve").put("/areas/north", `{"minimum":2}`).status() == 401
    expect agent().put("/areas/north", `{"minimum":2}`).status() == 403
    expect operator().put("/areas/north", `{"minimum":2}`).status() == 200
    kill()
    start([])
    expect agent().get("/areas").int_at("areas.0.minimum") == 2
  })
}
