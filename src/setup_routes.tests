import server/scenarios
import ./main { operator, with_server }

with scenarios

test "an area needs a plain id and a minimum that isn't negative" {
  with_server(() => {
    expect operator().put("/areas/north", `{"minimum":-1}`).status() == 400
    expect operator().put("/areas/north", `{}`).status() == 400
    expect operator().put("/areas/a%20b", `{"minimum":1}`).status() == 404
    expect operator().get("/areas").int_at("areas.size") == 0
  })
}
