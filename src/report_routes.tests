import server/scenarios { day, set_disk_fault, wait }
import ./main { agent, operator, with_server }
import ./scenes {
  add_kiosks, begin, moment_at, report_failure, report_success, set_minimums, turns,
  wait_for_next_turn,
}

with scenarios

test "the forecast follows a failed renewal, its repair and a withdrawal" {
  with_server(() => {
    set_minimums(area: 0, airline: 2)
    expiry = Clock.now().round_down(1s) + day * 3
    add_kiosks(3, expiry)
    expect agent().get("/forecast").json_at("first_shortfall") == "null"

    _ = report_failure(begin(wait_for_next_turn()), old_credential_works: false)
    expect moment_at(agent().get("/forecast"), "first_shortfall.at") == expiry

    // A retry isn't counted on until it has worked.
    retry = begin("k0")
    expect moment_at(agent().get("/forecast"), "first_shortfall.at") == expiry
    _ = report_success(retry)
    expect agent().get("/forecast").json_at("first_shortfall") == "null"

    for id in ["k1", "k2"] { _ = operator().post("/kiosks/{id}/withdraw", "") }
    report = agent().get("/forecast")
    expect report.text_at("first_shortfall.airline") == "SK"
    expect report.is_time_near("first_shortfall.at", 0s)
    expect report.int_at("airlines.0.in_use") == 1
  })
}

test "the plan and the forecast move on from missed turns, even if a new plan can't be saved" {
  with_server(() => {
    set_minimums(area: 0, airline: 1)
    add_kiosks(2, Clock.now() + day * 10)
    last_turn_ends = turns()[1].until
    set_disk_fault(:full)
    wait(last_turn_ends + 1m - Clock.now())  // so that no slot begins during the next request
    expect turns()[0].from > Clock.now()
    expect agent().get("/forecast").json_at("first_shortfall") == "null"
  })
}
