// How an area's turns are spread over the nights, through the real server. All dates are in 2027,
// and times are in UTC.
import json
import server/scenarios { day }
import ./main { operator, with_server }
import ./scenes { june, move_to, put, restart, turn_of }

with scenarios

const six: List<Text> = ["a", "b", "c", "d", "e", "f"]

fn put_north(minimum: Int) { put("/areas/north", "\{\"minimum\":{minimum},{nightly}}") }

const nightly = `"quiet_hours":[{"from":"01:00","to":"04:00"}]`

fn add_kiosk(id: Str, issued_at: Moment, lifetime: Duration) {
  credential = json.object()
    .put("serial", "first-{id}")
    .put("issued_at", issued_at)
    .put("expires_at", issued_at + lifetime)
  kiosk = json.object().put("id", id).put("area", "north").put("airlines", List<Text>())
  expect operator().post("/kiosks", kiosk.object("credential", credential).finish()).status() == 201
}

// When each of these kiosks' turns begins.
fn quiet_turns(ids: [Text]) -> List<Moment> {
  ids.map(id => {
    turn = turn_of(id) else panic("it has a turn")
    expect turn.in_quiet_hours
    turn.from
  })
}

// The days of those turns, in order, with 1 for 1 June.
fn nights(ids: [Text]) -> List<Int> { quiet_turns(ids).map(day_of).sorted() }

fn day_of(at: Moment) -> Int { 1 + (at - june(1, "00:00")) / day }

const august_8 = 30 + 31 + 8

test "kiosks that were installed ten minutes apart get a night each" {
  with_server(() => {
    move_to(june(1, "18:00"))
    if each(true, false) { put_north(2) } else { put("/areas/north", `{"minimum":2}`) }
    for number, id in six { add_kiosk(id, june(1, "13:00") + 10m * number, day * 90) }
    expect nights(six) == List.filled_by(6, number => august_8 + number)
    planned = quiet_turns(six)
    restart()
    expect quiet_turns(six) == planned
  })
}

test "a bank of 24 that was installed in a day has two turns on each of twelve nights" {
  with_server(() => {
    move_to(june(1, "18:00"))
    put_north(16)
    ids = List.filled_by(24, number => "k{number}")
    for number, id in ids { add_kiosk(id, june(1, "09:00") + 20m * number, day * 90) }
    expect nights(ids) == List.filled_by(24, number => august_8 + number / 2)
  })
}
