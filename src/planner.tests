import time
import ./airport { LifetimeDays, Minimum, Needs, SwitchMinutes }
import ./kiosks { Renewal }
import ./quiet_hours { window, window_between }
import ./samples { MinuteOfDay, Place, airport_needing, day, install, noon }

// Kiosks k0, k1 and so on, which all expire together. North is quiet from 01:00 to 02:00, which is
// six turns.
fn installed_together(count: Int, minimum: Minimum, expires_at: Moment) -> Airport {
  var airport = airport_needing(north: minimum, sk: 0)
  airport.areas["north"].quiet_hours = [window("01:00", "02:00")]
  for number in 0..count {
    install(edit airport, "k{number}", "north", ["SK"], expires_at)
  }

  airport
}

test "kiosks that expire together renew on different nights, with time left to retry" {
  expiry = noon + day * 60
  turns = plan(installed_together(8, 6, expiry), Map(), noon).values()
  expect Set.of(turns.map(turn => time.date(turn.from))).size == 8
  for turn in turns {
    expect turn.in_quiet_hours and time.time_of_day(turn.from).hour == 1
    expect day * 11 <= expiry - turn.from <= day * 23
  }
}

test "busy hours are used only when the quiet ones are full" {
  turns = plan(installed_together(8, 7, noon + day), Map(), noon)
  expect turns.size == 8 and turns.count((_, turn) => turn.in_quiet_hours) == 6
}

type Few = Int where 0 <= it <= 6

test "every slot before the expiry is used, if it's needed" (count: Few, spare: Few, slots: Few) {
  // The slot that begins at noon has begun, so it isn't given out.
  airport = installed_together(count + spare, count, noon + 10m * (slots + 1))
  expect plan(airport, Map(), noon).size == min(count + spare, spare * slots)
}

test "a kiosk that's down takes up the spare" {
  var airport = installed_together(3, 2, noon + day)
  turns = plan(airport, Map(), noon)
  airport.kiosks["k0"].standing = :lacks
  expect turns.size == 3 and plan(airport, turns, noon).is_empty()
}

test "a missed turn is replaced, and the others stay" {
  airport = installed_together(4, 3, noon + day * 10)
  turns = plan(airport, Map(), noon)
  missed = turns["k0"]
  expect plan(airport, turns, missed.start_by() - 1s) == turns
  replanned = plan(airport, turns, missed.start_by())
  expect replanned["k0"].from >= missed.until
  expect ["k1", "k2", "k3"].all(id => replanned[id] == turns[id])
}

test "an urgent kiosk takes the turn of one that can wait" {
  var airport = installed_together(1, 1, noon + day)
  airport.areas["north"].quiet_hours = []
  install(edit airport, "far", "north", [], noon + day * 80)
  turns = plan(airport, Map(), noon)
  airport.areas["north"].minimum = 2
  install(edit airport, "urgent", "north", [], turns["k0"].until)
  replanned = plan(airport, turns, noon)
  expect replanned["urgent"] == turns["k0"] and replanned["k0"].from > turns["k0"].from
}

test "a kiosk that misses its turn in a full plan doesn't take the next one" {
  airport = installed_together(4, 3, noon + 50m)
  turns = plan(airport, Map(), noon)
  replanned = plan(airport, turns, turns["k0"].start_by())
  expect replanned["k1"] == turns["k1"] and replanned["k2"] == turns["k2"]
}

test "a turn moves when the quiet hours do" {
  var airport = installed_together(1, 0, noon + day * 10)
  turns = plan(airport, Map(), noon)
  airport.areas["north"].quiet_hours = [window("22:00", "23:00")]
  expect time.time_of_day(plan(airport, turns, noon)["k0"].from).hour == 22
}

test "a turn before the lead is outside the quiet hours only until a quiet one comes free" {
  // SK can only spare a kiosk in the early afternoon, and the lead begins after that.
  var airport = installed_together(0, 0, noon)
  airport.policy.max_lifetime_days = 3
  install(edit airport, "k0", "north", ["SK"], noon + day * 3)
  airport.airlines["SK"] = Needs {
    minimum: 1,
    quiet_hours: [window("13:00", "15:00")],
    quiet_minimum: 0,
  }

  turns = plan(airport, Map(), noon)
  expect turns["k0"].until == noon + day * 2 + 3h and plan(airport, turns, noon) == turns
  airport.areas["north"].quiet_hours = [window("13:30", "14:00")]
  expect plan(airport, turns, noon)["k0"].from == noon + day * 2 + 90m
}

test "a kiosk may be out of use on the day after the last expiry" {
  expiry = noon + 12h - 1m
  var airport = installed_together(4, 4, expiry)
  airport.areas["north"].quiet_minimum = 0
  if each(false, true) {
    new = Credential { serial: "new", issued_at: expiry - 1m, expires_at: noon + day }
    previous = airport.kiosk("k0").credential()
    airport.kiosks["k0"].standing = :switching(Renewal { previous, new, due_by: expiry + 59m })
  }

  expect plan(airport, Map(), expiry - 1m).is_empty()
}

// ## Quiet hours that hold no whole turn

test "six kiosks get six nights, though no turn fits inside the quiet hours" {
  (switch_minutes, time_zone, quiet_until, starts) = each<(SwitchMinutes, Text, Text, List<Text>)>(
    (45, "UTC", "04:00", ["01:30:00", "03:00:00"]),
    (30, "Asia/Kolkata", "03:00", ["20:00:00", "21:00:00"]),
  )

  var airport = installed_together(6, 2, noon + day * 40)
  airport.policy = Policy { ..airport.policy, switch_minutes, time_zone }
  airport.areas["north"].quiet_hours = [window("02:00", quiet_until)]
  turns = plan(airport, Map(), noon).values()
  expect Set.of(turns.map(turn => time.date(turn.from))).size == 6
  for turn in turns {
    expect starts.has("{time.time_of_day(turn.from)}") and not turn.in_quiet_hours
  }
}

// A turn is 90 minutes, so they begin at 00:00, 01:30, 03:00 and so on.
fn with_long_switch(count: Int, expires_at: Moment, windows: [Window]) -> Airport {
  var airport = installed_together(count, 1, expires_at)
  airport.policy.switch_minutes = 45
  airport.areas["north"].quiet_hours = windows
  airport
}

test "each night's quietest turn is used before any night has a second" {
  windows = each<List<Window>>(
    [window("02:45", "04:00")],
    [window("00:00", "00:10"), window("02:45", "04:00")],
  )
  turns = plan(with_long_switch(6, noon + day * 40, windows), Map(), noon).values()
  expect Set.of(turns.map(turn => time.date(turn.from))).size == 6
  expect turns.all(turn => time.time_of_day(turn.from).hour == 3)
}

test "a turn that's wholly outside moves when a partly quiet one comes free" {
  var airport = with_long_switch(3, noon + day, [window("02:00", "04:00")])
  airport.areas["north"].minimum = 2
  turns = plan(airport, Map(), noon)
  expect turns.values().map(turn => turn.from - noon) == [13h + 30m, 15h, 90m]
  airport.areas["north"].minimum = 1
  _ = airport.kiosks["k0"].withdraw()
  replanned = plan(airport, turns, noon)
  expect replanned["k2"] == turns["k0"] and replanned["k1"] == turns["k1"]
}

test "a partly quiet turn moves when a wholly quiet one comes free" {
  var airport = with_long_switch(2, noon + day * 40, [window("02:00", "04:00")])
  turns = plan(airport, Map(), noon)
  airport.areas["north"].quiet_hours = [window("02:00", "04:30")]
  expect plan(airport, turns, noon).all((_, turn) => turn.in_quiet_hours)
}

// ## Credentials that are longer than the maximum

// Returns the turns before and after the maximum is lowered from 90 days.
fn lower_maximum(edit airport: Airport, days: LifetimeDays) -> (Map<Text, Turn>, Map<Text, Turn>) {
  before = plan(airport, Map(), noon)
  airport.policy.max_lifetime_days = days
  after = plan(airport, before, noon)
  expect plan(airport, after, noon) == after
  (before, after)
}

test "a turn that's early enough for a lower maximum stays" {
  var airport = installed_together(3, 2, noon + day * 89)
  (before, after) = lower_maximum(edit airport, 80)
  expect before == after
}

test "a turn that's brought forward stays as the time passes, and if the maximum goes back up" {
  var airport = installed_together(3, 2, noon + day * 40)
  (_, turns) = lower_maximum(edit airport, 30)
  expect plan(airport, turns, turns["k0"].from) == turns
  airport.policy.max_lifetime_days = 90
  expect plan(airport, turns, noon) == turns
}

test "kiosks that don't fit in the lead get the next free turns, in order of real expiry" {
  // With a maximum of 1 day, the lead is 6 hours, and has two more turns of 2 hours.
  var airport = airport_needing(north: 4, sk: 0)
  airport.policy.switch_minutes = 60
  for days in reverse 41..=45 {
    install(edit airport, "k{days}", "north", [], noon + day * days)
  }

  (_, turns) = lower_maximum(edit airport, 1)
  expect List.filled_by(5, number => turns["k{41 + number}"].from - noon) == [2h, 4h, 6h, 8h, 10h]
}

test "a turn that's brought forward gives way to a kiosk that really expires, and takes none" {
  var airport = airport_needing(north: 2, sk: 0)
  airport.policy.switch_minutes = 60
  for id in ["a", "b", "c"] { install(edit airport, id, "north", [], noon + day * 40) }
  (_, turns) = lower_maximum(edit airport, 1)
  airport.areas["north"].minimum = 3
  install(edit airport, "urgent", "north", [], turns["a"].until)
  replanned = plan(airport, turns, noon)
  expect replanned["urgent"] == turns["a"] and replanned["a"].from == turns["c"].until
  expect replanned["b"] == turns["b"] and replanned["c"] == turns["c"]
}

type Hours = Int where 0 <= it <= 72
data Held { issued_hours_ago: Hours, hours_left: Hours, is_north: Bool }
type Holders = List<Held> where it.size <= 10
type ShortMaximum = Int where 1 <= it <= 4

test "a lower maximum brings turns as far forward as there's room for, and leaves nobody short" (
  holders: Holders,
  earlier_days: ShortMaximum?,  // the maximum of any earlier plan
  days: ShortMaximum,
  north_spare: Few,
  sk_spare: Few,
) {
  in_north = holders.count(it => it.is_north)
  var airport =
    airport_needing(north: max(in_north - north_spare, 0), sk: max(holders.size - sk_spare, 0))
  airport.policy.switch_minutes = 60
  airport.areas["north"].quiet_hours = [window("01:00", "03:00")]
  for number, held in holders {
    expires_at = noon + 1h * (held.hours_left + 1)
    issued_at = noon - 1h * held.issued_hours_ago
    airport.kiosks["k{number}"] = Kiosk {
      area: if held.is_north { "north" } else { "south" },
      airlines: Set.of<Text>(["SK"]),
      standing: :holds(Credential { serial: "s{number}", issued_at, expires_at }),
    }
  }

  airport.policy.max_lifetime_days = earlier_days else days
  var previous = plan(airport, Map(), noon)
  airport.policy.max_lifetime_days = days
  loop {
    turns = plan(airport, previous, noon)
    for number, held in holders {
      turn = turns.get("k{number}") else continue
      expect turn.until <= noon + 1h * (held.hours_left + 1)
      expect can_spare(airport, turns, "k{number}", turn.from)

      // It's later than the maximum and the lead allow only if every turn before it is taken. One
      // that another kiosk has just left is given out by the next plan.
      in_time = noon + max(day * days - 1h * held.issued_hours_ago, 6h * days)
      if turn.until > in_time and turns == previous {
        for slot in 1..(turn.from - noon) / 2h {
          expect not can_spare(airport, turns, "k{number}", noon + 2h * slot)
        }
      }
    }

    if turns == previous { break }
    previous = turns
  }
}

// Whether the kiosk's area and SK can do without it for the 2 hours from then. A kiosk that has no
// turn is out of use for as long from its expiry.
fn can_spare(airport: Airport, turns: Map<Text, Turn>, id: Str, from: Moment) -> Bool {
  cover = airport.kiosks.filter((other_id, other) => {
    out_from = turns.get(other_id)?.from else other.credential()?.expires_at else noon
    other_id != id and (out_from - from).abs() >= 2h
  })

  area = airport.kiosk(id).area
  cover.size >= airport.airlines["SK"].minimum
    and cover.count((_, other) => other.area == area) >= airport.areas[area].minimum
}

// ## Against a count of each turn's quiet minutes

type QuietMinutes = Int where 1 <= it <= 240
data Nightly { place: Place, from: MinuteOfDay, length: QuietMinutes }

fn Nightly.window(self) -> Window { window_between(1m * @from, 1m * (@from + @length)) }

fn Nightly.minutes_in(self, from: Moment, length: Duration) -> Int {
  first = (from + @place.ahead - Moment.epoch()) / 1m
  List.filled_by(length / 1m, minute => (first + minute - @from) % 1_440).count(it => it < @length)
}

test "a turn is as quiet as any that's free, whatever the switch and the quiet hours" (
  switch_minutes: SwitchMinutes,
  night: Nightly,
  count: Few,
  spare: Few,
  expiry_minute: MinuteOfDay,
  was_planned_before: Bool,
) {
  // A maximum of 12 days makes the lead 3.
  expiry = noon + day * 5 + 1m * expiry_minute
  var airport = airport_needing(north: count, sk: 0)
  airport.policy = Policy {
    max_lifetime_days: 12,
    switch_minutes,
    time_zone: night.place.time_zone,
  }

  for number in 0..count + spare { install(edit airport, "k{number}", "north", ["SK"], expiry) }
  previous = if was_planned_before { plan(airport, Map(), noon) } else { Map() }
  airport.areas["north"].quiet_hours = [night.window()]
  turns = plan(airport, previous, noon)
  expect plan(airport, turns, noon) == turns

  length = 2m * switch_minutes
  first = (expiry - day * 3).round_up(length)
  free = List
    .filled_by((expiry - first) / length, number => first + length * number)
    .filter(from => turns.count((_, turn) => turn.from == from) < spare)
    .map(from => (from, night.minutes_in(from, length)))
  for id, turn in turns {
    own = night.minutes_in(turn.from, length)
    expect turn.in_quiet_hours == (1m * own == length)
    for (from, minutes) in free.filter(((_, minutes)) => minutes > own) {
      // It can only be a better part of some other night, or one that isn't worth moving for.
      expect own > 0 and 1m * minutes < length
      expect (from - turn.from).abs() > 12h or previous.get(id)?.from == turn.from
    }
  }
}
