// Runs small generated airports through time, and judges them by counting kiosks the plain way.
import ./airport { Airport, Minimum }
import ./forecast { forecast }
import ./kiosks { Kiosk, Turn }
import ./planner { plan }
import ./quiet_hours { window }
import ./renewals { Starter }
import ./samples { Lull, add_lull, airport_needing, day, install, needed_at, noon }

type Few = Int where 0 <= it <= 3
type Minutes = Int where 0 <= it <= 120
data Installed { is_north: Bool, serves_sk: Bool, minutes_left: Minutes }
type Fleet = List<Installed> where it.size <= 12
data Lulls { north: Lull?, sk: Lull? }

// Its credentials all end within two hours, so turns are scarce.
fn crowded(north: Few, sk: Few, fleet: Fleet, lulls: Lulls) -> Airport {
  var airport = airport_needing(north, sk)
  airport.areas["north"].quiet_hours = [window("12:25", "13:00")]
  add_lull(edit airport.areas["north"], lulls.north)
  add_lull(edit airport.airlines["SK"], lulls.sk)
  for number, kiosk in fleet {
    area = if kiosk.is_north { "north" } else { "south" }
    airline = if kiosk.serves_sk { "SK" } else { "DY" }
    install(edit airport, "k{number}", area, [airline], noon + 1m * kiosk.minutes_left)
  }

  airport
}

fn valid_until(kiosk: Kiosk) -> Moment {
  if kiosk.standing is :holds(credential) { credential.expires_at } else { Moment.epoch() }
}

// Returns whether north and SK are short at a moment, given which kiosks are in use.
fn are_short(airport: Airport, at: Moment, is_in_use: fn(Str, Kiosk) -> Bool) -> (Bool, Bool) {
  north = airport.kiosks.count((id, kiosk) => kiosk.area == "north" and is_in_use(id, kiosk))
  sk = airport.kiosks.count((id, kiosk) => kiosk.airlines.has("SK") and is_in_use(id, kiosk))
  (north < needed_at(airport.areas["north"], at), sk < needed_at(airport.airlines["SK"], at))
}

fn leaves_short(
  airport: Airport,
  out: Kiosk,
  at: Moment,
  is_in_use: fn(Str, Kiosk) -> Bool,
) -> Bool {
  (north, sk) = are_short(airport, at, is_in_use)
  (north and out.area == "north") or (sk and out.airlines.has("SK"))
}

fn is_in_use_by_plan(kiosk: Kiosk, turn: Turn?, at: Moment) -> Bool {
  expiry = valid_until(kiosk)
  if expiry <= noon { return false }
  if turn is some(own) {
    not (own.from <= at < own.until)
  } else {
    not (expiry <= at < expiry + 10m)
  }
}

test "a plan is safe and stable, and its forecast is exact" (
  north: Few,
  sk: Few,
  fleet: Fleet,
  lulls: Lulls,
) {
  airport = crowded(north, sk, fleet, lulls)
  turns = plan(airport, Map(), noon)
  expect plan(airport, turns, noon) == turns

  var sk_short_at: Moment? = none
  for minute in reverse 0..180 {
    at = noon + 1m * minute
    (_, is_short) =
      are_short(airport, at, (id, kiosk) => is_in_use_by_plan(kiosk, turns.get(id), at))
    if is_short { sk_short_at = at }
    for out, turn in turns {
      if not (turn.from <= at < turn.until) { continue }
      expect at < valid_until(airport.kiosk(out))
      expect not leaves_short(
        airport,
        airport.kiosk(out),
        at,
        (id, kiosk) => is_in_use_by_plan(kiosk, turns.get(id), at),
      )
    }
  }

  expect forecast(airport, turns, noon).first_shortfall?.at == sk_short_at
}

test "a kiosk is left without a turn only if every slot would leave someone short" (
  north: Few,
  sk: Few,
  fleet: Fleet,
  lulls: Lulls,
) {
  airport = crowded(north, sk, fleet, lulls)
  turns = plan(airport, Map(), noon)
  for out, kiosk in airport.kiosks {
    if turns.has(out) { continue }
    for slot in 1..(valid_until(kiosk) - noon) / 10m {
      from = noon + 10m * slot

      // A kiosk that's out for part of a slot is booked for all of it.
      minutes = List.filled_by(10, minute => from + 1m * minute)
      expect minutes.any(at => leaves_short(airport, kiosk, at, (id, other) => {
        id != out and minutes.all(it => is_in_use_by_plan(other, turns.get(id), it))
      }))
    }
  }
}

// The airport as a routine start has to see it, with no quiet minimum where a kiosk is stuck.
fn with_pauses(airport: Airport, now: Moment) -> Airport {
  var paused = copy airport
  for _, kiosk in airport.kiosks {
    is_stuck = match kiosk.standing {
      :withdrawn => false
      :switching(renewal) if renewal.due_by <= now => true
      else => kiosk.failed_renewals > 0 and (kiosk.credential()?.expires_at else now) <= now
    }

    if not is_stuck { continue }
    paused.areas[kiosk.area].quiet_minimum = none
    for name in kiosk.airlines { paused.airlines[name].quiet_minimum = none }
  }

  paused
}

type Luck = works | fails_safely | fails_badly | no_show | hangs | is_withdrawn
type EarlyMinutes = List<Minutes> where it.size <= 3

// Every minute, the agent tries to start every kiosk, and reports on those that are due. In a few
// minutes, it's an operator who tries to start them early.
test "whatever goes wrong, no routine start leaves anyone short" (
  north: Few,
  sk: Few,
  fleet: Fleet,
  luck: List<Luck>,
  early_minutes: EarlyMinutes,
  lulls: Lulls,
) {
  var airport = crowded(north, sk, fleet, lulls), turns = Map<Text, Turn>(), step = 0
  for minute in 0..130 {
    now = noon + 1m * minute
    for id in airport.kiosks.keys() {
      step += 1
      fate = if luck.is_empty() { Luck.works } else { luck[step % luck.size] }
      var kiosk = copy airport.kiosk(id)
      if kiosk.standing is :switching(renewal) {
        if now + 1m < renewal.due_by { continue }
        serial = copy renewal.new.serial
        match fate {
          :works => renewals.complete(edit kiosk, serial, now)
          :fails_safely | :fails_badly =>
            renewals.record_failure(edit kiosk, serial, fate is :fails_safely, now)
          :is_withdrawn => { _ = kiosk.withdraw() }
          :no_show | :hangs => {}
        }
      } else if fate is not :no_show {
        starter: Starter = if early_minutes.any(it => it == minute) {
          :operator_early
        } else {
          :agent
        }

        renewal = renewals.start(
          airport,
          id,
          kiosk,
          turns.get(id),
          "s{step}",
          starter,
          now,
        ) catch _ {
          // The plan never offers a turn that's then refused.
          expect turns.get(id)?.is_open(now) != true
          continue
        }

        is_routine = now < valid_until(kiosk)
        paused = with_pauses(airport, now)
        for at in List.filled_by(6, minutes => now + 1m * minutes) {
          expect not is_routine or not leaves_short(paused, kiosk, at, (other_id, other) => {
            other_id != id and at < valid_until(other)
          })
        }

        kiosk.standing = :switching(renewal)
      }

      airport.kiosks[id] = kiosk
      turns = plan(airport, turns, now)
    }

    turns = plan(airport, turns, now + 1m)
  }
}

test "faulty credentials cost an area one kiosk, however low its quiet minimum is" {
  var airport = airport_needing(north: 18, sk: 0), turns = Map<Text, Turn>()
  airport.areas["north"].quiet_hours = [window("01:00", "04:00")]
  airport.areas["north"].quiet_minimum = 2
  for number in 0..18 {
    install(edit airport, "k{number}", "north", [], noon + day * 5)
  }

  is_reported = each(false, true)
  for step in 0..day * 4 / 5m {
    now = noon + 5m * step
    turns = plan(airport, turns, now)
    for id, turn in turns {
      if not turn.is_open(now) { continue }
      renewal = renewals.start(airport, id, airport.kiosk(id), turn, "new-{id}", :agent, now)
      airport.kiosks[id].standing = :switching(renewal)
      if is_reported {
        renewals.record_failure(edit airport.kiosks[id], "new-{id}", false, now)
      }
    }
  }

  expect airport.kiosks.count((_, kiosk) => kiosk.status(noon + day * 4) is :in_use) == 17
}

test "over two years, kiosks that were installed together stay apart and never expire" {
  var airport = airport_needing(north: 8, sk: 4), turns = Map<Text, Turn>(), now = noon, renewed = 0
  airport.areas["north"].quiet_hours = [window("01:00", "04:00")]
  for number in 0..10 {
    airline = if number % 2 == 0 { "SK" } else { "DY" }
    install(edit airport, "k{number}", "north", [airline], noon + day * 20)
  }

  while now < noon + day * 730 {
    turns = plan(airport, turns, now)
    expect turns.size == 10 and turns.all((_, turn) => turn.in_quiet_hours)
    next = turns.entry_list().min_by(entry => entry.value.from) else panic("there are turns")
    (id, turn) = (next.key, next.value)
    now = turn.from
    expect airport.kiosks.all((_, kiosk) => now < valid_until(kiosk))
    renewal = renewals.start(airport, id, airport.kiosk(id), turn, "s{renewed}", :agent, now)
    airport.kiosks[id].standing = :switching(renewal)
    turns = plan(airport, turns, now)
    renewals.complete(edit airport.kiosks[id], renewal.new.serial, now)
    renewed += 1

    expiries = airport.kiosks.map((_, kiosk) => valid_until(kiosk)).sorted()
    if renewed >= 10 {
      for i in 1..10 { expect expiries[i] - expiries[i - 1] >= day * 2 }
    }
  }

  // Ten kiosks that were renewed every 55 days would take this many.
  expect renewed <= 140
}
