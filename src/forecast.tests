import tasks
import ./kiosks { Credential, Renewal }
import ./planner
import ./renewals
import ./samples { Lull, add_lull, airport_needing, day, install, needed_at, noon }

fn as_planned(airport: Airport) -> Forecast {
  forecast(airport, planner.plan(airport, Map(), noon), noon)
}

test "with a kiosk to spare, an airline only falls short if renewals stop" {
  var airport = airport_needing(north: 0, sk: 2)
  for days in 1..=3 {
    install(edit airport, "k{days}", "north", ["SK"], noon + day * days)
  }

  report = as_planned(airport)
  expect report.first_shortfall is none
  expect report.airlines[0].short_if_renewals_stop_at == noon + day * 2
}

test "an area with nothing to spare lets its kiosks expire, which an airline feels if they coincide" {
  var airport = airport_needing(north: 2, sk: 2)
  (second_expiry, short_at) =
    each<(Moment, Moment?)>((noon + day + 5m, noon + day + 5m), (noon + day * 2, none))
  install(edit airport, "a", "north", ["SK"], noon + day)
  install(edit airport, "b", "north", ["SK"], second_expiry)
  install(edit airport, "c", "south", ["SK"], noon + day * 3)
  report = as_planned(airport)
  expect report.areas[0].short_at == noon + day
  expect report.first_shortfall?.at == short_at
}

test "the airline that falls short first is named" {
  var airport = airport_needing(north: 0, sk: 1)
  airport.airlines["DY"].minimum = 1
  install(edit airport, "a", "north", ["SK"], noon + day * 2)
  install(edit airport, "b", "north", ["DY"], noon + day)
  expect as_planned(airport).first_shortfall == Shortfall { airline: "DY", at: noon + day }
  _ = airport.kiosks["a"].withdraw()
  expect as_planned(airport).first_shortfall == Shortfall { airline: "SK", at: noon }
}

test "a kiosk that's renewed just after it expired isn't counted on to come back" {
  var airport = airport_needing(north: 0, sk: 1)
  install(edit airport, "a", "north", ["SK"], noon + 500ms)
  install(edit airport, "b", "north", ["SK"], noon + 1h)
  now = noon + 700ms
  renewal = renewals.start(airport, "a", airport.kiosk("a"), none, "new", :agent, now)
  airport.kiosks["a"].standing = :switching(renewal)
  expect forecast(airport, Map(), now).first_shortfall?.at == noon + 1h
}

test "a turn that can't be used doesn't hide an expiry" {
  var airport = airport_needing(north: 0, sk: 1)
  install(edit airport, "a", "north", ["SK"], noon + 1h)
  from = each(noon - 1h, noon + 2h)
  turn = Turn { from, until: from + 10m, in_quiet_hours: true }
  expect forecast(airport, Map.of_pairs([("a", turn)]), noon).first_shortfall?.at == noon + 1h
}

// ## Against a count of each minute

type Few = Int where 0 <= it <= 3
type Minutes = Int where 0 <= it <= 120

// `recovering` is a switch that began when the kiosk had no valid credential.
type Condition = working | switching | recovering | overdue | lacking | withdrawn | out_of_order

data Drawn {
  is_north: Bool,
  serves_sk: Bool,
  serves_dy: Bool,
  minutes_left: Minutes,
  trouble: Condition?,  // none is `working` too, so that most kiosks are
  due_in: Few,          // and one more minute, if it's switching
  has_failed: Bool,
}

type Fleet = List<Drawn> where it.size <= 12

fn Drawn.condition(self) -> Condition { @trouble else :working }
fn Drawn.expiry(self) -> Moment { noon + 1m * @minutes_left }
fn Drawn.due_by(self) -> Moment { noon + 1m * (@due_in + 1) }

fn Drawn.is_in(self, group: Str) -> Bool {
  match group {
    "north" => @is_north
    "south" => not @is_north
    "SK" => @serves_sk
    else => @serves_dy
  }
}

fn Drawn.add_to(self, edit airport: Airport, id: Str) {
  airlines: List<Text> = ["SK", "DY"]
  area = if @is_north { "north" } else { "south" }
  install(edit airport, id, area, airlines.filter(name => @is_in(name)), @expiry())
  edit kiosk = airport.kiosks[id]
  kiosk.failed_renewals = if @has_failed { 1 } else { 0 }
  new = Credential { serial: "new-{id}", issued_at: noon - 1m, expires_at: noon + day * 60 }
  renewal = Renewal { previous: kiosk.credential(), new, due_by: @due_by() }
  expired = Credential { serial: "old-{id}", issued_at: noon - day, expires_at: noon - 1m }
  match @condition() {
    :working => {}
    :switching => kiosk.standing = :switching(renewal)
    :recovering => {
      previous = if @minutes_left % 2 == 0 { some(expired) } else { none }
      kiosk.standing = :switching(Renewal { ..renewal, previous })
    }
    :overdue => kiosk.standing = :switching(Renewal { ..renewal, due_by: noon - 1m * @due_in })
    :lacking => kiosk.standing = :lacks
    :withdrawn => kiosk.standing = :withdrawn
    :out_of_order => {
      kiosk.is_out_of_order = true
      if @minutes_left % 2 == 0 { kiosk.standing = :switching(renewal) }
    }
  }
}

fn Drawn.works_unrenewed(self, at: Moment) -> Bool { @condition() is :working and at < @expiry() }

fn Drawn.is_stuck(self) -> Bool {
  match @condition() {
    :overdue => true
    :working | :switching => @has_failed and @minutes_left == 0
    :recovering | :lacking => @has_failed
    :withdrawn | :out_of_order => false
  }
}

fn Drawn.works_as_planned(self, turn: Turn?, at: Moment) -> Bool {
  if @condition() is :switching { return at >= @due_by() }
  if not @works_unrenewed(noon) { return false }
  if turn is some(own) {
    not (own.from <= at < own.until)
  } else {
    not (@expiry() <= at < @expiry() + 10m)
  }
}

fn counted(fleet: Fleet, turns: Map<Text, Turn>, id: Str, needs: Needs) -> GroupForecast {
  members = List.filled_by(fleet.size, number => number).filter(number => fleet[number].is_in(id))
  minutes = List.filled_by(180, minute => noon + 1m * minute)
  GroupForecast {
    id,
    minimum: needs.minimum,
    minimum_now: needed_at(needs, noon),
    paused_by: members
      .filter(number => needs.quiet_minimum is not none and fleet[number].is_stuck())
      .map(number => "k{number}")
      .sorted(),
    in_use: members.count(number => fleet[number].works_unrenewed(noon)),
    short_at: minutes.first_where(at => {
      members.count(number => fleet[number].works_as_planned(turns.get("k{number}"), at))
        < needed_at(needs, at)
    }),
    short_if_renewals_stop_at: minutes.first_where(at => {
      members.count(number => fleet[number].works_unrenewed(at)) < needed_at(needs, at)
    }),
  }
}

test "every line of the forecast is exact, whatever state the kiosks are in" (
  north: Few,
  south: Few,
  sk: Few,
  dy: Few,
  fleet: Fleet,
  north_lull: Lull?,
  sk_lull: Lull?,
  dy_lull: Lull?,
) {
  var airport = airport_needing(north, sk)
  airport.areas["south"].minimum = south
  airport.airlines["DY"].minimum = dy
  add_lull(edit airport.areas["north"], north_lull)
  add_lull(edit airport.airlines["SK"], sk_lull)
  add_lull(edit airport.airlines["DY"], dy_lull)
  for number, drawn in fleet { drawn.add_to(edit airport, "k{number}") }
  turns = planner.plan(airport, Map(), noon)
  report = forecast(airport, turns, noon)
  expect report.areas == airport.areas.map((id, needs) => counted(fleet, turns, id, needs))
  expect report.airlines == airport.airlines.map((id, needs) => counted(fleet, turns, id, needs))
  first = report.airlines
    .filter(line => line.short_at is not none)
    .min_by(line => line.short_at else noon)
  expect report.first_shortfall?.at == first?.short_at
    and report.first_shortfall?.airline == first?.id

  // No turn takes a kiosk from a group that's then short, counting those that are already out.
  for number, drawn in fleet {
    turn = turns.get("k{number}") else continue
    expect drawn.works_unrenewed(turn.until - 1s)
    for line in (report.areas + report.airlines).filter(line => drawn.is_in(line.id)) {
      needs = airport.areas.get(line.id) else airport.airlines[line.id]
      for minute in 0..10 {
        at = turn.from + 1m * minute
        minimum = if line.paused_by.is_empty() { needed_at(needs, at) } else { line.minimum }
        expect minimum <= List
          .filled_by(fleet.size, other => other)
          .count(
            other => fleet[other].is_in(line.id)
              and fleet[other].works_as_planned(turns.get("k{other}"), at)
          )
      }
    }
  }
}

// Up to fifty years either way.
type ClockError = Int where -18_000 <= it <= 18_000

test "planning and forecasting are cheap, whatever the clock shows" (
  north: Few,
  sk: Few,
  fleet: Fleet,
  days: ClockError,
  north_lull: Lull?,
  sk_lull: Lull?,
) {
  var airport = airport_needing(north, sk)
  add_lull(edit airport.areas["north"], north_lull)
  add_lull(edit airport.airlines["SK"], sk_lull)
  for number, drawn in fleet { drawn.add_to(edit airport, "k{number}") }
  previous = planner.plan(airport, Map(), noon)
  now = noon + day * days
  turns = tasks.isolated(limits: tasks.Limits { memory: 4 << 20 }, () => {
    planned = planner.plan(airport, previous, now)
    _ = forecast(airport, planned, now)
    planned
  })

  expect turns.all((_, turn) => now < turn.start_by())
}
