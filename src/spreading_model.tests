// Runs one generated area, and judges each new turn by a plain count of who renews on each night.
// It works out the nights and the lead for itself, and shares no code with the planner.
import ./airport { Airport, LifetimeDays, Needs, Policy, SwitchMinutes }
import ./kiosks { Turn }
import ./planner { plan }
import ./quiet_hours { Span, Window, window_between }
import ./renewals
import ./samples { MinuteOfDay, Place, airport_needing, day, install, noon }

table Switch | minutes: SwitchMinutes {
  usual      | 5
  odd        | 7
  long       | 45
}

table Maximum | days: LifetimeDays {
  month       | 30
  fortnight   | 14
  three_days  | 3
  one_day     | 1
}

table Quiet   | length: Duration {
  three_hours | 3h
  one_hour    | 1h
  long        | 11h
  always      | 24h  // The area has no quiet hours, so each day is a night.
}

data Setting { place: Place, switch: Switch, maximum: Maximum, quiet: Quiet, from: MinuteOfDay }

fn Setting.windows(self) -> List<Window> {
  if @quiet is :always { [] } else { [window_between(1m * @from, 1m * @from + @quiet.length)] }
}

fn Setting.turn_length(self) -> Duration { 2m * @switch.minutes }

// The last night that begins before the turn from this moment ends.
fn Setting.night_of(self, from: Moment) -> Span {
  offset = (if @quiet is :always { 0m } else { 1m * @from }) - @place.ahead
  begins = (from + @turn_length() - 1m - offset).round_down(day) + offset
  Span { from: begins, until: begins + @quiet.length }
}

// How much of the turn that has this moment in it is in the night.
fn Setting.overlap(self, at: Moment, night: Span) -> Duration {
  from = at.round_down(@turn_length())
  max(min(from + @turn_length(), night.until) - max(from, night.from), 0s)
}

type Stage = before_lead | first_half | second_half
type Quietness = wholly | partly | outside

// A turn that a kiosk could be given.
data Choice {
  from: Moment,
  night: Moment,
  stage: Stage,
  quietness: Quietness,
  renewing: Int,      // how many of the area renew that night
  own_renewals: Int,  // how often this kiosk has already been renewed in it
}

// Of the quiet turns before the lead, the least is the best.
fn Choice.rank(self) -> (Int, Int, Duration, Moment) {
  (@own_renewals, @renewing, noon - @night, @from)
}

type Area {
  setting: Setting,
  airport: Airport,
  now: Moment = noon,
  turns: Map<Text, Turn> = Map(),
  switches: List<(Text, Moment)> = [],  // the kiosk and the time of each start and each report
  successes: List<(Text, Moment)> = [],
}

fn Area.new(setting: Setting) -> Area {
  var airport = airport_needing(north: 0, sk: 0)
  airport.areas["north"].quiet_hours = setting.windows()
  airport.policy = Policy {
    max_lifetime_days: setting.maximum.days,
    switch_minutes: setting.switch.minutes,
    time_zone: setting.place.time_zone,
  }

  Area { setting, airport }
}

fn Area.expiry(self, id: Str) -> Moment {
  @airport.kiosk(id).credential()?.expires_at else panic("it has a credential")
}

// `others` says when each of the other kiosks is to be renewed.
fn Area.choice(self, id: Str, from: Moment, others: Map<Text, Moment>) -> Choice {
  (expiry, length) = (@expiry(id), @setting.turn_length())
  lead = max(expiry - 6h * @setting.maximum.days, @now.round_down(length) + length)
  night = @setting.night_of(from)
  quiet = @setting.overlap(from, night)
  var renewing = Set<Text>()
  for (other, at) in @switches + others.map((other, at) => (other, at)) {
    is_own_failure = other == id and @airport.kiosk(id).failed_renewals > 0
    if @setting.overlap(at, night) > 0s and not is_own_failure { renewing.add(other) }
  }

  Choice {
    from,
    night: night.from,
    stage: if from < lead {
      :before_lead
    } else if from - lead < expiry - from {
      :first_half
    } else {
      :second_half
    },
    quietness: if quiet == length { :wholly } else if quiet > 0s { :partly } else { :outside },
    renewing: renewing.size,
    own_renewals: @successes.count(
      ((other, at)) => other == id and @setting.overlap(at, night) > 0s
    ),
  }
}

fn Area.judge(self, id: Str, turn: Turn, others: Map<Text, Moment>) {
  length = @setting.turn_length()
  first = @now.round_down(length) + length
  needs_none = @airport.areas["north"].minimum == 0
  free = List
    .filled_by((@expiry(id) - first) / length, number => first + length * number)
    .filter(from => needs_none or others.all((_, at) => (at - from).abs() >= length))
    .map(from => @choice(id, from, others))
  chosen = @choice(id, turn.from, others)
  if chosen.stage is :before_lead {
    for other in free.filter(it => it.quietness is :wholly and it.own_renewals < 2) {
      expect chosen.quietness is :wholly and other.stage is :before_lead
      expect chosen.rank() <= other.rank()
    }

    return
  }

  if chosen.quietness is :outside { return }

  // A partly quiet night is in the half that has its first free turn, though a later may be
  // quieter.
  opening = free.first_where(it => it.night == chosen.night and it.stage is not :before_lead)
  stage = if chosen.quietness is :partly { opening?.stage else chosen.stage } else { chosen.stage }
  for other in free.filter(it => it.stage == stage and it.quietness == chosen.quietness) {
    expect chosen.renewing <= other.renewing
  }
}

// Kiosks choose in order of expiry, and each sees the turns that the others have by then.
fn Area.replan(edit self) {
  turns = plan(@airport, @turns, @now)
  var in_use = List<Text>(), others = Map<Text, Moment>()
  for id, kiosk in @airport.kiosks {
    if kiosk.standing is :switching(renewal) { others[id] = max(renewal.due_by, @now) }
    if kiosk.status(@now) is not :in_use { continue }
    in_use.push(id)
    if @turns.get(id) is some(turn) and @now < turn.start_by() { others[id] = turn.from }
  }

  for id in in_use.sorted_by(id => @expiry(id)) {
    was = others.swap_remove(id)
    if turns.get(id) is some(turn) and was != turn.from { @judge(id, turn, others) }
    others[id] = turns.get(id)?.from else @expiry(id)
  }

  @turns = turns
}

// How many minutes ago each kiosk's credential was issued.
type Ages = List<MinuteOfDay> where it.size <= 8

fn Area.enter(edit self, ages: Ages) {
  for number, age in ages {
    install(edit @airport, "k{number}", "north", [], noon - 1m * age + day * @setting.maximum.days)
    @replan()
  }
}

// How many kiosks the area can do without.
type Spare = all | one | all_at_night | one_at_night

fn Area.set_minimums(edit self, spare: Spare) {
  count = @airport.kiosks.size
  lower = if spare is :all | :all_at_night { 0 } else { max(count - 1, 0) }
  quiet_hours = @setting.windows()
  @airport.areas["north"] = if spare is :all | :one or quiet_hours.is_empty() {
    Needs { minimum: lower, quiet_hours }
  } else {
    Needs { minimum: count, quiet_hours, quiet_minimum: lower }
  }

  @replan()
}

type Report = works | fails_safely | fails_and_is_mended
data Outcome { report: Report, is_late: Bool }
type Outcomes = List<Outcome> where it.size <= 10

fn Area.renew(edit self, id: Str, outcome: Outcome) {
  serial = "s{@switches.size}"

  // A turn that didn't keep the minimums would be refused here.
  renewal =
    renewals.start(@airport, id, @airport.kiosk(id), @turns.get(id), serial, :operator, @now)
  @airport.kiosks[id].standing = :switching(renewal)
  @switches.push((id, @now))
  @replan()

  @now = renewal.due_by + if outcome.is_late { 1m } else { -1m }
  @switches.push((id, @now))
  @replan()
  if outcome.report is :works {
    renewals.complete(edit @airport.kiosks[id], serial, @now)
    @successes.push((id, @now))
  } else {
    renewals.record_failure(edit @airport.kiosks[id], serial, outcome.report is :fails_safely, @now)
  }

  @replan()
  if outcome.report is :fails_and_is_mended {
    @renew(id, Outcome { report: :works, is_late: false })
  }
}

// A kiosk that has no turn is renewed as soon as it expires.
fn Area.renew_next(edit self, outcome: Outcome) {
  due = @airport.kiosks.keys()
    .map(id => (@turns.get(id)?.from else @expiry(id), @turns.has(id), id))
  (at, _, next) = due.min() else return
  @now = max(@now, at)
  @renew(next, outcome)
}

fn run(setting: Setting, ages: Ages, spare: Spare, outcomes: Outcomes) {
  var area = Area.new(setting)
  area.enter(ages)
  area.set_minimums(spare)
  for outcome in outcomes { area.renew_next(outcome) }
}

test "a new quiet turn takes a night on which the fewest of the area renew" (
  setting: Setting,
  ages: Ages,
  spare: Spare,
  outcomes: Outcomes,
) {
  run(setting, ages, spare, outcomes)
}

test "a turn before the lead is quiet, on the emptiest night, and not where it has just renewed" (
  drawn: Setting,
  ages: Ages,
  outcomes: Outcomes,
) {
  maximum = each<Maximum>(:three_days, :one_day)
  run(Setting { ..drawn, maximum }, ages, each<Spare>(:all_at_night, :one_at_night), outcomes)
}

test "a night whose first-half turn is taken gets no second while a later night is empty" {
  setting = Setting { place: :india, switch: :long, maximum: :fortnight, quiet: :one_hour, from: 1 }
  run(setting, [0, 0, 0, 0, 0, 0, 0], :one, [
    Outcome { report: :fails_and_is_mended, is_late: false },
  ])
}
