// Sends generated requests to the real server, with power cuts between them, and compares what it
// then says with a plain record of what it acknowledged. This covers what the proofs don't: that
// each route passes on what it was sent, and saves and shows the answer.
import json
import server/scenarios { Reply, day, move_clock, power_loss, start, wait }
import ./kiosks { Credential }
import ./main { agent, operator, with_server }
import ./scenes { is_valid, moment_at, post_kiosk, set_minimums, turn_of, turns }

with scenarios

type Id = a | b | c

// It picks one of the serials that have been seen, counting back from the newest.
type Pick = Int where 0 <= it <= 3

type Minutes = Int where 4 <= it <= 600

type Action =
  | renew(Id)
  | renew_next  // in its turn
  | renew_as_operator(Id)
  | renew_early(Id)
  | keep_failing(Id)  // three more times, if it may
  | complete(Id)
  | fail_renewal(Id, old_credential_works: Bool)
  | withdraw(Id)
  | reinstate(Id)
  | enter_again(Id, Pick, keeps_dates: Bool)  // after removing it
  | wait_minutes(Minutes)
  | wait_days
  | lose_power

type Actions = List<Action> where it.size <= 14

data Entered { held: Text? = none, pending: Text? = none, is_withdrawn: Bool = false }
data Life { issued_at: Moment, expires_at: Moment }

type Asker = agent | operator | operator_early

// A start that got 201, and the idempotency key that it was sent with.
data Start { kiosk: Text, key: Text, by: Asker, serial: Text, at: Moment, reply: Text }

type Model {
  kiosks: Map<Text, Entered> = Map(),
  lives: Map<Text, Life> = Map(),  // by serial
  withdrawn: Set<Text> = Set(),
  starts: List<Start> = [],
  failures: Map<Text, Int> = Map(),  // by kiosk
  waits: Map<Text, Moment> = Map(),  // by kiosk
}

// Of the three kiosks, SK needs this many.
const minimum = 2

fn Model.is_in_use(self, kiosk: Entered, at: Moment) -> Bool {
  kiosk.pending is none and kiosk.held is some(serial) and at < @lives[serial].expires_at
}

fn Model.is_held(self, serial: Str) -> Bool {
  @kiosks.any((_, kiosk) => kiosk.held == serial or kiosk.pending == serial)
}

fn Model.retry_at(self, id: Str, now: Moment) -> Moment? {
  at = try @waits.get(id)
  if now < at { at } else { none }
}

fn Model.enter(edit self, id: Str, serial: Str, life: Life) {
  is_allowed =
    not @is_held(serial) and not @withdrawn.has(serial) and (@lives.get(serial) else life) == life
  reply =
    post_kiosk(id, Credential { serial, issued_at: life.issued_at, expires_at: life.expires_at })
  expect reply.status() == if is_allowed { 201 } else { 409 }
  if is_allowed {
    @kiosks[id] = Entered { held: serial }
    @lives[serial] = life
    @failures[id] = 0
    _ = @waits.swap_remove(id)
  }
}

fn Model.renew(edit self, id: Str, is_its_turn: Bool, by: Asker = :agent) {
  now = Clock.now()
  key = "start-{@starts.size}"
  reply = begin_once(id, key, by)
  kiosk = @kiosks.get(id) else {
    expect reply.status() == 404
    return
  }

  cover = @kiosks.count((other_id, other) => other_id != id and @is_in_use(other, now + 5m))
  is_allowed = kiosk.pending is none
    and not kiosk.is_withdrawn
    and (not @is_in_use(kiosk, now) or (is_its_turn or by is :operator_early) and cover >= minimum)
    and (by is not :agent or @retry_at(id, now) is none)
  expect reply.status() == if is_allowed { 201 } else { 409 }
  if not is_allowed { return }

  serial = reply.text_at("renewal.credential.serial")
  life = life_at(reply, "renewal.credential")
  expect not @lives.has(serial) and day * 45 <= life.expires_at - life.issued_at <= day * 90
  for theirs, other in @lives {
    is_neighbors = @is_held(theirs) and kiosk.held != theirs
    expect not is_neighbors or (life.expires_at - other.expires_at).abs() >= day * 4
  }

  @lives[serial] = life
  @kiosks[id].pending = serial
  _ = @waits.swap_remove(id)
  @starts.push(Start { kiosk: id, key, by, serial, at: now, reply: reply.body })
}

// With no renewal under way, it names a serial that was never issued.
fn Model.report(edit self, id: Str, outcome: Str, body: Str, held_after: Text?) {
  kiosk = @kiosks.get(id) else return
  reply = agent().post("/kiosks/{id}/renewals/{kiosk.pending else "unknown"}/{outcome}", body)
  expect reply.status() == if kiosk.pending is none { 409 } else { 200 }
  if kiosk.pending is none { return }

  @kiosks[id] = Entered { held: held_after }
  @failures[id] = if outcome == "fail" { @failures[id] + 1 } else { 0 }
  if @failures[id] >= 3 and not @is_in_use(@kiosks[id], Clock.now()) {
    expect reply.is_time_near("retry_at", min(1m * 2.pow(@failures[id] - 3), 1h))
    @waits[id] = moment_at(reply, "retry_at")
  }
}

fn Model.act(edit self, action: Action) {
  match action {
    :renew(id) => @renew(id.name, is_its_turn: has_open_turn(id.name))
    :renew_next => {
      next = turns().first() else return
      move_clock(max(next.from - Clock.now(), 0s) + 1s)
      @renew(next.kiosk, is_its_turn: true)
    }
    :renew_as_operator(id) => @renew(id.name, has_open_turn(id.name), by: :operator)
    :renew_early(id) => @renew(id.name, has_open_turn(id.name), by: :operator_early)
    :keep_failing(id) => for _ in 0..3 {
      @act(:renew(id))
      @act(:fail_renewal(id, false))
    }
    :complete(id) => @report(id.name, "complete", "", @kiosks.get(id.name)?.pending)
    :fail_renewal(id, works) => {
      body = json.object().put("old_credential_works", works).finish()
      @report(id.name, "fail", body, if works { @kiosks.get(id.name)?.held } else { none })
    }
    :withdraw(id) => if @kiosks.get(id.name) is some(kiosk) {
      expect operator().post("/kiosks/{id}/withdraw", "").status() == 200
      @withdrawn.extend([kiosk.held, kiosk.pending].filter_map(serial => serial))
      @kiosks[id.name] = Entered { is_withdrawn: true }
    }
    :reinstate(id) => if @kiosks.get(id.name) is some(kiosk) {
      status = operator().post("/kiosks/{id}/reinstate", "").status()
      expect status == if kiosk.is_withdrawn { 200 } else { 409 }
      @kiosks[id.name].is_withdrawn = false
    }
    :enter_again(id, pick, keeps_dates) => {
      was_there = @kiosks.swap_remove(id.name) is not none
      expect operator().delete("/kiosks/{id}").status() == if was_there { 204 } else { 404 }
      serial = @lives.keys().reversed()[pick % @lives.size]
      fresh = Life { issued_at: Clock.now() - 1h, expires_at: Clock.now() + day * 89 }
      @enter(id.name, serial, if keeps_dates { @lives[serial] } else { fresh })
    }
    :wait_minutes(minutes) => jump(1m * minutes)
    :wait_days => jump(day * 12)
    :lose_power => {
      power_loss()
      start([])
    }
  }
}

fn jump(length: Duration) {
  move_clock(length)
  wait(3s)  // The job that saves a new plan takes up to 2 s to notice that the date has jumped.
}

fn begin_once(id: Str, key: Str, by: Asker) -> Reply {
  caller = if by is :agent { agent() } else { operator() }
  route = if by is :operator_early { "renew-early" } else { "renewals" }
  caller.with_header("idempotency-key", key).post("/kiosks/{id}/{route}", "")
}

fn life_at(reply: Reply, path: Str) -> Life {
  Life {
    issued_at: moment_at(reply, "{path}.issued_at"),
    expires_at: moment_at(reply, "{path}.expires_at"),
  }
}

fn has_open_turn(id: Str) -> Bool { turn_of(id) is some(turn) and turn.from <= Clock.now() }

// An agent is told to touch a kiosk exactly while it's out of use for that very renewal, and isn't
// due back, however often it asks. A key lasts for a day, and after that a repeat is a new request.
fn Model.repeat_starts(self) {
  for earlier in @starts.filter(it => Clock.now() - it.at < 23h) {
    reply = begin_once(earlier.kiosk, earlier.key, earlier.by)
    if @kiosks.get(earlier.kiosk)?.pending != earlier.serial {
      expect reply.status() == 409 and reply.text_at("error") == "not_under_way"
    } else if Clock.now() - earlier.at >= 5m {
      expect reply.status() == 409 and reply.text_at("error") == "overdue"
    } else {
      expect reply.status() == 201 and reply.body == earlier.reply
    }
  }
}

fn Model.compare(self) {
  @repeat_starts()
  now = Clock.now()
  for serial, life in @lives {
    expect is_valid(serial) == (@is_held(serial) and now < life.expires_at)
  }

  for id in Id.all {
    shown = agent().get("/kiosks/{id}")
    expect shown.status() == if @kiosks.has(id.name) { 200 } else { 404 }
    kiosk = @kiosks.get(id.name) else continue
    expect (shown.text_at("status") == "withdrawn") == kiosk.is_withdrawn
    expect (shown.text_at("status") == "in_use") == @is_in_use(kiosk, now)
    expect shown.int_at("failed_renewals") == @failures[id.name]
    expect shown.json_at("retry_at") == json.encode(@retry_at(id.name, now))
    if kiosk.held is some(serial) {
      expect shown.text_at("credential.serial") == serial
      expect life_at(shown, "credential") == @lives[serial]
    }
  }

  forecast = agent().get("/forecast")
  in_use = @kiosks.filter_map((_, kiosk) => if @is_in_use(kiosk, now) { kiosk.held } else { none })
  expect forecast.int_at("airlines.0.in_use") == in_use.size
  if in_use.size < minimum {
    expect forecast.is_time_near("first_shortfall.at", 0s)
  } else {
    expiries = in_use.map(serial => @lives[serial].expires_at).sorted()
    expect moment_at(forecast, "airlines.0.short_if_renewals_stop_at")
      == expiries[in_use.size - minimum]
  }
}

fn run(actions: [Action]) {
  with_server(() => {
    set_minimums(area: 0, airline: minimum)
    var model = Model {}
    now = Clock.now()
    for id in Id.all {
      model.enter(id.name, "first-{id}", Life {
        issued_at: now - day * 70,
        expires_at: now + day * 20,
      })
    }

    for action in actions {
      model.act(action)
      model.compare()
    }

    model.act(:lose_power)
    model.compare()
  })
}

test "the server agrees with a plain record of what it acknowledged" (actions: Actions) {
  run(actions)
}

test "each kind of change outlasts a power cut" {
  story: List<Action> = [
    :renew_next,
    :complete(:a),
    :renew_early(:a),
    :renew_early(:c),
    :wait_minutes(4),
    :wait_minutes(4),
    :fail_renewal(:a, true),
    :renew_early(:a),
    :complete(:a),
    :renew_next,
    :fail_renewal(:b, true),
    :renew_next,
    :fail_renewal(:b, false),
    :keep_failing(:b),
    :renew(:b),
    :renew_as_operator(:b),
    :fail_renewal(:b, true),
    :renew_early(:b),
    :fail_renewal(:b, true),
    :renew_as_operator(:b),
    :withdraw(:b),
    :reinstate(:b),
    :enter_again(:b, 1, false),
    :enter_again(:b, 1, true),
    :wait_days,
    :enter_again(:b, 0, true),
  ]

  run(story.flat_map(action => [action, :lose_power]))
}
