// Keeps the saved plan up to date. A route whose edit could change it calls `replan` in the same
// change, except for a withdrawal, which mustn't wait for the planner and calls `replan_soon`. A
// background job replans after that, and when a turn is missed, a deadline passes, a turn has moved
// or the clock is set back.
import tasks
import server/http
import server/jobs
import server/rules
import ./airport { Airport, groups_of }
import ./kiosks { Turn }
import ./planner
import ./state { database, State }

const review_key = "plan"
const clock_check_period = 30s
const second_look_delay = 1m

pub fn add_jobs(edit router: http.Router<Text>) {
  router.background(
    () => jobs.when_due(
      database,
      state => state.reviews.times(it => it.due),
      (state, tx, _) => replan(edit state, tx.now),
    )
  )

  router.background(watch_clock)
}

// A plan that was made while the clock ran ahead has given up on kiosks that still have time. No
// saved time falls due when the clock is corrected, so this has to look for itself.
fn watch_clock() {
  while tasks.sleep(clock_check_period) is :woke {
    if database.state().planned_at > Clock.now() {
      database.change(rules.no_caller(), (state, _) => replan_soon(edit state))
    }
  }
}

// The saved plan may be from a release that chose turns by other rules, and its review may be
// months away. It's still safe, so the server starts even if a new one can't be saved.
pub fn replan_at_startup() {
  database.change(rules.no_caller(), (state, tx) => replan(edit state, tx.now)) catch e {
    Log.line("couldn't save a new plan: {e}")
  }
}

pub fn replan(edit state: State, now: Moment) {
  claim identical(state, State {
    ..old state,
    turns: state.turns,
    reviews: state.reviews,
    planned_at: now,
  })

  airport = state.airport()
  previous = state.turns.all().to_map()
  turns = planner.plan(airport, previous, now)
  for id, _ in previous {
    if not turns.has(id) { state.turns.remove(id) }
  }

  for id, turn in turns {
    if previous.get(id) != turn { state.turns.put(id, turn) }
  }

  state.planned_at = now
  match next_review(airport, previous, turns, now) {
    some(at) => state.reviews.put(review_key, at)
    none => state.reviews.remove(review_key)
  }
}

// Leaves the planning to the job. The time is long past, so that it's due even if the clock goes
// back.
pub fn replan_soon(edit state: State) { state.reviews.put(review_key, Moment.epoch()) }

// The first time at which this plan would be out of date, if nothing else happened.
fn next_review(
  airport: Airport,
  previous: Map<Text, Turn>,
  turns: Map<Text, Turn>,
  now: Moment,
) -> Moment? {
  var deadlines = airport.kiosks.filter_map((id, kiosk) => match kiosk.outlook(now) {
    :in_use_until(expires_at) => some(turns.get(id)?.start_by() else expires_at)
    :back_by(due_by) => some(due_by)
    :down => none
  })

  // A kiosk that gets stuck pauses its groups' quiet minimums.
  for _, kiosk in airport.kiosks {
    at = kiosk.gets_stuck_at(now) else continue
    if groups_of(kiosk).any(group => airport.needs(group).quiet_minimum is not none) {
      deadlines.push(at)
    }
  }

  // A kiosk that chose earlier may want the turn that another has just left.
  has_moved = turns.any((id, turn) => previous.get(id) is some(was) and was.from != turn.from)
  if has_moved { deadlines.push(now + second_look_delay) }
  deadlines.min()
}

// The jobs may be late, as they are on a full disk, so this trusts a plan only from when it was
// made until its review.
pub fn current_turns(state: State, now: Moment) -> Map<Text, Turn> {
  saved = state.turns.all().to_map()
  is_stale = now < state.planned_at or state.reviews.get(review_key) is some(at) and at <= now
  if is_stale { planner.plan(state.airport(), saved, now) } else { saved }
}
