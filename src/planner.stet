// Gives each kiosk a turn to renew. It only proposes: `renewals.start` decides what may begin.
//
// Time is cut into slots of one turn each. Kiosks choose in order of expiry, so whichever haven't
// chosen yet are still valid in any slot that the present one can use. turn_choice.stet says how
// each one chooses.
part turn_choice

import bitset { BitSet }
import zone { Zone }
import ./airport { Airport, Group, Policy, groups_of, max_switch_minutes }
import ./bookings { Bookings, Groups, Slots, Spare }
import ./kiosks { Credential, Kiosk, Outlook, Turn, remembered_renewals }
import ./quiet_hours { Span, Window }
import ./quiet_slots { Openings, QuietSlots }
import ./tally { Tally }

// Turns begin this long before expiry, or a quarter of the maximum lifetime if that's less.
const longest_lead = 720h

// A kiosk that's in use, and so needs a turn.
data Candidate {
  id: Text,
  area: Size,
  groups: Groups,
  quiet_hours: List<Window>,
  expires_at: Moment,
  renew_by: Moment,    // earlier than that, if its credential is longer than the maximum
  promised: Int?,      // its slot in the previous plan
  last_attempt: Int?,  // the slot of its last renewal
  has_failed: Bool,
  renewed_at: List<Moment>,
}

type Planner {
  now: Moment,
  turn_length: Duration,
  lead: Duration,
  local: Zone,
  numbers: Map<Group, Size>,  // of the areas and airlines that have kiosks
  settled: Bookings,  // what's been decided in this plan
  expected: Bookings,  // that, and the promised turns of the kiosks that haven't chosen yet
  tallies: List<Tally>,  // by area: what's expected, and the renewals that have begun or ended
  known_nights: Map<(Size, Span), List<Span>> = Map(),  // by area and range
}

// Returns the turns by kiosk, keeping as many of the `previous` ones as it can. A kiosk is left out
// if it's not in use, or if no turn before its expiry would keep the minimums.
pub fn plan(airport: Airport, previous: Map<Text, Turn>, now: Moment) -> Map<Text, Turn> {
  var planner = Planner.new(airport, now)
  candidates = planner.candidates(airport, previous)
  planner.book_all(candidates)
}

// ## Before any kiosk chooses

// It knows what each group can spare, and the renewals that have begun or ended.
fn Planner.new(airport: Airport, now: Moment) -> Planner {
  (numbers, spare) = spare_kiosks(airport, now)
  local = airport.policy.zone()
  quiet = Frozen.of(quiet_slots_of(airport, numbers, spare, local, now))
  var planner = Planner {
    now,
    turn_length: airport.policy.turn_length(),
    lead: lead_of(airport.policy),
    local,
    numbers,
    settled: Bookings.new(spare, quiet),
    expected: Bookings.new(spare, quiet),
    tallies: List.filled(spare.size, Tally.new()),
  }

  for _, kiosk in airport.kiosks { planner.count_last_attempt(kiosk) }
  planner
}

fn Planner.count_last_attempt(edit self, kiosk: Kiosk) {
  if @last_attempt_of(kiosk) is some(slot) { @tallies[@area_number(kiosk)].add_attempt(slot) }
  if near_outlook(kiosk, @now) is :back_by(due_by) {
    @settle(Span { from: @now, until: due_by }, @group_numbers(kiosk))
  }
}

// They're in the order in which they choose.
fn Planner.candidates(self, airport: Airport, previous: Map<Text, Turn>) -> List<Candidate> {
  var candidates = List<Candidate>()
  for id, kiosk in airport.kiosks {
    :in_use_until(expires_at) = kiosk.outlook(@now) else continue
    credential = kiosk.credential() else panic("it's in use")
    candidates.push(Candidate {
      id,
      area: @area_number(kiosk),
      groups: @group_numbers(kiosk),
      quiet_hours: airport.areas[kiosk.area].quiet_hours,
      expires_at,
      renew_by: deadline(credential, airport.policy, @now),
      promised: @promised_slot(previous.get(id), expires_at),
      last_attempt: @last_attempt_of(kiosk),
      has_failed: kiosk.failed_renewals > 0,
      renewed_at: kiosk.renewed_at,
    })
  }

  candidates.sort_by(it => it.expires_at)
  candidates
}

fn Planner.area_number(self, kiosk: Kiosk) -> Size { @numbers[Group.area(kiosk.area)] }

fn Planner.group_numbers(self, kiosk: Kiosk) -> Groups {
  BitSet.of(groups_of(kiosk).map(group => @numbers[group]))
}

fn lead_of(policy: Policy) -> Duration { min(policy.max_lifetime() / 4, longest_lead) }

// The expiry that a turn is planned for. A credential that's longer than the maximum counts as
// expiring when the maximum is up, but is left a whole lead to find a turn in.
fn deadline(credential: Credential, policy: Policy, now: Moment) -> Moment {
  supposed = credential.issued_at + policy.max_lifetime()
  min(max(supposed, now + lead_of(policy)), credential.expires_at)
}

// A kiosk can be due back later than any switch lasts, if the clock has been set back. Booking it
// slot by slot could take all of memory, so the plan does without it until it reports.
fn near_outlook(kiosk: Kiosk, now: Moment) -> Outlook {
  match kiosk.outlook(now) {
    :back_by(due_by) if due_by - now > 1m * max_switch_minutes => :down
    outlook => outlook
  }
}

// Numbers the groups, and returns how many kiosks each can count on beyond its minimums.
fn spare_kiosks(airport: Airport, now: Moment) -> (Map<Group, Size>, List<Spare>) {
  var numbers = Map<Group, Size>(), counts = List<Int>()
  for _, kiosk in airport.kiosks {
    for group in groups_of(kiosk) {
      number = numbers.get_or_insert(group, counts.size)
      if number == counts.size { counts.push(0) }
      if near_outlook(kiosk, now) is not :down { counts[number] += 1 }
    }
  }

  spare = numbers.map((group, number) => {
    needs = airport.needs_for_renewals(group, now)
    Spare {
      always: counts[number] - needs.minimum,
      when_quiet: counts[number] - (needs.quiet_minimum else needs.minimum),
    }
  })

  (numbers, spare)
}

// Covers every slot that could be booked, for the groups that can spare more in their quiet hours.
fn quiet_slots_of(
  airport: Airport,
  numbers: Map<Group, Size>,
  spare: [Spare],
  local: Zone,
  now: Moment,
) -> QuietSlots {
  windows: List<List<Window>> = numbers.map((group, number) => {
    if spare[number].when_quiet > spare[number].always {
      airport.needs(group).quiet_hours
    } else {
      []
    }
  })

  last_expiry = airport.kiosks.filter_map((_, kiosk) => kiosk.credential()?.expires_at).max()
  length = airport.policy.turn_length()
  until = max((last_expiry else now) + length, now + 1m * max_switch_minutes)
  QuietSlots.new(windows, local, length, Span { from: now - length, until })
}

// A turn is lost once it's too late to start, or if the policy has changed its length.
fn Planner.promised_slot(self, previous: Turn?, expires_at: Moment) -> Int? {
  turn = try previous
  is_usable = turn.is_usable(@now, expires_at)
  if is_usable and turn.until - turn.from == @turn_length { @slot_at(turn.from) } else { none }
}

// A switch that's under way is counted in the next slot if it may reach that, since a night could
// begin there.
fn Planner.last_attempt_of(self, kiosk: Kiosk) -> Int? {
  :switching(renewal) = kiosk.standing else return @slot_at(try kiosk.attempted_at)
  @slot_at(renewal.due_by).clamp(@slot_at(@now), @slot_at(@now) + 1)
}

// ## Booking

// Each promised turn is held until its own kiosk chooses, so that the others avoid it if they can.
fn Planner.book_all(edit self, candidates: [Candidate]) -> Map<Text, Turn> {
  for kiosk in candidates { @hold_promised(kiosk) }
  var turns = Map<Text, Turn>()
  for kiosk in candidates {
    @release_promised(kiosk)
    if @book(kiosk) is some(turn) { turns[kiosk.id] = turn }
  }

  turns
}

fn Planner.hold_promised(edit self, kiosk: Candidate) {
  slot = kiosk.promised else return
  @expected.add(slot, kiosk.groups)
  @tallies[kiosk.area].add_turn(slot, kiosk.last_attempt)
}

fn Planner.release_promised(edit self, kiosk: Candidate) {
  slot = kiosk.promised else return
  @expected.remove(slot, kiosk.groups)
  @tallies[kiosk.area].remove_turn(slot, kiosk.last_attempt)
}

fn Planner.book(edit self, kiosk: Candidate) -> Turn? {
  chosen = @choose(kiosk)
  @tallies[kiosk.area].add_turn(chosen else @slot_at(kiosk.expires_at), kiosk.last_attempt)
  slot = chosen else {
    // It will expire, and be out of use until its replacement is in.
    @settle(Span { from: kiosk.expires_at, until: kiosk.expires_at + @turn_length }, kiosk.groups)
    return none
  }

  span = @span_of(slot)
  @settle(span, kiosk.groups)
  Turn { from: span.from, until: span.until, in_quiet_hours: @is_quiet(kiosk, slot) }
}

fn Planner.settle(edit self, span: Span, groups: Groups) {
  slots = @slots_touching(span)
  for slot in slots.first..slots.end {
    @settled.add(slot, groups)
    @expected.add(slot, groups)
  }
}

// ## Slots and time

fn Planner.is_quiet(self, kiosk: Candidate, slot: Int) -> Bool {
  @quiet_time(kiosk, slot) == @turn_length
}

fn Planner.quiet_time(self, kiosk: Candidate, slot: Int) -> Duration {
  quiet_hours.spans(kiosk.quiet_hours, @local, @span_of(slot)).sum(part => part.until - part.from)
}

fn Planner.slot_at(self, moment: Moment) -> Int { (moment - Moment.epoch()) / @turn_length }

fn Planner.span_of(self, slot: Int) -> Span {
  from = Moment.epoch() + @turn_length * slot
  Span { from, until: from + @turn_length }
}

fn Planner.slots_inside(self, span: Span) -> Slots {
  Slots { first: @slot_at(span.from.round_up(@turn_length)), end: @slot_at(span.until) }
}

fn Planner.slots_touching(self, span: Span) -> Slots {
  Slots { first: @slot_at(span.from), end: @slot_at(span.until.round_up(@turn_length)) }
}
