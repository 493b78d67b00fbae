// Gives each kiosk a turn to renew. It only proposes: `renewals.start` decides what may begin.
//
// Time is cut into slots of one turn each. Kiosks choose in order of expiry, so whichever haven't
// chosen yet are still valid in any slot that the present one can use.
import bitset { BitSet }
import zone { Zone }
import ./airport { Airport, Group, Policy, groups_of, max_switch_minutes }
import ./bookings { Bookings, Groups, Slots, Spare }
import ./kiosks { Credential, Kiosk, Outlook, Turn, remembered_renewals }
import ./quiet_hours { Span, Window }
import ./quiet_slots { Openings, QuietSlots }
import ./tally { Tally }

// Turns begin this long before expiry, or a quarter of the maximum lifetime if that's less.
const longest_lead = 720h

// A kiosk that's in use, and so needs a turn.
data Candidate {
  id: Text,
  area: Size,
  groups: Groups,
  quiet_hours: List<Window>,
  expires_at: Moment,
  renew_by: Moment,    // earlier than that, if its credential is longer than the maximum
  promised: Int?,      // its slot in the previous plan
  last_attempt: Int?,  // the slot of its last renewal
  has_failed: Bool,
  renewed_at: List<Moment>,
}

// A stretch of an area's quiet hours, and how many of the area renew at any time in it. A kiosk's
// lead may include only part of it.
data Night { span: Span, renewing: Int }

type Planner {
  now: Moment,
  turn_length: Duration,
  lead: Duration,
  local: Zone,
  numbers: Map<Group, Size>,  // of the areas and airlines that have kiosks
  settled: Bookings,  // what's been decided in this plan
  expected: Bookings,  // that, and the promised turns of the kiosks that haven't chosen yet
  tallies: List<Tally>,  // by area: what's expected, and the renewals that have begun or ended
  known_nights: Map<(Size, Moment), List<Span>> = Map(),  // by area and day, as they're needed
}

// Returns the turns by kiosk, keeping as many of the `previous` ones as it can. A kiosk is left out
// if it's not in use, or if no turn before its expiry would keep the minimums.
pub fn plan(airport: Airport, previous: Map<Text, Turn>, now: Moment) -> Map<Text, Turn> {
  var planner = Planner.new(airport, now)
  candidates = planner.candidates(airport, previous)
  planner.book_all(candidates)
}

// ## Before any kiosk chooses

// It knows what each group can spare, and the renewals that have begun or ended.
fn Planner.new(airport: Airport, now: Moment) -> Planner {
  (numbers, spare) = spare_kiosks(airport, now)
  local = airport.policy.zone()
  quiet = Frozen.of(quiet_slots_of(airport, numbers, spare, local, now))
  var planner = Planner {
    now,
    turn_length: airport.policy.turn_length(),
    lead: lead_of(airport.policy),
    local,
    numbers,
    settled: Bookings.new(spare, quiet),
    expected: Bookings.new(spare, quiet),
    tallies: List.filled(spare.size, Tally.new()),
  }

  for _, kiosk in airport.kiosks { planner.count_last_attempt(kiosk) }
  planner
}

fn Planner.count_last_attempt(edit self, kiosk: Kiosk) {
  if @last_attempt_of(kiosk) is some(slot) { @tallies[@area_number(kiosk)].add_attempt(slot) }
  if near_outlook(kiosk, @now) is :back_by(due_by) {
    @settle(Span { from: @now, until: due_by }, @group_numbers(kiosk))
  }
}

// They're in the order in which they choose.
fn Planner.candidates(self, airport: Airport, previous: Map<Text, Turn>) -> List<Candidate> {
  var candidates = List<Candidate>()
  for id, kiosk in airport.kiosks {
    :in_use_until(expires_at) = kiosk.outlook(@now) else continue
    credential = kiosk.credential() else panic("it's in use")
    candidates.push(Candidate {
      id,
      area: @area_number(kiosk),
      groups: @group_numbers(kiosk),
      quiet_hours: airport.areas[kiosk.area].quiet_hours,
      expires_at,
      renew_by: deadline(credential, airport.policy, @now),
      promised: @slot_to_keep(previous.get(id), expires_at),
      last_attempt: @last_attempt_of(kiosk),
      has_failed: kiosk.failed_renewals > 0,
      renewed_at: kiosk.renewed_at,
    })
  }

  candidates.sort_by(it => it.expires_at)
  candidates
}

fn Planner.area_number(self, kiosk: Kiosk) -> Size { @numbers[Group.area(kiosk.area)] }

fn Planner.group_numbers(self, kiosk: Kiosk) -> Groups {
  BitSet.of(groups_of(kiosk).map(group => @numbers[group]))
}

fn lead_of(policy: Policy) -> Duration { min(policy.max_lifetime() / 4, longest_lead) }

// The expiry that a turn is planned for. A credential that's longer than the maximum counts as
// expiring when the maximum is up, but is left a whole lead to find a turn in.
fn deadline(credential: Credential, policy: Policy, now: Moment) -> Moment {
  supposed = credential.issued_at + policy.max_lifetime()
  min(max(supposed, now + lead_of(policy)), credential.expires_at)
}

// A kiosk can be due back later than any switch lasts, if the clock has been set back. Booking it
// slot by slot could take all of memory, so the plan does without it until it reports.
fn near_outlook(kiosk: Kiosk, now: Moment) -> Outlook {
  match kiosk.outlook(now) {
    :back_by(due_by) if due_by - now > 1m * max_switch_minutes => :down
    outlook => outlook
  }
}

// Numbers the groups, and returns how many kiosks each can count on beyond its minimums.
fn spare_kiosks(airport: Airport, now: Moment) -> (Map<Group, Size>, List<Spare>) {
  var numbers = Map<Group, Size>(), counts = List<Int>()
  for _, kiosk in airport.kiosks {
    for group in groups_of(kiosk) {
      number = numbers.get_or_insert(group, counts.size)
      if number == counts.size { counts.push(0) }
      if near_outlook(kiosk, now) is not :down { counts[number] += 1 }
    }
  }

  spare = numbers.map((group, number) => {
    needs = airport.needs_for_renewals(group, now)
    Spare {
      always: counts[number] - needs.minimum,
      when_quiet: counts[number] - (needs.quiet_minimum else needs.minimum),
    }
  })

  (numbers, spare)
}

// Covers every slot that could be booked, for the groups that can spare more in their quiet hours.
fn quiet_slots_of(
  airport: Airport,
  numbers: Map<Group, Size>,
  spare: [Spare],
  local: Zone,
  now: Moment,
) -> QuietSlots {
  windows: List<List<Window>> = numbers.map((group, number) => {
    if spare[number].when_quiet > spare[number].always {
      airport.needs(group).quiet_hours
    } else {
      []
    }
  })

  last_expiry = airport.kiosks.filter_map((_, kiosk) => kiosk.credential()?.expires_at).max()
  length = airport.policy.turn_length()
  until = max((last_expiry else now) + length, now + 1m * max_switch_minutes)
  QuietSlots.new(windows, local, length, Span { from: now - length, until })
}

// A turn is lost once it's too late to start, or if the policy has changed its length.
fn Planner.slot_to_keep(self, previous: Turn?, expires_at: Moment) -> Int? {
  turn = try previous
  is_usable = turn.is_usable(@now, expires_at)
  if is_usable and turn.until - turn.from == @turn_length { @slot_at(turn.from) } else { none }
}

// A switch that's under way is counted in the next slot if it may reach that, since a night could
// begin there.
fn Planner.last_attempt_of(self, kiosk: Kiosk) -> Int? {
  :switching(renewal) = kiosk.standing else return @slot_at(try kiosk.attempted_at)
  @slot_at(renewal.due_by).clamp(@slot_at(@now), @slot_at(@now) + 1)
}

// ## Booking

// Each promised turn is held until its own kiosk chooses, so that the others avoid it if they can.
fn Planner.book_all(edit self, candidates: [Candidate]) -> Map<Text, Turn> {
  for kiosk in candidates { @hold_promised(kiosk) }
  var turns = Map<Text, Turn>()
  for kiosk in candidates {
    @release_promised(kiosk)
    if @book(kiosk) is some(turn) { turns[kiosk.id] = turn }
  }

  turns
}

fn Planner.hold_promised(edit self, kiosk: Candidate) {
  slot = kiosk.promised else return
  @expected.add(slot, kiosk.groups)
  @tallies[kiosk.area].add_turn(slot, kiosk.last_attempt)
}

fn Planner.release_promised(edit self, kiosk: Candidate) {
  slot = kiosk.promised else return
  @expected.remove(slot, kiosk.groups)
  @tallies[kiosk.area].remove_turn(slot, kiosk.last_attempt)
}

fn Planner.book(edit self, kiosk: Candidate) -> Turn? {
  chosen = @choose(kiosk)
  @tallies[kiosk.area].add_turn(chosen else @slot_at(kiosk.expires_at), kiosk.last_attempt)
  slot = chosen else {
    // It will expire, and be out of use until its replacement is in.
    @settle(Span { from: kiosk.expires_at, until: kiosk.expires_at + @turn_length }, kiosk.groups)
    return none
  }

  span = @span_of(slot)
  @settle(span, kiosk.groups)
  Turn { from: span.from, until: span.until, in_quiet_hours: @is_quiet(kiosk, slot) }
}

fn Planner.choose(edit self, kiosk: Candidate) -> Int? {
  if not @settled.has_spare(kiosk.groups) { return none }
  kept = if kiosk.promised is some(slot)
      and @span_of(slot).until <= kiosk.renew_by
      and @settled.has_room(slot, kiosk.groups) {
    some(slot)
  } else {
    none
  }

  if kept is some(slot) and (slot <= @slot_at(@now) or @is_quiet(kiosk, slot)) { return slot }

  // The second half of the lead is left for retries, unless the first is full.
  next_slot = @span_of(@slot_at(@now) + 1).from
  from = max(next_slot, kiosk.renew_by - @lead)
  halfway = (from + (kiosk.renew_by - from) / 2).round_up(@turn_length)
  early = Span { from, until: min(halfway, kiosk.renew_by) }
  late = Span { from: early.until, until: kiosk.renew_by }
  usable = @slots_inside(Span { from: next_slot, until: kiosk.expires_at })
  before_lead = Slots { ..usable, end: min(@slots_inside(early).first, usable.end) }
  openings = @settled.openings(kiosk.groups)
  nights = quiet_hours.nights(kiosk.quiet_hours, @local, Span { from, until: kiosk.renew_by })
    .map(span => @night_for(kiosk, span))

  // A kept turn that's already before the lead may move to a quiet one there, but one in the lead
  // stays in it. Taking a turn that's promised to another is the last resort. It takes the latest,
  // so that a kiosk that keeps missing its turn can't take every one from those behind it.
  @quiet_slot(kiosk, nights, @slots_inside(early), openings)
    else @quiet_slot(kiosk, nights, @slots_inside(late), openings)
    else (if before_lead.has(kept) { @quiet_slot_before_lead(kiosk, before_lead) } else { none })
    else @partly_quiet_slot(kiosk, nights, early, late, kept, openings)
    else kept
    else @expected.emptiest(@slots_inside(early), kiosk.groups, openings)
    else @expected.emptiest(@slots_inside(late), kiosk.groups, openings)
    else @quiet_slot_before_lead(kiosk, before_lead)
    else @slot_for_long_credential(kiosk, usable, openings)
    else @settled.latest(usable, kiosk.groups, openings)
}

// A kiosk that's only planned as if it expired takes any free slot before it takes another's turn:
// one that's in time if there is one, and otherwise the first after that.
fn Planner.slot_for_long_credential(
  self,
  kiosk: Candidate,
  usable: Slots,
  openings: Openings,
) -> Int? {
  if kiosk.renew_by == kiosk.expires_at { return none }
  too_late = @slot_at(kiosk.renew_by)
  @expected.latest(Slots { ..usable, end: too_late }, kiosk.groups, openings)
    else @expected.earliest(Slots { ..usable, first: too_late }, kiosk.groups, openings)
}

// A kiosk's own failure doesn't count against it, so that it may be tried again that night.
fn Planner.night_for(self, kiosk: Candidate, span: Span) -> Night {
  slots = @slots_touching(span)
  own_failure = if kiosk.has_failed and slots.has(kiosk.last_attempt) { 1 } else { 0 }
  Night { span, renewing: @tallies[kiosk.area].kiosks_in(slots) - own_failure }
}

// Prefers the night on which the fewest of the kiosk's area renew, so that one bad night does
// little.
fn Planner.quiet_slot(
  self,
  kiosk: Candidate,
  nights: [Night],
  range: Slots,
  openings: Openings,
) -> Int? {
  for night in nights.sorted_by(it => it.renewing) {
    slots = @slots_inside(night.span).within(range)
    if @expected.emptiest(slots, kiosk.groups, openings) is some(slot) { return slot }
  }

  none
}

// It spreads turns as `quiet_slot` does, but a tie goes to the latest night. A night in which the
// kiosk has already renewed comes last. One in which it has done so twice is left out, or a
// lifetime too short to reach the next night would be renewed in every slot of this one.
fn Planner.quiet_slot_before_lead(edit self, kiosk: Candidate, range: Slots) -> Int? {
  if range.is_empty() { return none }
  openings = @expected.openings(kiosk.groups, kiosk.quiet_hours)

  // There may be years of nights, so this visits only those with room, and stops at an empty one.
  var free = List<((Int, Int), Slots)>(), rest = range
  while @expected.latest(rest, kiosk.groups, openings) is some(slot) {
    rest.end = slot
    night = @night_for(kiosk, @night_around(kiosk, slot) else continue)
    own_renewals = kiosk.renewed_at.count(at => @slots_touching(night.span).has(@slot_at(at)))
    slots = @slots_inside(night.span).within(range)
    if own_renewals < remembered_renewals { free.push(((own_renewals, night.renewing), slots)) }
    if own_renewals == 0 and night.renewing == 0 { break }
    rest.end = slots.first
  }

  (_, best) = try free.min_by(((rank, _)) => rank)
  @expected.emptiest(best, kiosk.groups, openings)
}

// Returns the night that all of this slot is in.
fn Planner.night_around(edit self, kiosk: Candidate, slot: Int) -> Span? {
  turn = @span_of(slot)
  day = turn.from.round_down(24h)
  key = (kiosk.area, day)
  if not @known_nights.has(key) {
    @known_nights[key] =
      quiet_hours.nights(kiosk.quiet_hours, @local, Span { from: day, until: day + 24h })
  }

  @known_nights[key].first_where(night => night.from <= turn.from and turn.until <= night.until)
}

// For when no wholly quiet slot is free, which leaves the slots at the two ends of each night. It
// spreads them as `quiet_slot` does, and then prefers the most quiet time.
fn Planner.partly_quiet_slot(
  self,
  kiosk: Candidate,
  nights: [Night],
  early: Span,
  late: Span,
  kept: Int?,
  openings: Openings,
) -> Int? {
  if kept is some(slot) and @quiet_time(kiosk, slot) > 0s { return slot }

  lead = @slots_inside(Span { from: early.from, until: late.until })
  var free = List<(Int, Night, Bool)>()
  for night in nights {
    slots = @slots_touching(night.span).within(lead)
    if slots.is_empty() { continue }
    ends = [slots.first, slots.end - 1].filter(it => @expected.is_free(it, kiosk.groups, openings))
    is_late = ends.all(slot => @span_of(slot).from >= late.from)
    for slot in ends { free.push((slot, night, is_late)) }
  }

  quiet = nights.map(night => night.span)
  best = try free.min_by(
    ((slot, night, is_late)) => (
      is_late,
      night.renewing,
      -quiet_hours.time_inside(quiet, @span_of(slot)),
      @expected.in_airport(slot),
    )
  )

  best.0
}

fn Planner.is_quiet(self, kiosk: Candidate, slot: Int) -> Bool {
  @quiet_time(kiosk, slot) == @turn_length
}

fn Planner.quiet_time(self, kiosk: Candidate, slot: Int) -> Duration {
  quiet_hours.spans(kiosk.quiet_hours, @local, @span_of(slot)).sum(part => part.until - part.from)
}

fn Planner.settle(edit self, span: Span, groups: Groups) {
  slots = @slots_touching(span)
  for slot in slots.first..slots.end {
    @settled.add(slot, groups)
    @expected.add(slot, groups)
  }
}

fn Planner.slot_at(self, moment: Moment) -> Int { (moment - Moment.epoch()) / @turn_length }

fn Planner.span_of(self, slot: Int) -> Span {
  from = Moment.epoch() + @turn_length * slot
  Span { from, until: from + @turn_length }
}

fn Planner.slots_inside(self, span: Span) -> Slots {
  Slots { first: @slot_at(span.from.round_up(@turn_length)), end: @slot_at(span.until) }
}

fn Planner.slots_touching(self, span: Span) -> Slots {
  Slots { first: @slot_at(span.from), end: @slot_at(span.until.round_up(@turn_length)) }
}
