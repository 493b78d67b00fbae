// Chooses one kiosk's slot. `new_slot` and `quieter_slot` follow the two numbered lists in
// NOTES.md, under "Choosing a turn".
part of planner

fn Planner.choose(edit self, kiosk: Candidate) -> Int? {
  if not @settled.has_spare(kiosk.groups) { return none }
  kept = @slot_that_can_stay(kiosk) else return @new_slot(kiosk)
  has_begun = kept <= @slot_at(@now)
  if has_begun or @is_quiet(kiosk, kept) { return kept }
  @quieter_slot(kiosk, kept) else kept
}

// Its promised slot, if that's still early enough, and those that chose first have left it safe.
fn Planner.slot_that_can_stay(self, kiosk: Candidate) -> Int? {
  slot = try kiosk.promised
  is_in_time = @span_of(slot).until <= kiosk.renew_by
  if is_in_time and @settled.has_room(slot, kiosk.groups) { slot } else { none }
}

fn Planner.new_slot(edit self, kiosk: Candidate) -> Int? {
  search = @search_for(kiosk)
  @quiet_slot_in_lead(kiosk, search)
    else @partly_quiet_slot_in_lead(kiosk, search)
    else @any_slot_in_lead(kiosk, search)
    else @quiet_slot_before_lead(kiosk, search)
    else @slot_for_long_credential(kiosk, search)
    else @last_safe_slot(kiosk, search)
}

// Where a turn that isn't wholly quiet should move to. One that's in the lead stays in it.
fn Planner.quieter_slot(edit self, kiosk: Candidate, kept: Int) -> Int? {
  search = @search_for(kiosk)
  if @quiet_slot_in_lead(kiosk, search) is some(slot) { return slot }
  if search.before_lead.has(kept) and @quiet_slot_before_lead(kiosk, search) is some(slot) {
    return slot
  }

  if @quiet_time(kiosk, kept) == 0s { @partly_quiet_slot_in_lead(kiosk, search) } else { none }
}

// ## Where to look

// The second half of the lead is left for retries, unless the first is full.
data Search {
  usable: Slots,  // from the next slot until the kiosk really expires
  before_lead: Slots,
  first_half: Slots,
  second_half: Slots,
  nights: List<Night>,  // those that the lead touches
  openings: Openings,
}

fn Search.lead(self) -> Slots { Slots { first: @first_half.first, end: @second_half.end } }

fn Planner.search_for(edit self, kiosk: Candidate) -> Search {
  usable = Slots { first: @slot_at(@now) + 1, end: @slot_at(kiosk.expires_at) }
  (from, until) = (max(@span_of(usable.first).from, kiosk.renew_by - @lead), kiosk.renew_by)
  halfway = min((from + (until - from) / 2).round_up(@turn_length), until)
  first_half = @slots_inside(Span { from, until: halfway })
  Search {
    usable,
    before_lead: Slots { ..usable, end: min(first_half.first, usable.end) },
    first_half,
    second_half: @slots_inside(Span { from: halfway, until }),
    nights: @nights_touching(kiosk, Span { from, until }).map(span => @night_for(kiosk, span)),
    openings: @settled.openings(kiosk.groups),
  }
}

// ## Nights

// A stretch of an area's quiet hours, and how many of the area renew at any time in it. A kiosk's
// lead may include only part of it.
data Night { span: Span, renewing: Int }

// The search before the lead asks about the same days for kiosk after kiosk, so those answers are
// kept. A longer range is seldom asked about twice, and keeping it would only take memory.
fn Planner.nights_touching(edit self, kiosk: Candidate, range: Span) -> List<Span> {
  key = (kiosk.area, range)
  if @known_nights.get(key) is some(known) { return known }
  nights = quiet_hours.nights(kiosk.quiet_hours, @local, range)
  if range.until - range.from <= 24h { @known_nights[key] = nights }
  nights
}

// Returns the night that all of this slot is in. It asks about the whole day, so that the day's
// other slots share the answer.
fn Planner.night_around(edit self, kiosk: Candidate, slot: Int) -> Night? {
  turn = @span_of(slot)
  day = turn.from.round_down(24h)
  nights = @nights_touching(kiosk, Span { from: day, until: day + 24h })
  @night_for(kiosk, try nights.first_where(it => it.from <= turn.from and turn.until <= it.until))
}

// A kiosk's own failure doesn't count against it, so that it may be tried again that night.
fn Planner.night_for(self, kiosk: Candidate, span: Span) -> Night {
  slots = @slots_touching(span)
  own_failure = if kiosk.has_failed and slots.has(kiosk.last_attempt) { 1 } else { 0 }
  Night { span, renewing: @tallies[kiosk.area].kiosks_in(slots) - own_failure }
}

// ## Slots in the lead

// Prefers the night on which the fewest of the kiosk's area renew, so that one bad night does
// little.
fn Planner.quiet_slot_in_lead(self, kiosk: Candidate, search: Search) -> Int? {
  nights = search.nights.sorted_by(night => night.renewing)
  for half in [search.first_half, search.second_half] {
    for night in nights {
      slots = @slots_inside(night.span).within(half)
      if @expected.emptiest(slots, kiosk.groups, search.openings) is some(slot) { return slot }
    }
  }

  none
}

// The least is the best, and the earlier fields count for more.
data PartlyQuietRank is Ordered {
  is_late: Bool,  // whether its night has no free slot in the lead's first half
  renewing: Int,
  busy_time: Duration,
  in_airport: Int,
  slot: Int,
}

// For when no wholly quiet slot is free, which leaves the slots at the two ends of each night.
fn Planner.partly_quiet_slot_in_lead(self, kiosk: Candidate, search: Search) -> Int? {
  quiet = search.nights.map(night => night.span)
  var free = List<PartlyQuietRank>()
  for night in search.nights {
    slots = @slots_touching(night.span).within(search.lead())
    if slots.is_empty() { continue }
    ends = [slots.first, slots.end - 1].filter(
      slot => @expected.is_free(slot, kiosk.groups, search.openings)
    )
    is_late = ends.all(slot => search.second_half.has(slot))
    for slot in ends {
      free.push(PartlyQuietRank {
        is_late,
        renewing: night.renewing,
        busy_time: @turn_length - quiet_hours.time_inside(quiet, @span_of(slot)),
        in_airport: @expected.in_airport(slot),
        slot,
      })
    }
  }

  free.min()?.slot
}

fn Planner.any_slot_in_lead(self, kiosk: Candidate, search: Search) -> Int? {
  @expected.emptiest(search.first_half, kiosk.groups, search.openings)
    else @expected.emptiest(search.second_half, kiosk.groups, search.openings)
}

// ## Slots outside the lead

// The least is the best, so a night in which the kiosk has already renewed comes last.
data NightRank is Ordered { own_renewals: Int, renewing: Int }

data FreeNight { rank: NightRank, slots: Slots }

// A tie goes to the latest night. One in which the kiosk has renewed as often as it remembers is
// left out, or a lifetime too short to reach the next night would be renewed in every slot of this
// one.
fn Planner.quiet_slot_before_lead(edit self, kiosk: Candidate, search: Search) -> Int? {
  if search.before_lead.is_empty() { return none }
  openings = @expected.openings(kiosk.groups, kiosk.quiet_hours)

  // There may be years of nights, so this visits only those with room, and stops at an empty one.
  var free = List<FreeNight>(), rest = search.before_lead
  while @expected.latest(rest, kiosk.groups, openings) is some(slot) {
    rest.end = slot
    night = @night_around(kiosk, slot) else continue
    own_renewals = kiosk.renewed_at.count(at => @slots_touching(night.span).has(@slot_at(at)))
    rank = NightRank { own_renewals, renewing: night.renewing }
    slots = @slots_inside(night.span).within(search.before_lead)
    if own_renewals < remembered_renewals { free.push(FreeNight { rank, slots }) }
    if own_renewals == 0 and night.renewing == 0 { break }
    rest.end = slots.first
  }

  best = try free.min_by(night => night.rank)
  @expected.emptiest(best.slots, kiosk.groups, openings)
}

// A kiosk that's only planned as if it expired takes any free slot before it takes another's turn:
// one that's in time if there is one, and otherwise the first after that.
fn Planner.slot_for_long_credential(self, kiosk: Candidate, search: Search) -> Int? {
  if kiosk.renew_by == kiosk.expires_at { return none }
  too_late = @slot_at(kiosk.renew_by)
  in_time = Slots { ..search.usable, end: too_late }
  after_that = Slots { ..search.usable, first: too_late }
  @expected.latest(in_time, kiosk.groups, search.openings)
    else @expected.earliest(after_that, kiosk.groups, search.openings)
}

// This alone may take a turn that's promised to another. It takes the latest, so that a kiosk that
// keeps missing its turn can't take every one from those behind it.
fn Planner.last_safe_slot(self, kiosk: Candidate, search: Search) -> Int? {
  @settled.latest(search.usable, kiosk.groups, search.openings)
}
