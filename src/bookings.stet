// Counts how many of each group's kiosks are booked to be out of use in each slot of time. Slots
// and groups are both numbered, since the planner asks about them millions of times.
import ./quiet_hours { Window }
import ./quiet_slots { Openings, QuietSlots }

// The slots from `first`, up to and not including `end`.
pub data Slots { first: Int, end: Int }

pub fn Slots.is_empty(self) -> Bool { @end <= @first }

pub fn Slots.has(self, slot: Int?) -> Bool { slot is some(it) and @first <= it < @end }

pub fn Slots.within(self, other: Slots) -> Slots {
  Slots { first: max(@first, other.first), end: min(@end, other.end) }
}

// A kiosk's groups. The first is its area.
pub type Groups = List<Size> where not it.is_empty()

// How many kiosks a group has beyond its full minimum, and beyond the one for its quiet hours.
pub data Spare { always: Int, when_quiet: Int }

data Load { kiosks: Int, by_group: List<Int> }

pub type Bookings { spare: List<Spare>, quiet: Frozen<QuietSlots>, loads: Map<Int, Load> }

pub fn Bookings.new(take spare: List<Spare>, take quiet: Frozen<QuietSlots>) -> Bookings {
  Bookings { spare, quiet, loads: Map() }
}

pub fn Bookings.add(edit self, slot: Int, groups: Groups) { @adjust(slot, groups, 1) }
pub fn Bookings.remove(edit self, slot: Int, groups: Groups) { @adjust(slot, groups, -1) }

fn Bookings.adjust(edit self, slot: Int, groups: Groups, change: Int) {
  group_count = @spare.size
  edit load =
    @loads.get_or_insert_by(slot, () => Load { kiosks: 0, by_group: List.filled(group_count, 0) })
  load.kiosks += change
  for group in groups { load.by_group[group] += change }
}

// If this is false, no slot has room, so there's no use in searching.
pub fn Bookings.has_spare(self, groups: Groups) -> Bool {
  groups.all(group => @spare[group].when_quiet > 0)
}

pub fn Bookings.has_room(self, slot: Int, groups: Groups) -> Bool {
  load = @loads.get(slot) else return @has_room_beside(slot, groups, _ => 0)
  @has_room_beside(slot, groups, group => load.by_group[group])
}

fn Bookings.has_room_beside(self, slot: Int, groups: Groups, booked: fn(Size) -> Int) -> Bool {
  first_full = groups.find_where(group => booked(group) >= @spare[group].always) else return true
  rest = groups[first_full..]

  // Most slots that a search looks at would be full at any hour, and that's quicker to find out.
  rest.all(group => booked(group) < @spare[group].when_quiet)
    and rest.all(group => booked(group) < @spare[group].always or @quiet.has(slot, group))
}

// The slots that would have room if nothing were booked. A search passes over all the others, and
// over any that are outside the `windows`, if there are some.
pub fn Bookings.openings(self, groups: Groups, windows: [Window] = []) -> Openings {
  require @has_spare(groups)

  @quiet.shared_by(groups.filter(group => @spare[group].always <= 0), windows)
}

// How many kiosks are booked in this slot, in the whole airport.
pub fn Bookings.in_airport(self, slot: Int) -> Int { @loads.get(slot)?.kiosks else 0 }

// Of the slots that have room, returns the earliest with the fewest kiosks in the whole airport.
pub fn Bookings.emptiest(self, slots: Slots, groups: Groups, openings: Openings) -> Int? {
  var best: Int? = none, fewest = Int.max_value(), first = slots.first
  while @quiet.first_open(openings, first, slots.end) is some(slot) {
    kiosks = @in_airport(slot)
    if kiosks < fewest and @has_room(slot, groups) {
      if kiosks == 0 { return slot }
      best = slot
      fewest = kiosks
    }

    first = slot + 1
  }

  best
}

pub fn Bookings.earliest(self, slots: Slots, groups: Groups, openings: Openings) -> Int? {
  var first = slots.first
  loop {
    slot = try @quiet.first_open(openings, first, slots.end)
    if @has_room(slot, groups) { return slot }
    first = slot + 1
  }
}

pub fn Bookings.latest(self, slots: Slots, groups: Groups, openings: Openings) -> Int? {
  var end = slots.end
  loop {
    slot = try @quiet.last_open(openings, slots.first, end)
    if @has_room(slot, groups) { return slot }
    end = slot
  }
}
