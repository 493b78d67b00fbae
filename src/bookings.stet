// Counts how many of each group's kiosks are booked to be out of use in each slot of time. Slots
// and groups are both numbered, since the planner asks about them millions of times.
import bitset { BitSet }
import ./quiet_hours { Window }
import ./quiet_slots { Openings, QuietSlots }

// The slots from `first`, up to and not including `end`.
pub data Slots { first: Int, end: Int }

pub fn Slots.is_empty(self) -> Bool { @end <= @first }

pub fn Slots.has(self, slot: Int?) -> Bool { slot is some(it) and @first <= it < @end }

pub fn Slots.within(self, other: Slots) -> Slots {
  Slots { first: max(@first, other.first), end: min(@end, other.end) }
}

// A kiosk's area and airlines.
pub type Groups = BitSet

// How many kiosks a group has beyond its full minimum, and beyond the one for its quiet hours.
pub data Spare { always: Int, when_quiet: Int }

// A search may pass over thousands of slots for each kiosk, so it can't afford to look at a hundred
// counts in each. `full` has the booked groups that can spare no more.
data Load { kiosks: Int, by_group: List<Int>, full: Groups }

pub type Bookings { spare: List<Spare>, quiet: Frozen<QuietSlots>, loads: Map<Int, Load> }

pub fn Bookings.new(take spare: List<Spare>, take quiet: Frozen<QuietSlots>) -> Bookings {
  Bookings { spare, quiet, loads: Map() }
}

pub fn Bookings.add(edit self, slot: Int, groups: Groups) { @adjust(slot, groups, 1) }
pub fn Bookings.remove(edit self, slot: Int, groups: Groups) { @adjust(slot, groups, -1) }

fn Bookings.adjust(edit self, slot: Int, groups: Groups, change: Int) {
  var load = @loads.swap_remove(slot)
    else Load { kiosks: 0, by_group: List.filled(@spare.size, 0), full: BitSet.new() }
  load.kiosks += change
  for group in groups.iter() {
    load.by_group[group] += change
    if @can_spare_another(slot, group, load.by_group[group]) {
      load.full.remove(group)
    } else {
      load.full.add(group)
    }
  }

  @loads[slot] = load
}

fn Bookings.can_spare_another(self, slot: Int, group: Size, booked: Int) -> Bool {
  spare = @spare[group]
  booked < spare.always or booked < spare.when_quiet and @quiet.has(slot, group)
}

// If this is false, no slot has room, so there's no use in searching.
pub fn Bookings.has_spare(self, groups: Groups) -> Bool {
  groups.iter().all(group => @spare[group].when_quiet > 0)
}

pub fn Bookings.has_room(self, slot: Int, groups: Groups) -> Bool {
  not @is_full(slot, groups)
    and groups.iter().all(group => @can_spare_another(slot, group, booked: 0))
}

// The same as `has_room`, but quicker, for a caller that has the openings.
pub fn Bookings.is_free(self, slot: Int, groups: Groups, openings: Openings) -> Bool {
  @quiet.first_open(openings, slot, slot + 1) == slot and not @is_full(slot, groups)
}

fn Bookings.is_full(self, slot: Int, groups: Groups) -> Bool {
  @loads.get(slot) is some(load) and load.full.has_any(groups)
}

// The slots that would have room if nothing were booked. A search passes over all the others, and
// over any that are outside the `windows`, if there are some.
pub fn Bookings.openings(self, groups: Groups, windows: [Window] = []) -> Openings {
  require @has_spare(groups)

  @quiet.shared_by(groups.list().filter(group => @spare[group].always <= 0), windows)
}

// How many kiosks are booked in this slot, in the whole airport.
pub fn Bookings.in_airport(self, slot: Int) -> Int { @loads.get(slot)?.kiosks else 0 }

// Of the slots that have room, returns the earliest with the fewest kiosks in the whole airport.
pub fn Bookings.emptiest(self, slots: Slots, groups: Groups, openings: Openings) -> Int? {
  var best: Int? = none, fewest = Int.max_value(), first = slots.first
  while @quiet.first_open(openings, first, slots.end) is some(slot) {
    kiosks = @in_airport(slot)
    if kiosks < fewest and not @is_full(slot, groups) {
      if kiosks == 0 { return slot }
      best = slot
      fewest = kiosks
    }

    first = slot + 1
  }

  best
}

pub fn Bookings.earliest(self, slots: Slots, groups: Groups, openings: Openings) -> Int? {
  var first = slots.first
  loop {
    slot = try @quiet.first_open(openings, first, slots.end)
    if not @is_full(slot, groups) { return slot }
    first = slot + 1
  }
}

pub fn Bookings.latest(self, slots: Slots, groups: Groups, openings: Openings) -> Int? {
  var end = slots.end
  loop {
    slot = try @quiet.last_open(openings, slots.first, end)
    if not @is_full(slot, groups) { return slot }
    end = slot
  }
}
