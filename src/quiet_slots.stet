// Says which slots are wholly inside each group's quiet hours. The planner may look through years
// of slots for a thousand groups, so days that have the same clocks share one answer.
import bitset { BitSet }
import zone { Zone }
import ./quiet_hours { Span, Window, cover_the_day }

// Days are in UTC, and they and their minutes are counted from 1970.
const day_minutes = 1_440

pub type QuietSlots {
  local: Zone,
  slot_minutes: Int,
  first_day: Int,
  kind_by_day: List<Size> = [],
  day_by_kind: List<Moment> = [],  // the first of that kind

  // For each kind of day and each group, the minutes from which a slot would be wholly quiet.
  starts: List<List<BitSet>> = [],
}

// All that quiet hours on a day depend on: the offsets from UTC before and after it, and how far
// into it they change.
data Clocks { before: Int, after: Int, change: Duration? }

fn clocks_around(day: Moment, local: Zone) -> Clocks {
  // A slot can run into the next day, and a clock change moves a window by a day at most.
  (from, until) = (day - 24h, day + 72h)
  Clocks {
    before: local.offset_at(from).seconds,
    after: local.offset_at(until).seconds,
    change: if local.next_change(from) is some(at) and at <= until { at - day } else { none },
  }
}

// It knows the slots that begin in `range`. A group that has no windows mustn't be asked about.
pub fn QuietSlots.new(
  windows_by_group: [List<Window>],
  local: Zone,
  slot_length: Duration,
  range: Span,
) -> QuietSlots {
  first_day = (range.from.round_down(24h) - Moment.epoch()) / 24h
  var quiet = QuietSlots { local, slot_minutes: slot_length / 1m, first_day }
  var kinds = Map<Clocks, Size>()

  // Many groups usually have the same windows.
  var distinct = Map<List<Window>, Size>(), positions = List<Size>()
  for windows in windows_by_group {
    positions.push(distinct.get_or_insert(windows, distinct.size))
  }

  for number in first_day..=(range.until - Moment.epoch()) / 24h {
    day = Moment.epoch() + 24h * number
    kind = kinds.get_or_insert(clocks_around(day, local), quiet.starts.size)
    quiet.kind_by_day.push(kind)
    if kind == quiet.starts.size {
      quiet.day_by_kind.push(day)
      found = distinct.map((windows, _) => quiet_starts(windows, local, slot_length, day))
      quiet.starts.push(positions.map(position => copy found[position]))
    }
  }

  quiet
}

fn quiet_starts(windows: [Window], local: Zone, slot_length: Duration, day: Moment) -> BitSet {
  var starts = BitSet.new()
  if windows.is_empty() { return starts }

  range = Span { from: day, until: day + 24h + slot_length - 1m }
  spans: List<Span> = if cover_the_day(windows) {
    [range]
  } else {
    quiet_hours.spans(windows, local, range)
  }

  for span in spans {
    (first, last) = (span.from.round_up(1m), span.until.round_down(1m) - slot_length)
    if first <= last {
      _ = starts.add_range((first - day) / 1m, (last - day) / 1m + 1)
    }
  }

  starts
}

pub fn QuietSlots.has(self, slot: Int, group: Size) -> Bool {
  (kind, minute) = @locate(slot)
  @starts[kind][group].has(minute)
}

// Returns the kind of day on which the slot begins, and at which minute of it.
fn QuietSlots.locate(self, slot: Int) -> (Size, Int) {
  minute = slot * @slot_minutes
  day = minute.floor_div(day_minutes)
  (@kind_by_day[day - @first_day], minute - day * day_minutes)
}

// The slots that are quiet for all of some groups. For each kind of day, it has the minutes from
// which they could begin, in lists whose minutes are whole slots apart. A day uses one such list.
pub type Openings = all_slots | only(List<List<List<Size>>>)

// If there are `windows`, the slots have to be inside those too.
pub fn QuietSlots.shared_by(self, groups: [Size], windows: [Window] = []) -> Openings {
  if groups.is_empty() and windows.is_empty() { return :all_slots }
  :only(List.filled_by(@starts.size, kind => {
    var shared = if windows.is_empty() {
      copy @starts[kind][groups[0]]
    } else {
      quiet_starts(windows, @local, 1m * @slot_minutes, @day_by_kind[kind])
    }

    for group in groups { shared.retain_all(@starts[kind][group]) }
    var lists = List.filled(@slot_minutes, List<Size>())
    for minute in shared.iter() { lists[minute % @slot_minutes].push(minute) }
    lists
  }))
}

// Returns the first open slot from `first`, up to and not including `end`.
pub fn QuietSlots.first_open(self, openings: Openings, first: Int, end: Int) -> Int? {
  var slot = first
  while slot < end {
    :only(lists_by_kind) = openings else return slot
    (kind, minute) = @locate(slot)
    starts = lists_by_kind[kind][minute % @slot_minutes]
    next = starts.get(starts.partition_point(it => it < minute)) else day_minutes
    if next == minute { return slot }
    slot += (next - minute).ceil_div(@slot_minutes)
  }

  none
}

pub fn QuietSlots.last_open(self, openings: Openings, first: Int, end: Int) -> Int? {
  var slot = end - 1
  while slot >= first {
    :only(lists_by_kind) = openings else return slot
    (kind, minute) = @locate(slot)
    starts = lists_by_kind[kind][minute % @slot_minutes]
    previous: Int = starts.get(starts.partition_point(it => it <= minute) - 1) else -1
    if previous == minute { return slot }
    slot -= (minute - previous).ceil_div(@slot_minutes)
  }

  none
}
