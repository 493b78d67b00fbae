import time
import tzdata
import ./airport { Needs, SwitchMinutes }
import ./quiet_hours { window, window_between }

// Each has two clock changes. They're alike, except in Apia, where the second skipped a whole day.
table ClockChanges | time_zone: Str        | change: Str            | next_change: Str {
  oslo_spring      | "Europe/Oslo"         | "2027-03-28T01:00:00Z" | "2028-03-26T01:00:00Z"
  oslo_fall        | "Europe/Oslo"         | "2027-10-31T01:00:00Z" | "2028-10-29T01:00:00Z"
  lord_howe        | "Australia/Lord_Howe" | "2027-10-02T15:30:00Z" | "2028-09-30T15:30:00Z"
  nuuk             | "America/Nuuk"        | "2027-03-28T01:00:00Z" | "2028-03-26T01:00:00Z"
  apia             | "Pacific/Apia"        | "2011-09-24T14:00:00Z" | "2011-12-30T10:00:00Z"
}

// They're 30 minutes apart, so that windows often touch and meet a clock change.
type Step = Int where 0 <= it < 48
data Drawn { from: Step, to: Step, is_a_second_late: Bool }
type Windows = List<Drawn> where it.size <= 4

fn windows_of(drawn: Windows) -> List<Window> {
  drawn.filter(it => it.from != it.to).map(it => {
    delay = if it.is_a_second_late { 1s } else { 0s }
    window_between(30m * it.from + delay, 30m * it.to)
  })
}

// Whether a start would find the quiet minimum in force for all of the slot.
fn is_lowered(windows: [Window], local: Zone, from: Moment, length: Duration) -> Bool {
  if windows.is_empty() { return false }
  needs = Needs { minimum: 1, quiet_hours: windows, quiet_minimum: 0 }
  needs.hardest_moments(local, from, from + length - 1us)
    .all(at => needs.in_force(local, at).minimum == 0)
}

test "a slot is quiet exactly when a start would find it so, also around a clock change" (
  changes: ClockChanges,
  switch_minutes: SwitchMinutes,
  first: Windows,
  second: Windows,
) {
  local = tzdata.load(changes.time_zone) else panic("that's a zone")
  from = (time.parse(changes.change) else panic("that's a moment")) - 120h
  change = time.parse(changes.next_change) else panic("that's a moment")
  (windows, length) = ([windows_of(first), windows_of(second)], 2m * switch_minutes)
  if windows.all(it => it.is_empty()) { return }
  quiet = QuietSlots.new(windows, local, length, Span { from, until: change + 72h })

  // By the second change, days reuse the answers of earlier ones.
  begin = (change - 72h - Moment.epoch()) / length
  end = (change + 72h - Moment.epoch()) / length
  var shared = List<Int>()
  for slot in begin..end {
    lowered = windows.map(it => is_lowered(it, local, Moment.epoch() + length * slot, length))
    expect [quiet.has(slot, 0), quiet.has(slot, 1)] == lowered
    if lowered.all(it => it) { shared.push(slot) }
  }

  openings = quiet.shared_by([0, 1])
  expect windows[1].is_empty() or quiet.shared_by([0], windows[1]) == openings
  for slot in begin..end {
    before = shared.partition_point(it => it < slot)
    expect quiet.first_open(openings, slot, end) == shared.get(before)
    expect quiet.last_open(openings, begin, slot) == shared.get(before - 1)
  }
}

test "a slot that doesn't divide the day fits a short window on some days only" {
  // Slots of 14 minutes begin at midnight on every seventh day.
  range = Span { from: Moment.epoch(), until: Moment.epoch() + 240h }
  quiet = QuietSlots.new([[window("00:00", "00:14")]], Zone.new_utc(), 14m, range)
  expect quiet.first_open(quiet.shared_by([0]), 1, 1_000) == 720
  expect quiet.last_open(quiet.shared_by([0]), 0, 720) == 0
}
