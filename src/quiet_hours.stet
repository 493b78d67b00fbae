// Turns daily quiet hours, which are in local time, into stretches of real time.
import json { Json }
import time { Date, TimeOfDay }
import zone { LocalTime, Zone }

// If `to` is earlier than `from`, the window runs past midnight.
pub data Window is Json { from: TimeOfDay, to: TimeOfDay }
  where from != to, "can't begin and end at the same time"

// It includes `from`, and not `until`.
pub data Span { from: Moment, until: Moment }

// Returns the quiet parts of `range` in order, with windows that touch joined together. An area
// that has no windows is always quiet, and gets a span for each day.
pub fn spans(windows: [Window], local: Zone, range: Span) -> List<Span> {
  var found = List<Span>()

  // A window that began the day before may still be open.
  first_day = local.to_local(range.from).date.day_number() - 1
  for day in first_day..=local.to_local(range.until).date.day_number() {
    (today, tomorrow) = (Date.from_day_number(day), Date.from_day_number(day + 1))
    if windows.is_empty() {
      found.push(Span { from: local.start_of_day(today), until: local.start_of_day(tomorrow) })
    }

    for window in windows {
      last_day = if window.to < window.from { tomorrow } else { today }
      (_, from) = readings(local, today, window.from)
      (until, _) = readings(local, last_day, window.to)
      found.push(Span { from, until })
    }
  }

  inside = found
    .map(span => Span { from: max(span.from, range.from), until: min(span.until, range.until) })
    .filter(span => span.from < span.until)
  if windows.is_empty() { inside } else { joined(inside) }
}

// A day and a clock change. Only windows that cover the whole day make a longer one.
const longest_night = 26h

// Returns the stretches of quiet time that `range` touches, in order, without cutting them short.
pub fn nights(windows: [Window], local: Zone, range: Span) -> List<Span> {
  wider = Span { from: range.from - longest_night, until: range.until + longest_night }
  spans(windows, local, wider)
    .filter(night => range.from < night.until and night.from < range.until)
}

// How much of `range` is inside these spans, which are in order and don't overlap.
pub fn time_inside(quiet: [Span], range: Span) -> Duration {
  first = quiet.partition_point(span => span.until <= range.from)
  end = quiet.partition_point(span => span.from < range.until)
  quiet[first..end].sum(span => min(span.until, range.until) - max(span.from, range.from))
}

// Whether this moment is in one of the windows.
pub spec fn is_quiet(windows: [Window], local: Zone, at: Moment) -> Bool {
  any span in spans(windows, local, day_of(at)) { span.from <= at < span.until }
}

// Returns a stretch of quiet time that has this moment in it. It may be only part of a night.
pub fn span_around(windows: [Window], local: Zone, at: Moment) -> Span? {
  claim (result is not none) == is_quiet(windows, local, at)
  claim if result is some(span) {
    span.from <= at < span.until and every other: Moment {
      if span.from <= other < span.until { is_quiet(windows, local, other) }
    }
  }

  day = day_of(at)
  span = try spans(windows, local, day).first_where(it => it.from <= at < it.until)
  Span { from: max(span.from, day.from), until: min(span.until, day.until) }
}

// It's a day in UTC.
fn day_of(at: Moment) -> Span {
  day = at.micros().floor_div(24h.micros())
  Span { from: Moment.epoch() + 24h * day, until: Moment.epoch() + 24h * (day + 1) }
}

// A search for a busy moment has to ask this first, or it would never end. Busy time can only begin
// where a window ends.
pub fn cover_the_day(windows: [Window]) -> Bool {
  not windows.is_empty() and windows.all(ended => windows.any(other => other.has(ended.to)))
}

fn Window.has(self, time: TimeOfDay) -> Bool {
  if @from < @to { @from <= time and time < @to } else { @from <= time or time < @to }
}

// The earlier and the later moment that a local time could mean. They differ when the clocks
// change, and a window then takes whichever makes it shorter.
fn readings(local: Zone, date: Date, time: TimeOfDay) -> (Moment, Moment) {
  match local.to_moment(LocalTime { date, time }) {
    :unique(moment) => (moment, moment)
    :ambiguous(earlier, later) | :skipped(earlier, later) => (earlier, later)
  }
}

fn joined(parts: [Span]) -> List<Span> {
  var whole = List<Span>()
  for part in parts.sorted_by(span => span.from) {
    if whole.last() is some(last) and part.from <= last.until {
      whole[whole.size - 1].until = max(last.until, part.until)
    } else {
      whole.push(part)
    }
  }

  whole
}
