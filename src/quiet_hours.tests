import tzdata

pub fn window(from: Str, to: Str) -> Window {
  Window {
    from: TimeOfDay.parse(from) else panic("that's a time"),
    to: TimeOfDay.parse(to) else panic("that's a time"),
  }
}

// Both are counted from midnight, and may be on the next day.
pub fn window_between(from: Duration, to: Duration) -> Window {
  midnight = TimeOfDay.from_ms_since_midnight(0)
  Window { from: midnight.plus(from), to: midnight.plus(to) }
}

fn oslo() -> Zone { tzdata.load("Europe/Oslo") else panic("that's a zone") }
fn utc(text: Str) -> Moment { time.parse("2027-{text}:00Z") else panic("that's a moment") }
fn span(from: Str, until: Str) -> Span { Span { from: utc(from), until: utc(until) } }

test "a window is in local time, and may run past midnight" {
  expect spans([window("23:00", "04:00")], oslo(), span("01-10T01:00", "01-11T02:00"))
    == [span("01-10T01:00", "01-10T03:00"), span("01-10T22:00", "01-11T02:00")]
}

test "a night is whole, however little of it is in the range" {
  expect nights([window("23:00", "04:00")], oslo(), span("01-10T02:59", "01-11T22:00"))
    == [span("01-09T22:00", "01-10T03:00"), span("01-10T22:00", "01-11T03:00")]
}

test "windows that touch or overlap are joined" {
  windows = [window("03:00", "05:00"), window("01:00", "03:00"), window("03:30", "04:00")]
  expect spans(windows, oslo(), span("01-09T12:00", "01-10T12:00"))
    == [span("01-10T00:00", "01-10T04:00")]
}

test "with no windows, every day is quiet" {
  expect spans([], oslo(), span("01-09T12:00", "01-10T12:00"))
    == [span("01-09T12:00", "01-09T23:00"), span("01-09T23:00", "01-10T12:00")]
}

test "the night is shorter or longer when the clocks change" {
  night = [window("01:00", "04:00")]
  expect spans(night, oslo(), span("03-27T12:00", "03-28T12:00"))
    == [span("03-28T00:00", "03-28T02:00")]
  expect spans(night, oslo(), span("10-30T12:00", "10-31T12:00"))
    == [span("10-30T23:00", "10-31T03:00")]
}

test "the quiet time of a range adds up the windows that it touches" {
  quiet = [span("01-10T01:00", "01-10T02:00"), span("01-10T02:30", "01-10T04:00")]
  expect time_inside(quiet, span("01-10T01:40", "01-10T03:00")) == 50m
  expect time_inside(quiet, span("01-10T02:00", "01-10T02:30")) == 0s
}

type HalfHour = Int where 0 <= it < 48

test "a span never has a time that the clock shows as busy" (from: HalfHour, to: HalfHour) {
  if from == to { return }
  quiet = window_between(30m * from, 30m * to)
  for range in [span("03-26T12:00", "03-30T12:00"), span("10-29T12:00", "11-02T12:00")] {
    found = spans([quiet], oslo(), range)
    expect found.size >= 3
    for part in found {
      for step in 0..(part.until - part.from) / 15m {
        shown = oslo().to_local(part.from + 15m * step).time
        (has_begun, has_ended) = (shown >= quiet.from, shown >= quiet.to)
        expect if from < to { has_begun and not has_ended } else { has_begun or not has_ended }
      }
    }
  }
}

type Hour = Int where 0 <= it < 24
data Hours { from: Hour, to: Hour }

test "windows cover the day exactly when every hour is in one" (drawn: List<Hours>) {
  kept = drawn.filter(it => it.from != it.to)
  windows = kept.map(it => window_between(1h * it.from, 1h * it.to))
  expect cover_the_day(windows) == List.filled_by(24, hour => hour).all(hour => {
    kept.any(it => (hour - it.from).floor_mod(24) < (it.to - it.from).floor_mod(24))
  })
}
