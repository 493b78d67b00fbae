import zone { Zone }
import ./quiet_hours { Span, Window, window }

// Groups 0 and 1 are areas, and 2 is an airline.
const north = BitSet.of([0])
const north_sk = BitSet.of([0, 2])
const south_sk = BitSet.of([1, 2])

// Slots are an hour long, and those of the first two days are known.
fn with_quiet_hours(spare: List<Spare>, windows: [List<Window>]) -> Bookings {
  range = Span { from: Moment.epoch(), until: Moment.epoch() + 47h }
  Bookings.new(spare, Frozen.of(QuietSlots.new(windows, Zone.new_utc(), 1h, range)))
}

fn sparing(counts: [Int]) -> Bookings {
  with_quiet_hours(counts.map(count => Spare { always: count, when_quiet: count }), [])
}

test "a slot has room until one of the kiosk's groups runs out" {
  var bookings = sparing([2, 2, 1])
  bookings.add(7, north_sk)
  expect bookings.has_room(7, north) and not bookings.has_room(7, south_sk)
  expect bookings.latest(Slots { first: 5, end: 8 }, south_sk, :all_slots) == 6
  expect bookings.latest(Slots { first: 7, end: 8 }, south_sk, :all_slots) is none
  expect bookings.earliest(Slots { first: 7, end: 10 }, south_sk, :all_slots) == 8
  bookings.remove(7, north_sk)
  expect bookings.has_room(7, south_sk)
}

test "a group with nothing to spare has no room even in an empty slot" {
  expect not sparing([2, 2, 0]).has_room(7, north_sk)
}

test "kiosks share a slot only when no empty one is left" {
  var bookings = sparing([2, 2, 1])
  slots = Slots { first: 5, end: 7 }
  for expected in [5, 6, 5, 6] {
    expect bookings.emptiest(slots, north, :all_slots) == expected
    bookings.add(expected, north)
  }

  expect bookings.emptiest(slots, north, :all_slots) is none
}

test "a group can spare more in a slot that's wholly inside its own quiet hours" {
  var bookings = with_quiet_hours(
    [
      Spare { always: -1, when_quiet: 2 },
      Spare { always: 2, when_quiet: 2 },
      Spare { always: 1, when_quiet: 2 },
    ],
    [[window("01:00", "04:30")], [], [window("03:00", "06:00")]],
  )

  (slots, openings) = (Slots { first: 0, end: 24 }, bookings.openings(north_sk))
  expect bookings.latest(slots, north_sk, openings) == 3
  for expected in [1, 2, 3, 3] {
    expect bookings.earliest(slots, north_sk, openings) == expected
    bookings.add(expected, north_sk)
  }

  expect bookings.emptiest(slots, north_sk, openings) is none
  expect bookings.emptiest(Slots { first: 0, end: 48 }, north_sk, openings) == 25
}
