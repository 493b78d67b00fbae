// Groups 0 and 1 are areas, and 2 is an airline.
const north: Groups = [0]
const north_sk: Groups = [0, 2]
const south_sk: Groups = [1, 2]

test "a slot has room until one of the kiosk's groups runs out" {
  var bookings = Bookings.new([2, 2, 1])
  bookings.add(7, north_sk)
  expect bookings.has_room(7, north) and not bookings.has_room(7, south_sk)
  expect bookings.latest(Slots { first: 5, end: 8 }, south_sk) == 6
  expect bookings.latest(Slots { first: 7, end: 8 }, south_sk) is none
  expect bookings.earliest(Slots { first: 7, end: 10 }, south_sk) == 8
  bookings.remove(7, north_sk)
  expect bookings.has_room(7, south_sk)
}

test "a group with nothing to spare has no room even in an empty slot" {
  expect not Bookings.new([2, 2, 0]).has_room(7, north_sk)
}

test "kiosks share a slot only when no empty one is left" {
  var bookings = Bookings.new([2, 2, 1])
  slots = Slots { first: 5, end: 7 }
  for expected in [5, 6, 5, 6] {
    expect bookings.emptiest(slots, north) == expected
    bookings.add(expected, north)
  }

  expect bookings.emptiest(slots, north) is none
  expect bookings.in_area(Slots { first: 6, end: 9 }, north) == 2
  expect bookings.in_area(slots, south_sk) == 0
}
