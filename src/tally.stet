// Counts how many of one area's kiosks renew in a night. A kiosk can have two slots here, one for
// its last attempt and one for its next turn, and it counts once if a night has both.
import ./bookings { Slots }

// `last_attempt` is that of the same kiosk, if this is a turn.
data Mark { slot: Int, last_attempt: Int? }

pub type Tally { marks: List<Mark> }  // in order

pub fn Tally.new() -> Tally { Tally { marks: [] } }

pub fn Tally.add_attempt(edit self, slot: Int) { @add_turn(slot, none) }

pub fn Tally.add_turn(edit self, slot: Int, last_attempt: Int?) {
  @marks.insert(@count_before(slot), Mark { slot, last_attempt })
}

pub fn Tally.remove_turn(edit self, slot: Int, last_attempt: Int?) {
  at = @marks.find(Mark { slot, last_attempt }) else panic("it was added")
  _ = @marks.remove(at)
}

pub fn Tally.kiosks_in(self, night: Slots) -> Int {
  @marks[@count_before(night.first)..@count_before(night.end)].count(
    mark => not night.has(mark.last_attempt)
  )
}

fn Tally.count_before(self, slot: Int) -> Size { @marks.partition_point(it => it.slot < slot) }

test "a kiosk counts once in a night that has both its attempt and its turn" {
  var tally = Tally.new()
  (tonight, tomorrow) = (Slots { first: 5, end: 8 }, Slots { first: 8, end: 11 })
  tally.add_attempt(5)
  tally.add_turn(7, none)
  tally.add_turn(7, 5)
  expect tally.kiosks_in(tonight) == 2 and tally.kiosks_in(tomorrow) == 0
  tally.remove_turn(7, 5)
  tally.add_turn(8, 5)
  expect tally.kiosks_in(tonight) == 2 and tally.kiosks_in(tomorrow) == 1
}
