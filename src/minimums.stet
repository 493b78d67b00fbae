// Decides whether the airport can do without a kiosk while it switches.
import ./airport { Airport, Group }
import ./kiosks { Kiosk }

// Returns a group that would be below its minimum at some time up to `until`, if this kiosk were
// out of use. It doesn't count on any other kiosk's renewal succeeding.
pub fn group_left_short(airport: Airport, id: Str, kiosk: Kiosk, until: Moment) -> Group? {
  claim (result is none) == can_do_without(airport, id, kiosk, until)

  area: Group = :area(kiosk.area)
  if others_in_use(airport, id, area, until) < airport.needs(area).minimum { return area }
  for name in kiosk.airlines {
    airline: Group = :airline(name)
    if others_in_use(airport, id, airline, until) < airport.needs(airline).minimum {
      return airline
    }
  }

  none
}

fn others_in_use(airport: Airport, id: Str, group: Group, at: Moment) -> Int {
  airport.kiosks.count((other_id, other) => {
    other_id != id and group.has(other) and other.status(at) is :in_use
  })
}

// Rule 1, in the spec's terms: at this moment, the kiosk's area and each of its airlines have their
// minimum in use without it.
pub spec fn can_do_without(airport: Airport, id: Str, kiosk: Kiosk, at: Moment) -> Bool {
  area_is_covered = airport.areas.get(kiosk.area) is some(area)
    and area.minimum <= airport.kiosks.count((other_id, other) => {
      other_id != id and other.area == kiosk.area and can_be_used(other, at)
    })

  area_is_covered and every name in kiosk.airlines {
    airport.airlines.get(name) is some(airline)
      and airline.minimum <= airport.kiosks.count((other_id, other) => {
        other_id != id and other.airlines.has(name) and can_be_used(other, at)
      })
  }
}

pub spec fn can_be_used(kiosk: Kiosk, at: Moment) -> Bool {
  not kiosk.is_out_of_order and kiosk.standing is :holds(credential) and at < credential.expires_at
}

// Time only takes kiosks out of use, so it's enough to look at the end of a switch.
pub proof fn holds_until_then(airport: Airport, id: Str, kiosk: Kiosk, at: Moment, until: Moment) {
  require at <= until, can_do_without(airport, id, kiosk, until)
  claim can_do_without(airport, id, kiosk, at)
}
