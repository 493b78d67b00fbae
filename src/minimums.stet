// Decides whether the airport can do without a kiosk while it switches.
import ./airport { Airport, Group }
import ./kiosks { Kiosk }

// Returns a group that would be below the minimum in force at some time from `now` to `until`, if
// this kiosk were out of use. It doesn't count on any other kiosk's renewal succeeding.
pub fn group_left_short(
  airport: Airport,
  id: Str,
  kiosk: Kiosk,
  now: Moment,
  until: Moment,
) -> Group? {
  require now <= until
  claim (result is none) == every at: Moment {
    if now <= at <= until { can_do_without(airport, id, kiosk, at) }
  }

  area: Group = :area(kiosk.area)
  if not can_spare(airport, id, area, now, until) { return area }
  for name in kiosk.airlines {
    airline: Group = :airline(name)
    if not can_spare(airport, id, airline, now, until) { return airline }
  }

  none
}

fn can_spare(airport: Airport, id: Str, group: Group, now: Moment, until: Moment) -> Bool {
  (needs, local) = (airport.needs(group), airport.policy.zone())
  needs.hardest_moments(local, now, until)
    .all(at => others_in_use(airport, id, group, at) >= needs.in_force(local, at).minimum)
}

fn others_in_use(airport: Airport, id: Str, group: Group, at: Moment) -> Int {
  airport.kiosks.count((other_id, other) => {
    other_id != id and group.has(other) and other.status(at) is :in_use
  })
}

// Rule 1, in the spec's terms: at this moment, the kiosk's area and each of its airlines have the
// minimum in force without it.
pub spec fn can_do_without(airport: Airport, id: Str, kiosk: Kiosk, at: Moment) -> Bool {
  local = airport.policy.zone()
  area_is_covered = airport.areas.get(kiosk.area) is some(area)
    and area.minimum_at(local, at) <= airport.kiosks.count((other_id, other) => {
      other_id != id and other.area == kiosk.area and can_be_used(other, at)
    })

  area_is_covered and every name in kiosk.airlines {
    airport.airlines.get(name) is some(airline)
      and airline.minimum_at(local, at) <= airport.kiosks.count((other_id, other) => {
        other_id != id and other.airlines.has(name) and can_be_used(other, at)
      })
  }
}

pub spec fn can_be_used(kiosk: Kiosk, at: Moment) -> Bool {
  not kiosk.is_out_of_order and kiosk.standing is :holds(credential) and at < credential.expires_at
}
