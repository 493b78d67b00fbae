// Decides whether the airport can do without a kiosk while it switches.
import ./airport { Airport, Group, Needs }
import ./kiosks { Kiosk, counts_as_stuck }

// Returns a group that would be below the minimum in force at some time from `now` to `until`, if
// this kiosk were out of use. It doesn't count on any other kiosk's renewal succeeding.
pub fn group_left_short(
  airport: Airport,
  id: Str,
  kiosk: Kiosk,
  now: Moment,
  until: Moment,
) -> Group? {
  require now <= until
  claim (result is none) == every at: Moment {
    if now <= at <= until { can_do_without(airport, id, kiosk, now, at) }
  }

  area: Group = :area(kiosk.area)
  if not can_spare(airport, id, area, now, until) { return area }
  for name in kiosk.airlines {
    airline: Group = :airline(name)
    if not can_spare(airport, id, airline, now, until) { return airline }
  }

  none
}

fn can_spare(airport: Airport, id: Str, group: Group, now: Moment, until: Moment) -> Bool {
  require now <= until
  claim result == every at: Moment {
    if now <= at <= until { is_enough(airport, id, group, airport.needs(group), now, at) }
  }

  (needs, local) = (airport.needs_for_renewals(group, now), airport.policy.zone())
  needs.hardest_moments(local, now, until)
    .all(at => others_in_use(airport, id, group, at) >= needs.in_force(local, at).minimum)
}

fn others_in_use(airport: Airport, id: Str, group: Group, at: Moment) -> Int {
  airport.kiosks.count((other_id, other) => {
    other_id != id and group.has(other) and other.status(at) is :in_use
  })
}

// Rule 1, in the spec's terms, for a renewal that starts `now`: at this moment, the kiosk's area
// and each of its airlines have enough in use without it.
pub spec fn can_do_without(
  airport: Airport,
  id: Str,
  kiosk: Kiosk,
  now: Moment,
  at: Moment,
) -> Bool {
  (airport.areas.get(kiosk.area) is some(area)
      and is_enough(airport, id, :area(kiosk.area), area, now, at))
    and every name in kiosk.airlines {
      airport.airlines.get(name) is some(airline)
        and is_enough(airport, id, :airline(name), airline, now, at)
    }
}

pub spec fn is_enough(
  airport: Airport,
  id: Str,
  group: Group,
  needs: Needs,
  now: Moment,
  at: Moment,
) -> Bool {
  in_use = airport.kiosks.count(
    (other_id, other) => other_id != id and serves(other, group) and can_be_used(other, at)
  )
  has_stuck = any _, other in airport.kiosks {
    serves(other, group) and counts_as_stuck(other, now)
  }

  in_use >= needs.minimum_at(airport.policy.zone(), at)
    and (in_use >= needs.minimum or not has_stuck)
}

pub spec fn serves(kiosk: Kiosk, group: Group) -> Bool {
  group == :area(kiosk.area) or group is :airline(name) and kiosk.airlines.has(name)
}

pub spec fn can_be_used(kiosk: Kiosk, at: Moment) -> Bool {
  not kiosk.is_out_of_order and kiosk.standing is :holds(credential) and at < credential.expires_at
}
