// Says when each airline and area would fall short. It looks at each kiosk's present credential and
// its next turn, and not at the renewals after that.
part forecast_spec

import json { Json }
import zone { Zone }
import ./airport { Airport, Group, Needs, Policy }
import ./kiosks { Kiosk, Turn, counts_as_stuck }
import ./minimums { can_be_used, serves }
import ./outages { Outage, first_shortfall, in_use_at }

pub data GroupForecast {
  id: Text,
  minimum: Int,
  minimum_now: Int,
  paused_by: List<Text>,
  in_use: Int,
  short_at: Moment?,                   // if every planned renewal works
  short_if_renewals_stop_at: Moment?,  // if none does
}

pub GroupForecast is Json { writes_null = true }

pub data Shortfall is Json { airline: Text, at: Moment }

pub data Forecast {
  first_shortfall: Shortfall?,
  airlines: List<GroupForecast>,
  areas: List<GroupForecast>,
}

pub Forecast is Json { writes_null = true }

pub fn forecast(airport: Airport, turns: Map<Text, Turn>, now: Moment) -> Forecast {
  spec kiosks = airport.kiosks.entry_list()

  // Each airline and area has one line, and it's right.
  claim result.airlines.map(line => line.id) == airport.airlines.keys()
  claim result.areas.map(line => line.id) == airport.areas.keys()
  claim every line in result.airlines { is_right(line, airport, turns, :airline(line.id), now) }
  claim every line in result.areas { is_right(line, airport, turns, :area(line.id), now) }

  // Rule 5: the airline that's named is short at that time, and none is short any earlier.
  claim if result.first_shortfall is some(first) {
    now <= first.at
      and airport.airlines.get(first.airline) is some(airline)
      and count_as_planned(kiosks, turns, airport.policy, :airline(first.airline), now, first.at)
        < airline.minimum_at(airport.policy.zone(), first.at)
  }

  claim every id, airline in airport.airlines {
    every at: Moment {
      if now <= at
          and count_as_planned(kiosks, turns, airport.policy, :airline(id), now, at)
            < airline.minimum_at(airport.policy.zone(), at) {
        result.first_shortfall is some(first) and first.at <= at
      }
    }
  }

  // Whatever the plan hopes for, an airline that's short at this moment is reported at once.
  claim every id, airline in airport.airlines {
    if count_unrenewed(kiosks, :airline(id), now) < airline.minimum_at(airport.policy.zone(), now) {
      result.first_shortfall?.at == now
    }
  }

  proof hopes_for_nothing_yet(airport, turns, now)
  local = airport.policy.zone()
  airlines =
    airport.airlines.map((id, _) => for_group(airport, turns, id, :airline(id), local, now))
  areas = airport.areas.map((id, _) => for_group(airport, turns, id, :area(id), local, now))
  Forecast { first_shortfall: earliest(airlines), airlines, areas }
}

fn earliest(airlines: [GroupForecast]) -> Shortfall? {
  claim if result is some(first) {
    any airline in airlines { airline.id == first.airline and airline.short_at == first.at }
  }

  claim every airline in airlines {
    if airline.short_at is some(at) { result is some(first) and first.at <= at }
  }

  airlines
    .filter_map(airline => airline.short_at.map(at => Shortfall { airline: airline.id, at }))
    .min_by(shortfall => shortfall.at)
}

fn for_group(
  airport: Airport,
  turns: Map<Text, Turn>,
  id: Str,
  group: Group,
  local: Zone,
  now: Moment,
) -> GroupForecast {
  claim result.id == id
  claim if identical(local, airport.policy.zone()) { is_right(result, airport, turns, group, now) }

  var planned = List<Outage>(), unrenewed = List<Outage>(), in_use = 0
  spec kiosks = airport.kiosks.entry_list()
  spec var done = 0
  for kiosk_id, kiosk in airport.kiosks {
    // The outages so far give the right counts for the kiosks so far.
    invariant 0 <= done <= kiosks.size and identical(_rest.entry_list(), kiosks[done..])
    invariant in_use == count_unrenewed(kiosks[..done], group, now)
    invariant every at: Moment {
      at < now or in_use_at(unrenewed, at) == count_unrenewed(kiosks[..done], group, at)
    }

    invariant every at: Moment {
      at < now
        or in_use_at(planned, at)
          == count_as_planned(kiosks[..done], turns, airport.policy, group, now, at)
    }

    spec done += 1
    if not group.has(kiosk) { continue }
    planned.push(planned_outage(kiosk, turns.get(kiosk_id), airport.policy.turn_length(), now))
    if kiosk.outlook(now) is :in_use_until(expires_at) {
      in_use += 1
      unrenewed.push(Outage { from: expires_at, until: none })
    }
  }

  needs = airport.needs(group)
  GroupForecast {
    id,
    minimum: needs.minimum,
    minimum_now: needs.in_force(local, now).minimum,
    paused_by: airport.paused_by(group, now),
    in_use,
    short_at: first_shortfall(planned, needs, local, now),
    short_if_renewals_stop_at: first_shortfall(unrenewed, needs, local, now),
  }
}

fn planned_outage(kiosk: Kiosk, turn: Turn?, turn_length: Duration, now: Moment) -> Outage {
  claim every at: Moment {
    if now <= at {
      (at < result.from or result.until is some(end) and end <= at)
        == works_as_planned(kiosk, turn, turn_length, now, at)
    }
  }

  match (kiosk.outlook(now), turn) {
    (:down, _) => Outage { from: now, until: none }
    (:back_by(due_by), _) => Outage { from: now, until: due_by }
    (:in_use_until(expires_at), some(own)) if own.is_usable(now, expires_at) => Outage {
      from: own.from,
      until: own.until,
    }

    // It expires, and is then replaced at once.
    (:in_use_until(expires_at), _) => Outage { from: expires_at, until: expires_at + turn_length }
  }
}
