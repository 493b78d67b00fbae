// Says when each airline and area would fall short. It looks at each kiosk's present credential and
// its next turn, and not at the renewals after that.
import json { Json }
import ./airport { Airport, Group }
import ./kiosks { Kiosk, Turn }
import ./outages { Outage, first_shortfall }

pub data GroupForecast {
  id: Text,
  minimum: Int,
  in_use: Int,
  short_at: Moment?,                   // if every planned renewal works
  short_if_renewals_stop_at: Moment?,  // if none does
}

pub GroupForecast is Json { writes_null = true }

pub data Shortfall is Json { airline: Text, at: Moment }

pub data Forecast {
  first_shortfall: Shortfall?,
  airlines: List<GroupForecast>,
  areas: List<GroupForecast>,
}

pub Forecast is Json { writes_null = true }

pub fn forecast(airport: Airport, turns: Map<Text, Turn>, now: Moment) -> Forecast {
  airlines = airport.airlines.map((id, _) => for_group(airport, turns, id, :airline(id), now))
  areas = airport.areas.map((id, _) => for_group(airport, turns, id, :area(id), now))
  Forecast { first_shortfall: earliest(airlines), airlines, areas }
}

fn earliest(airlines: [GroupForecast]) -> Shortfall? {
  claim if result is some(first) {
    any airline in airlines { airline.id == first.airline and airline.short_at == first.at }
  }

  claim every airline in airlines {
    if airline.short_at is some(at) { result is some(first) and first.at <= at }
  }

  airlines
    .filter_map(airline => airline.short_at.map(at => Shortfall { airline: airline.id, at }))
    .min_by(shortfall => shortfall.at)
}

fn for_group(
  airport: Airport,
  turns: Map<Text, Turn>,
  id: Str,
  group: Group,
  now: Moment,
) -> GroupForecast {
  var planned = List<Outage>(), unrenewed = List<Outage>(), in_use = 0
  for kiosk_id, kiosk in airport.kiosks {
    if not group.has(kiosk) { continue }
    planned.push(planned_outage(kiosk, turns.get(kiosk_id), airport.policy.turn_length(), now))
    if kiosk.outlook(now) is :in_use_until(expires_at) {
      in_use += 1
      unrenewed.push(Outage { from: expires_at, until: none })
    }
  }

  minimum = airport.minimum(group)
  GroupForecast {
    id,
    minimum,
    in_use,
    short_at: first_shortfall(planned, minimum, now),
    short_if_renewals_stop_at: first_shortfall(unrenewed, minimum, now),
  }
}

fn planned_outage(kiosk: Kiosk, turn: Turn?, turn_length: Duration, now: Moment) -> Outage {
  match (kiosk.outlook(now), turn) {
    (:down, _) => Outage { from: now, until: none }
    (:back_by(due_by), _) => Outage { from: now, until: due_by }
    (:in_use_until(expires_at), some(own)) if own.is_usable(now, expires_at) => Outage {
      from: own.from,
      until: own.until,
    }

    // It expires, and is then replaced at once.
    (:in_use_until(expires_at), _) => Outage { from: expires_at, until: expires_at + turn_length }
  }
}
