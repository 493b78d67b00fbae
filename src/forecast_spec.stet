// What a forecast has to say, in the words of NOTES.md. None of it uses the code that works it out.
part of forecast

// Whether a kiosk will be in use at a moment from `now` on, if routine renewals work.
spec fn works_as_planned(
  kiosk: Kiosk,
  turn: Turn?,
  turn_length: Duration,
  now: Moment,
  at: Moment,
) -> Bool {
  not kiosk.is_out_of_order and match kiosk.standing {
    :holds(credential) if credential.expires_at <= now => false
    :holds(credential) => match turn {
      some(own)
        if now < own.from + (own.until - own.from) / 2 and own.until <= credential.expires_at =>
          at < own.from or own.until <= at
      else => at < credential.expires_at or credential.expires_at + turn_length <= at
    }

    // It's counted on only if it isn't overdue, and was in use when it began.
    :switching(renewal) => now < renewal.due_by <= at
      and renewal.previous is some(previous)
      and previous.expires_at - renewal.new.issued_at >= 1s
    :lacks | :withdrawn => false
  }
}

spec fn count_as_planned(
  kiosks: [MapEntry<Text, Kiosk>],
  turns: Map<Text, Turn>,
  policy: Policy,
  group: Group,
  now: Moment,
  at: Moment,
) -> Int {
  kiosks.count(it => {
    serves(it.value, group)
      and works_as_planned(it.value, turns.get(it.key), 2m * policy.switch_minutes, now, at)
  })
}

spec fn count_unrenewed(kiosks: [MapEntry<Text, Kiosk>], group: Group, at: Moment) -> Int {
  kiosks.count(it => serves(it.value, group) and can_be_used(it.value, at))
}

// Whether `found` is the first moment from `now` on that's short, and none only if there isn't one.
spec fn is_first(found: Moment?, now: Moment, is_short: fn(Moment) -> Bool) -> Bool {
  (found is none or found is some(first) and now <= first and is_short(first))
    and every at: Moment {
      if now <= at and is_short(at) { found is some(first) and first <= at }
    }
}

spec fn names_the_stuck(
  ids: [Text],
  airport: Airport,
  group: Group,
  needs: Needs,
  now: Moment,
) -> Bool {
  ids.is_sorted() and every id: Text {
    ids.has(id)
      == (needs.quiet_minimum is not none
        and airport.kiosks.get(id) is some(kiosk)
        and serves(kiosk, group)
        and counts_as_stuck(kiosk, now))
  }
}

spec fn is_right(
  line: GroupForecast,
  airport: Airport,
  turns: Map<Text, Turn>,
  group: Group,
  now: Moment,
) -> Bool {
  kiosks = airport.kiosks.entry_list()
  local = airport.policy.zone()
  entered = match group {
    :area(name) => airport.areas.get(name)
    :airline(name) => airport.airlines.get(name)
  }

  entered is some(needs)
    and line.minimum == needs.minimum
    and line.minimum_now == needs.minimum_at(local, now)
    and names_the_stuck(line.paused_by, airport, group, needs, now)
    and line.in_use == count_unrenewed(kiosks, group, now)
    and is_first(
      line.short_at,
      now,
      at => count_as_planned(kiosks, turns, airport.policy, group, now, at)
        < needs.minimum_at(local, at),
    )
    and is_first(
      line.short_if_renewals_stop_at,
      now,
      at => count_unrenewed(kiosks, group, at) < needs.minimum_at(local, at),
    )
}

proof fn hopes_for_nothing_yet(airport: Airport, turns: Map<Text, Turn>, now: Moment) {
  spec kiosks = airport.kiosks.entry_list()
  claim every group: Group {
    count_as_planned(kiosks, turns, airport.policy, group, now, now)
      <= count_unrenewed(kiosks, group, now)
  }
}
