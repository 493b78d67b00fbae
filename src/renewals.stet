// The steps of a renewal: it starts, and then the agent reports that it worked or failed.
import ./airport { Airport, Group, Needs }
import ./kiosks { Credential, Kiosk, Renewal, Turn, counts_as_stuck, remembered_renewals }
import ./lifetimes
import ./minimums { can_be_used, can_do_without, serves }
import ./retries { retry_at }

pub table Refusal   | reason: Literal {
  withdrawn         | "An operator has to reinstate the kiosk first."
  out_of_order      | "The kiosk is out of order."
  already_switching | "Report how the last renewal ended first."
  area_minimum      | "The kiosk's area would be below its minimum."
  airline_minimum   | "One of the kiosk's airlines would be below its minimum."
  not_its_turn      | "It isn't this kiosk's turn."
  too_soon          | "The kiosk keeps failing, and has to wait until its retry_at."
  not_under_way     | "That renewal isn't under way."
  overdue           | "That renewal is overdue. Don't begin it, and report how it ended."
}

pub type Starter = agent | operator | operator_early

// A renewal is routine if it takes a kiosk out of use. Any other can only help, so it needs no
// turn. An early one needs none either, but it's routine, so it has to keep the minimums.
fn refusal_to_start(
  airport: Airport,
  id: Str,
  kiosk: Kiosk,
  turn: Turn?,
  starter: Starter,
  now: Moment,
) -> Refusal? {
  match kiosk.status(now) {
    :expired | :no_credential => if starter is :agent and retry_at(kiosk, now) is not none {
      :too_soon
    } else {
      none
    }
    :withdrawn => :withdrawn
    :out_of_order => :out_of_order
    :switching | :overdue => :already_switching
    :in_use => {
      until = now + airport.policy.switch_time()
      match minimums.group_left_short(airport, id, kiosk, now, until) {
        some(:area(_)) => :area_minimum
        some(:airline(_)) => :airline_minimum
        none if starter is :operator_early => none
        none => if turn?.is_open(now) == true { none } else { :not_its_turn }
      }
    }
  }
}

// Returns the renewal that this kiosk may now begin, for `record_start`.
pub fn start(
  airport: Airport,
  id: Str,
  kiosk: Kiosk,
  turn: Turn?,
  serial: Str,
  starter: Starter,
  now: Moment,
) -> Renewal {
  // A kiosk that's in use may start exactly when it can be spared, and either it's in its turn or
  // an operator is renewing it early. So nobody is left short at any moment of a routine switch.
  claim if can_be_used(kiosk, now) {
    is_in_turn = turn is some(own) and own.from <= now < own.start_by()
    succeeds
      == ((is_in_turn or starter is :operator_early) and every at: Moment {
        if now <= at <= now + 1m * airport.policy.switch_minutes {
          can_do_without(airport, id, kiosk, now, at)
        }
      })
  }

  // Whatever the windows and the zone come to, an area or an airline is left with the least that
  // its operator allowed. That's its full minimum if it has no quiet one, or if a kiosk is stuck.
  claim if succeeds and can_be_used(kiosk, now) {
    (airport.areas.get(kiosk.area) is some(area)
        and keeps_the_least(airport, id, :area(kiosk.area), area, now))
      and every name in kiosk.airlines {
        airport.airlines.get(name) is some(airline)
          and keeps_the_least(airport, id, :airline(name), airline, now)
      }
  }

  claim if succeeds {
    result.new.expires_at - result.new.issued_at <= 24h * airport.policy.max_lifetime_days
      and result.new.expires_at >= result.new.issued_at + 12h * airport.policy.max_lifetime_days
  }

  claim if succeeds {
    lifetimes.is_staggered(airport, id, kiosk, result.new.expires_at)
  }

  // A shortage never stops a kiosk that has no valid credential from getting one. Only a wait does,
  // and only for an agent.
  claim if kiosk.standing is :lacks | :holds(_) and not kiosk.is_out_of_order {
    can_be_used(kiosk, now)
      or succeeds
        == (starter is not :agent or not (kiosk.waits_until is some(at) and now < at <= now + 1h))
  }

  claim if kiosk.standing is :withdrawn | :switching(_) or kiosk.is_out_of_order { fails }

  // Plans and forecasts count on it coming back only if it was in use.
  claim if succeeds and result.is_routine() { can_be_used(kiosk, now) }
  claim if succeeds and can_be_used(kiosk, now + 1s) { result.is_routine() }

  // It remembers the credential to go back to, and when the kiosk is due back.
  claim if succeeds {
    result.previous == kiosk.credential()
      and result.new.serial == serial
      and now - 1s <= result.new.issued_at <= now
      and result.due_by == now + 1m * airport.policy.switch_minutes
  }

  if refusal_to_start(airport, id, kiosk, turn, starter, now) is some(refusal) { fail refusal }
  issued_at = now.round_down(1s)
  expires_at = lifetimes.choose_expiry(airport, id, kiosk, issued_at)
  Renewal {
    previous: kiosk.credential(),
    new: Credential { serial, issued_at, expires_at },
    due_by: now + airport.policy.switch_time(),
  }
}

spec fn keeps_the_least(
  airport: Airport,
  id: Str,
  group: Group,
  needs: Needs,
  now: Moment,
) -> Bool {
  due_by = now + 1m * airport.policy.switch_minutes
  left = airport.kiosks.count(
    (other_id, other) => other_id != id and serves(other, group) and can_be_used(other, due_by)
  )
  left >= (needs.quiet_minimum else needs.minimum) and every _, other in airport.kiosks {
    if serves(other, group) and counts_as_stuck(other, now) { left >= needs.minimum }
  }
}

pub fn record_start(edit kiosk: Kiosk, renewal: Renewal, now: Moment) {
  // It ends any wait.
  claim identical(kiosk, Kiosk {
    ..old kiosk,
    standing: :switching(renewal),
    waits_until: none,
    attempted_at: now,
  })

  kiosk.standing = :switching(renewal)
  kiosk.waits_until = none
  kiosk.attempted_at = now
}

// A late report is accepted, and so is a repeat.
pub fn complete(edit kiosk: Kiosk, serial: Str, now: Moment) {
  // Only the renewal that's under way changes anything, and it installs its own credential.
  claim if old kiosk.standing is :switching(renewal) and renewal.new.serial == serial {
    succeeds and identical(kiosk, Kiosk {
      ..old kiosk,
      standing: :holds(renewal.new),
      failed_renewals: 0,
      attempted_at: now,
      renewed_at: (old kiosk).renewed_at.last_items(1) + [now],
    })
  } else {
    identical(kiosk, old kiosk)
      and succeeds == (kiosk.standing is :holds(held) and held.serial == serial)
  }

  if kiosk.standing is :holds(credential) and credential.serial == serial { return }
  renewal = under_way(kiosk, serial) else fail Refusal.not_under_way
  kiosk.standing = :holds(renewal.new)
  kiosk.failed_renewals = 0
  kiosk.attempted_at = now
  kiosk.renewed_at = kiosk.renewed_at.last_items(remembered_renewals - 1) + [now]
}

pub fn record_failure(edit kiosk: Kiosk, serial: Str, old_credential_works: Bool, now: Moment) {
  // Only the renewal that's under way can fail. The kiosk goes back to the credential that it had
  // if that still works, and otherwise has none.
  claim if old kiosk.standing is :switching(renewal) and renewal.new.serial == serial {
    succeeds
      and kiosk.standing is :holds(_) | :lacks
      and kiosk.credential() == if old_credential_works { renewal.previous } else { none }
  } else {
    fails and identical(kiosk, old kiosk)
  }

  claim if succeeds {
    identical(kiosk, Kiosk {
      ..old kiosk,
      standing: kiosk.standing,
      failed_renewals: old kiosk.failed_renewals + 1,
      waits_until: kiosk.waits_until,
      attempted_at: now,
    })
  }

  // From the third failure on, a kiosk that's left with no valid credential waits.
  claim if succeeds {
    (kiosk.waits_until is none)
      == (kiosk.failed_renewals < 3 or kiosk.standing is :holds(held) and now < held.expires_at)
  }

  // The wait doubles from a minute, and from the ninth failure on it's an hour.
  claim if succeeds and kiosk.waits_until is some(at) {
    at
      == now + if kiosk.failed_renewals >= 9 { 1h } else { 1m * (1 << (kiosk.failed_renewals - 3)) }
  }

  renewal = under_way(kiosk, serial) else fail Refusal.not_under_way
  kiosk.standing = match renewal.previous {
    some(previous) if old_credential_works => :holds(previous)
    else => :lacks
  }

  kiosk.failed_renewals += 1
  kiosk.attempted_at = now
  kiosk.waits_until = match retries.wait_after(kiosk.failed_renewals) {
    some(wait) if not kiosk.has_valid_credential(now) => now + wait
    else => none
  }
}

// Returns the renewal that's switching this kiosk to that serial.
pub fn under_way(kiosk: Kiosk, serial: Str) -> Renewal? {
  :switching(renewal) = kiosk.standing else return none
  if renewal.new.serial == serial { renewal } else { none }
}
