// The rules that every change has to pass. Each is checked as the server runs, and all but the
// limits on size and the rule about readers are also proved for every route and job.
part of state

pub State is saved_state.Stored {
  fn rules(before: State, after: State, edit tx: Tx) {
    // A new table won't compile until it's listed here.
    State {
      policy,
      areas,
      airlines,
      kiosks,
      withdrawals,
      retired,
      turns: _,
      reviews: _,
      planned_at: _,
    } = after

    minimums_kept = kiosks.all_changes(before.kiosks, (_, was, now_is) => {
      kiosk = now_is else return true
      :switching(renewal) = kiosk.standing else return true
      end = max(renewal.due_by, tx.now + policy.switch_time())
      was?.status(tx.now) != :in_use or after.has_minimums(kiosk, tx.now, end)
    })

    kept_minimums = tx.keeps_rule("a routine renewal keeps every minimum", minimums_kept)
    proved require kept_minimums

    turns_kept = kiosks.all_changes(before.kiosks, (id, was, now_is) => {
      if was?.status(tx.now) != :in_use or now_is?.standing is not some(:switching(_)) {
        return true
      }

      tx.role >= operator_role or before.turns.get(id)?.is_open(tx.now) == true
    })

    kept_turns = tx.keeps_rule("only an operator starts a kiosk outside its turn", turns_kept)
    proved require kept_turns

    old_remembered = kiosks.all_changes(before.kiosks, (_, was, now_is) => {
      some(:switching(renewal)) = now_is?.standing else return true
      renewal.previous == was?.credential()
    })

    kept_old = tx.keeps_rule("a switch keeps the credential to go back to", old_remembered)
    proved require kept_old

    expiries_apart = kiosks.all_changes(before.kiosks, (id, was, now_is) => {
      kiosk = now_is else return true
      :switching(renewal) = kiosk.standing else return true
      was?.standing == kiosk.standing or after.has_room_for(id, kiosk, renewal.new.expires_at)
    })

    kept_apart = tx.keeps_rule("a new expiry is apart from its neighbors'", expiries_apart)
    proved require kept_apart

    none_stretched = kiosks.all_changes(before.kiosks, (_, was, now_is) => {
      earlier = was?.credentials() else []
      (now_is?.credentials() else []).all(credential => is_unstretched(credential, earlier, policy))
    })

    tx.guard_rule("no credential is stretched", none_stretched)

    dates_kept = kiosks.all_changes(before.kiosks, (_, was, now_is) => {
      held = now_is?.credentials() else []
      held.all(it => not after.is_redated(it))
        and (was?.credentials() else []).all(
          it => held.has(it) or retired.get(it.serial) == it.dates()
        )
    })

    retired_final = retired.all_old_rows(before.retired, _ => false)
    tx.guard_rule("a serial keeps its dates for good", dates_kept and retired_final)

    withdrawals_final = withdrawals.all_changes(before.withdrawals, (serial, was, _) => {
      was is none and after.holder(serial) is none
    })

    none_revived = kiosks.all_changes(before.kiosks, (_, _, now_is) => {
      (now_is?.credentials() else []).all(credential => not withdrawals.has(credential.serial))
    })

    tx.guard_rule("a withdrawn credential never comes back", withdrawals_final and none_revived)

    all_withdrawn = kiosks.all_changes(before.kiosks, (_, was, now_is) => {
      now_is?.standing != :withdrawn
        or (was?.credentials() else []).all(it => withdrawals.has(it.serial))
    })

    kept_all_withdrawn =
      tx.keeps_rule("a withdrawal takes all of a kiosk's credentials", all_withdrawn)
    proved require kept_all_withdrawn

    waits_kept = kiosks.all_changes(before.kiosks, (_, was, now_is) => {
      (some(earlier), some(kiosk)) = (was, now_is) else return true
      if earlier.standing is :switching(_) or retry_at(earlier, tx.now) is none { return true }
      if kiosk.standing is :switching(_) {
        tx.role >= operator_role
      } else {
        kiosk.waits_until == earlier.waits_until
      }
    })

    kept_waits = tx.keeps_rule("only an operator's start cuts a wait short", waits_kept)
    proved require kept_waits

    // No route or job can break those rules. Only the tests that do so on purpose skip this.
    if not tx.skips_proof {
      proved require if before.is_valid() { after.is_valid() }
      proved require if before.is_valid() { none_stretched }
      proved require if before.is_valid() { dates_kept and retired_final }
      proved require if before.is_valid() { withdrawals_final and none_revived }
      proved require if before.is_valid() { keeps_history(before, after) }
    }

    // A job has no caller.
    tx.guard_rule("a reader changes nothing", tx.caller_id == "" or tx.role >= agent_role)

    tx.guard_rule("areas fit", areas.size() <= max_areas, message: "There are too many areas.")
    airlines_fit = airlines.size() <= max_airlines
    tx.guard_rule("airlines fit", airlines_fit, message: "There are too many airlines.")
    tx.guard_rule("kiosks fit", kiosks.size() <= max_kiosks, message: "There are too many kiosks.")
  }
}

// Whether this kiosk's area and airlines have their minimums from `now` to `end`. It counts the
// stored rows for itself, so that it doesn't share a slip with the code that decides.
fn State.has_minimums(self, kiosk: Kiosk, now: Moment, end: Moment) -> Bool {
  require now <= end
  claim result == @stays_covered(kiosk, now, end)

  rows = @kiosks.all().to_list()
  area = @areas.get(kiosk.area) else return false
  has_enough(rows, @policy, :area(kiosk.area), area, now, end) and kiosk.airlines.all(name => {
    @airlines.get(name) is some(airline)
      and has_enough(rows, @policy, :airline(name), airline, now, end)
  })
}

fn has_enough(
  rows: [(Text, Kiosk)],
  policy: Policy,
  group: Group,
  needs: Needs,
  now: Moment,
  end: Moment,
) -> Bool {
  require now <= end
  claim result == every at: Moment {
    if now <= at <= end { are_enough(rows, policy, group, needs, now, at) }
  }

  local = policy.zone()
  is_paused = rows.any(((_, it)) => it.is_stuck(now) and group.has(it))
  needs.hardest_moments(local, now, end).all(at => {
    minimum = if is_paused { needs.minimum } else { needs.in_force(local, at).minimum }
    minimum <= rows.count(((_, it)) => group.has(it) and it.status(at) is :in_use)
  })
}

// Rule 1, of the stored rows.
pub spec fn State.stays_covered(self, kiosk: Kiosk, now: Moment, end: Moment) -> Bool {
  every at: Moment {
    if now <= at <= end { @is_covered(kiosk, now, at) }
  }
}

spec fn State.is_covered(self, kiosk: Kiosk, now: Moment, at: Moment) -> Bool {
  rows = @kiosks.entries()
  area_is_covered = @areas.row(kiosk.area) is some(area)
    and are_enough(rows, @policy, :area(kiosk.area), area, now, at)

  area_is_covered and every name in kiosk.airlines {
    @airlines.row(name) is some(airline)
      and are_enough(rows, @policy, :airline(name), airline, now, at)
  }
}

// They keep the minimum that's in force at that moment, and the full one if any was stuck `now`.
spec fn are_enough(
  rows: [(Text, Kiosk)],
  policy: Policy,
  group: Group,
  needs: Needs,
  now: Moment,
  at: Moment,
) -> Bool {
  in_use = rows.count(((_, it)) => serves(it, group) and can_be_used(it, at))
  has_stuck = any (_, it) in rows { serves(it, group) and counts_as_stuck(it, now) }
  in_use >= needs.minimum_at(policy.zone(), at) and (in_use >= needs.minimum or not has_stuck)
}

fn State.has_room_for(self, id: Str, kiosk: Kiosk, expires_at: Moment) -> Bool {
  claim result == @is_staggered(id, kiosk, expires_at)

  rows = @kiosks.all().to_list()
  count = rows.count(((other_id, other)) => other_id != id and kiosk.is_neighbor_of(other))
  least = @policy.max_lifetime() / 10 / max(count, 1)
  rows.all(((other_id, other)) => {
    other_id == id
      or not kiosk.is_neighbor_of(other)
      or other.credentials().all(theirs => (expires_at - theirs.expires_at).abs() >= least)
  })
}

// Rule 4, of the stored rows.
pub spec fn State.is_staggered(self, id: Str, kiosk: Kiosk, expires_at: Moment) -> Bool {
  rows = @kiosks.entries()
  count = rows.count(((other_id, other)) => other_id != id and are_neighbors(kiosk, other))
  every (other_id, other) in rows {
    other_id == id or not are_neighbors(kiosk, other) or every theirs in other.credentials() {
      lifetimes.are_apart(expires_at, theirs.expires_at, @policy, count)
    }
  }
}

// A credential that the kiosk already had keeps its dates, and a new one is within the maximum.
fn is_unstretched(credential: Credential, earlier: [Credential], policy: Policy) -> Bool {
  match earlier.first_where(it => it.serial == credential.serial) {
    some(original) => credential == original
    none => credential.lifetime() <= policy.max_lifetime()
  }
}

// Whether a kiosk has this credential, with these very dates, or has given it up.
spec fn State.has_seen(self, credential: Credential) -> Bool {
  @retired.row(credential.serial) == credential.dates() or any id: Text { @holds(id, credential) }
}

// Rule 2, over a serial's whole life. No credential is ever forgotten, and each was within the
// maximum when it was first seen. `has_one_life` adds that no two of them share a serial.
spec fn keeps_history(before: State, after: State) -> Bool {
  every it: Credential {
    if before.has_seen(it) {
      after.has_seen(it)
    } else {
      not after.has_seen(it) or it.expires_at - it.issued_at <= 24h * after.policy.max_lifetime_days
    }
  }
}

// A credential that a kiosk has isn't withdrawn, and nothing else on record contradicts it.
pub spec fn State.is_valid(self) -> Bool {
  every id: Text {
    every held: Credential {
      if @holds(id, held) { @is_sound(id, held) }
    }
  }
}

spec fn State.is_sound(self, id: Str, credential: Credential) -> Bool {
  @withdrawals.row(credential.serial) is none
    and (@retired.row(credential.serial) is none
      or @retired.row(credential.serial) == credential.dates())
    and every other_id: Text {
      every other: Credential {
        if @holds(other_id, other) and other.serial == credential.serial {
          other_id == id and other == credential
        }
      }
    }
}
