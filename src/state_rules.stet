// The rules that every change has to pass. Each is checked as the server runs, and its number is
// the one in NOTES.md.
part of state

pub State is saved_state.Stored {
  fn rules(before: State, after: State, edit tx: Tx) {
    // A new table won't compile until it's listed here.
    State {
      policy: _,
      areas,
      airlines,
      kiosks,
      withdrawals: _,
      retired: _,
      turns: _,
      reviews: _,
      planned_at: _,
    } = after

    (now, is_operator) = (tx.now, tx.role >= operator_role)

    // These are proved for every route and job, whatever rows were stored before. That's what
    // `keeps_rule` is for: its result can be given to `proved require`.
    rule_1 = tx.keeps_rule(
      "a routine renewal keeps every minimum",
      starts_keep_minimums(before, after, now),
    )
    proved require rule_1

    rule_3 = tx.keeps_rule(
      "a withdrawal takes all of a kiosk's credentials",
      withdrawals_take_all(before, after),
    )
    proved require rule_3

    rule_4 = tx.keeps_rule(
      "a new expiry is apart from its neighbors'",
      new_expiries_are_apart(before, after),
    )
    proved require rule_4

    rule_9 = tx.keeps_rule(
      "only an operator's start cuts a wait short",
      waits_are_kept(before, after, now, is_operator),
    )
    proved require rule_9

    rule_10 = tx.keeps_rule(
      "only an operator starts a kiosk outside its turn",
      is_operator or starts_are_in_turn(before, after, now),
    )
    proved require rule_10

    rule_11 = tx.keeps_rule(
      "a switch keeps the credential to go back to",
      switches_keep_previous(before, after),
    )
    proved require rule_11

    // Rule 2, and the rest of rule 3. Their proofs have to suppose that the rows were valid before,
    // which `keeps_rule` can't say. So they use `guard_rule`, and are proved just below.
    unstretched = none_is_stretched(before, after)
    tx.guard_rule("no credential is stretched", unstretched)
    same_dates = serials_keep_dates(before, after)
    tx.guard_rule("a serial keeps its dates for good", same_dates)
    still_withdrawn = withdrawals_are_final(before, after)
    tx.guard_rule("a withdrawn credential never comes back", still_withdrawn)

    // Only the tests that break a rule on purpose skip this.
    if not tx.skips_proof {
      proved require if before.is_valid() { after.is_valid() }
      proved require if before.is_valid() { unstretched }
      proved require if before.is_valid() { same_dates }
      proved require if before.is_valid() { still_withdrawn }
      proved require if before.is_valid() { keeps_history(before, after) }
    }

    // Rule 8 is guarded, and not proved. A job has no caller.
    tx.guard_rule("a reader changes nothing", tx.caller_id == "" or tx.role >= agent_role)

    // An honest request can go over these limits, so they have a message for its 409, and no proof.
    tx.guard_rule("areas fit", areas.size() <= max_areas, message: "There are too many areas.")
    airlines_fit = airlines.size() <= max_airlines
    tx.guard_rule("airlines fit", airlines_fit, message: "There are too many airlines.")
    tx.guard_rule("kiosks fit", kiosks.size() <= max_kiosks, message: "There are too many kiosks.")
  }
}

// ## Rule 1: the minimums

fn starts_keep_minimums(before: State, after: State, now: Moment) -> Bool {
  after.kiosks.all_changes(before.kiosks, (_, was, now_is) => {
    kiosk = now_is else return true
    :switching(renewal) = kiosk.standing else return true
    end = max(renewal.due_by, now + after.policy.switch_time())
    was?.status(now) != :in_use or after.has_minimums(kiosk, now, end)
  })
}

// Whether this kiosk's area and airlines have their minimums from `now` to `end`. It counts the
// stored rows for itself, so that it doesn't share a slip with the code that decides.
fn State.has_minimums(self, kiosk: Kiosk, now: Moment, end: Moment) -> Bool {
  require now <= end
  claim result == @stays_covered(kiosk, now, end)

  rows = @kiosks.all().to_list()
  area = @areas.get(kiosk.area) else return false
  has_enough(rows, @policy, :area(kiosk.area), area, now, end) and kiosk.airlines.all(name => {
    @airlines.get(name) is some(airline)
      and has_enough(rows, @policy, :airline(name), airline, now, end)
  })
}

fn has_enough(
  rows: [(Text, Kiosk)],
  policy: Policy,
  group: Group,
  needs: Needs,
  now: Moment,
  end: Moment,
) -> Bool {
  require now <= end
  claim result == every at: Moment {
    if now <= at <= end { are_enough(rows, policy, group, needs, now, at) }
  }

  local = policy.zone()
  is_paused = rows.any(((_, it)) => it.is_stuck(now) and group.has(it))
  needs.hardest_moments(local, now, end).all(at => {
    minimum = if is_paused { needs.minimum } else { needs.in_force(local, at).minimum }
    minimum <= rows.count(((_, it)) => group.has(it) and it.status(at) is :in_use)
  })
}

// Rule 1, of the stored rows.
pub spec fn State.stays_covered(self, kiosk: Kiosk, now: Moment, end: Moment) -> Bool {
  every at: Moment {
    if now <= at <= end { @is_covered(kiosk, now, at) }
  }
}

spec fn State.is_covered(self, kiosk: Kiosk, now: Moment, at: Moment) -> Bool {
  rows = @kiosks.entries()
  area_is_covered = @areas.row(kiosk.area) is some(area)
    and are_enough(rows, @policy, :area(kiosk.area), area, now, at)

  area_is_covered and every name in kiosk.airlines {
    @airlines.row(name) is some(airline)
      and are_enough(rows, @policy, :airline(name), airline, now, at)
  }
}

// They keep the minimum that's in force at that moment, and the full one if any was stuck `now`.
spec fn are_enough(
  rows: [(Text, Kiosk)],
  policy: Policy,
  group: Group,
  needs: Needs,
  now: Moment,
  at: Moment,
) -> Bool {
  in_use = rows.count(((_, it)) => serves(it, group) and can_be_used(it, at))
  has_stuck = any (_, it) in rows { serves(it, group) and counts_as_stuck(it, now) }
  in_use >= needs.minimum_at(policy.zone(), at) and (in_use >= needs.minimum or not has_stuck)
}

// ## Rule 2: lifetimes and dates

fn none_is_stretched(before: State, after: State) -> Bool {
  after.kiosks.all_changes(before.kiosks, (_, was, now_is) => {
    earlier = was?.credentials() else []
    (now_is?.credentials() else []).all(it => is_unstretched(it, earlier, after.policy))
  })
}

// A credential that the kiosk already had keeps its dates, and a new one is within the maximum.
fn is_unstretched(credential: Credential, earlier: [Credential], policy: Policy) -> Bool {
  match earlier.first_where(it => it.serial == credential.serial) {
    some(original) => credential == original
    none => credential.lifetime() <= policy.max_lifetime()
  }
}

// A credential that a kiosk gives up goes on record, and the record is never changed or
// contradicted.
fn serials_keep_dates(before: State, after: State) -> Bool {
  agrees_with_record = after.kiosks.all_changes(before.kiosks, (_, was, now_is) => {
    held = now_is?.credentials() else []
    held.all(it => not after.is_redated(it))
      and (was?.credentials() else []).all(
        it => held.has(it) or after.retired.get(it.serial) == it.dates()
      )
  })

  agrees_with_record and after.retired.all_old_rows(before.retired, _ => false)
}

// Whether a kiosk has this credential, with these very dates, or has given it up.
spec fn State.has_seen(self, credential: Credential) -> Bool {
  @retired.row(credential.serial) == credential.dates() or any id: Text { @holds(id, credential) }
}

// Rule 2, over a serial's whole life. No credential is ever forgotten, and each was within the
// maximum when it was first seen. `has_one_life` adds that no two of them share a serial.
spec fn keeps_history(before: State, after: State) -> Bool {
  every it: Credential {
    if before.has_seen(it) {
      after.has_seen(it)
    } else {
      not after.has_seen(it) or it.expires_at - it.issued_at <= 24h * after.policy.max_lifetime_days
    }
  }
}

// ## Rule 3: withdrawals

fn withdrawals_take_all(before: State, after: State) -> Bool {
  after.kiosks.all_changes(before.kiosks, (_, was, now_is) => {
    now_is?.standing != :withdrawn
      or (was?.credentials() else []).all(it => after.withdrawals.has(it.serial))
  })
}

fn withdrawals_are_final(before: State, after: State) -> Bool {
  only_adds_unheld = after.withdrawals.all_changes(before.withdrawals, (serial, was, _) => {
    was is none and after.holder(serial) is none
  })

  none_revived = after.kiosks.all_changes(before.kiosks, (_, _, now_is) => {
    (now_is?.credentials() else []).all(it => not after.withdrawals.has(it.serial))
  })

  only_adds_unheld and none_revived
}

// ## Rule 4: staggered expiries

fn new_expiries_are_apart(before: State, after: State) -> Bool {
  after.kiosks.all_changes(before.kiosks, (id, was, now_is) => {
    kiosk = now_is else return true
    :switching(renewal) = kiosk.standing else return true
    was?.standing == kiosk.standing or after.has_room_for(id, kiosk, renewal.new.expires_at)
  })
}

fn State.has_room_for(self, id: Str, kiosk: Kiosk, expires_at: Moment) -> Bool {
  claim result == @is_staggered(id, kiosk, expires_at)

  rows = @kiosks.all().to_list()
  count = rows.count(((other_id, other)) => other_id != id and kiosk.is_neighbor_of(other))
  least = @policy.max_lifetime() / 10 / max(count, 1)
  rows.all(((other_id, other)) => {
    other_id == id
      or not kiosk.is_neighbor_of(other)
      or other.credentials().all(theirs => (expires_at - theirs.expires_at).abs() >= least)
  })
}

// Rule 4, of the stored rows.
pub spec fn State.is_staggered(self, id: Str, kiosk: Kiosk, expires_at: Moment) -> Bool {
  rows = @kiosks.entries()
  count = rows.count(((other_id, other)) => other_id != id and are_neighbors(kiosk, other))
  every (other_id, other) in rows {
    other_id == id or not are_neighbors(kiosk, other) or every theirs in other.credentials() {
      lifetimes.are_apart(expires_at, theirs.expires_at, @policy, count)
    }
  }
}

// ## Rule 9: waits

fn waits_are_kept(before: State, after: State, now: Moment, is_operator: Bool) -> Bool {
  after.kiosks.all_changes(before.kiosks, (_, was, now_is) => {
    (some(earlier), some(kiosk)) = (was, now_is) else return true
    if earlier.standing is :switching(_) or retry_at(earlier, now) is none { return true }
    if kiosk.standing is :switching(_) {
      is_operator
    } else {
      kiosk.waits_until == earlier.waits_until
    }
  })
}

// ## Rule 10: turns

fn starts_are_in_turn(before: State, after: State, now: Moment) -> Bool {
  after.kiosks.all_changes(before.kiosks, (id, was, now_is) => {
    is_routine_start = was?.status(now) == :in_use and now_is?.standing is some(:switching(_))
    not is_routine_start or before.turns.get(id)?.is_open(now) == true
  })
}

// ## Rule 11: the credential to go back to

fn switches_keep_previous(before: State, after: State) -> Bool {
  after.kiosks.all_changes(before.kiosks, (_, was, now_is) => {
    some(:switching(renewal)) = now_is?.standing else return true
    renewal.previous == was?.credential()
  })
}

// ## What the proofs of rules 2 and 3 suppose

// A credential that a kiosk has isn't withdrawn, and nothing else on record contradicts it.
pub spec fn State.is_valid(self) -> Bool {
  every id: Text {
    every held: Credential {
      if @holds(id, held) { @is_sound(id, held) }
    }
  }
}

spec fn State.is_sound(self, id: Str, credential: Credential) -> Bool {
  @withdrawals.row(credential.serial) is none
    and (@retired.row(credential.serial) is none
      or @retired.row(credential.serial) == credential.dates())
    and every other_id: Text {
      every other: Credential {
        if @holds(other_id, other) and other.serial == credential.serial {
          other_id == id and other == credential
        }
      }
    }
}
