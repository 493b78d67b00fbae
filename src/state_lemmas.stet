// Lemmas for the proofs of `State.rules`.
part of state

// A renewal is decided on a copy of the rows, and then edits only its own kiosk.
spec fn State.agrees_but_for(self, airport: Airport, id: Str) -> Bool {
  airport.policy == @policy
    and (every name: Text { identical(airport.areas.get(name), @areas.row(name)) })
    and (every name: Text { identical(airport.airlines.get(name), @airlines.row(name)) })
    and every other: Text {
      other == id or identical(airport.kiosks.get(other), @kiosks.row(other))
    }
}

pub proof fn State.is_still_covered(
  self,
  airport: Airport,
  id: Str,
  kiosk: Kiosk,
  now: Moment,
  end: Moment,
) {
  require @agrees_but_for(airport, id)
  claim if @kiosks.row(id) is some(own) and not counts_as_stuck(own, now) {
    every at: Moment {
      if now <= at <= end and can_do_without(airport, id, kiosk, now, at) {
        @is_covered(kiosk, now, at)
      }
    }
  }

  (entries, rows) = (airport.kiosks.entry_list(), @kiosks.entries())
  prove every group: Group {
    every at: Moment {
      airport.kiosks.count((other, it) => other != id and serves(it, group) and can_be_used(it, at))
        <= rows.count(((_, it)) => serves(it, group) and can_be_used(it, at))
    }
  } by {
    counts_no_more(entries, rows, id, (_, it) => serves(it, group) and can_be_used(it, at))
  }
}

pub proof fn State.is_still_staggered(
  self,
  airport: Airport,
  id: Str,
  kiosk: Kiosk,
  expires_at: Moment,
) {
  require @agrees_but_for(airport, id), lifetimes.is_staggered(airport, id, kiosk, expires_at)
  claim @is_staggered(id, kiosk, expires_at)

  (entries, rows) = (airport.kiosks.entry_list(), @kiosks.entries())
  counts_no_more(entries, rows, id, (other, it) => other != id and are_neighbors(kiosk, it))
  counted = airport.kiosks.count((other, it) => other != id and are_neighbors(kiosk, it))
  stored = rows.count(((other, it)) => other != id and are_neighbors(kiosk, it))
  more_neighbors_need_less(expires_at, @policy, counted, stored)
}

proof fn more_neighbors_need_less(first: Moment, policy: Policy, fewer: Int, more: Int) {
  require fewer <= more
  claim every second: Moment {
    if lifetimes.are_apart(first, second, policy, fewer) {
      lifetimes.are_apart(first, second, policy, more)
    }
  }
}

// Each kiosk that's counted in the copy has a row of its own that's counted too.
proof fn counts_no_more(
  entries: [MapEntry<Text, Kiosk>],
  rows: [(Text, Kiosk)],
  id: Str,
  counts: fn(Text, Kiosk) -> Bool,
) {
  require entries.all_distinct(it => it.key)
  require every entry in entries {
    entry.key == id or any row in rows { row.0 == entry.key and identical(row.1, entry.value) }
  }

  claim entries.count(it => it.key != id and counts(it.key, it.value))
    <= rows.count(row => counts(row.0, row.1))

  last = entries.last() else return
  rest = entries[..entries.size - 1]
  match rows.find_where(row => row.0 == last.key and identical(row.1, last.value)) {
    some(at) => counts_no_more(rest, rows.without(at), id, counts)
    none => counts_no_more(rest, rows, id, counts)
  }
}

pub proof fn new_state_is_valid() { claim State {}.is_valid() }

pub proof fn has_one_life(state: State, first: Credential, second: Credential) {
  require state.is_valid(), state.has_seen(first), state.has_seen(second)
  claim if first.serial == second.serial { first == second }
}
