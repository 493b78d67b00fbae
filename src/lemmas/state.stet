// Lemmas for the proofs of `State.rules`.
part of state

// A renewal is decided on a copy of the rows. The other kiosks that it counted there are still in
// the table once this one has been edited.
pub proof fn State.is_covered_by_others(self, airport: Airport, id: Str, kiosk: Kiosk, at: Moment) {
  require every name: Text { identical(airport.areas.get(name), @areas.row(name)) }
  require every name: Text { identical(airport.airlines.get(name), @airlines.row(name)) }
  require every other: Text {
    other == id or identical(airport.kiosks.get(other), @kiosks.row(other))
  }

  claim if can_do_without(airport, id, kiosk, at) { @is_covered(kiosk, at) }

  others_are_stored(self, airport.kiosks, id, :area(kiosk.area), at)
  prove every name in kiosk.airlines {
    airport.kiosks.count(
      (other, it) => other != id and it.airlines.has(name) and can_be_used(it, at)
    ) <= @kiosks.entries().count(((_, it)) => it.airlines.has(name) and can_be_used(it, at))
  } by {
    others_are_stored(self, airport.kiosks, id, :airline(name), at)
  }
}

proof fn others_are_stored(
  state: State,
  kiosks: Map<Text, Kiosk>,
  id: Str,
  group: Group,
  at: Moment,
) {
  require every other: Text {
    other == id or identical(kiosks.get(other), state.kiosks.row(other))
  }

  claim kiosks.count((other, it) => other != id and group.has(it) and can_be_used(it, at))
    <= state.kiosks.entries().count(((_, it)) => group.has(it) and can_be_used(it, at))

  is_counted_in(
    kiosks.entry_list(),
    state.kiosks.entries(),
    id,
    it => group.has(it) and can_be_used(it, at),
  )
}

proof fn is_counted_in(
  entries: [MapEntry<Text, Kiosk>],
  rows: [(Text, Kiosk)],
  id: Str,
  counts: fn(Kiosk) -> Bool,
) {
  require entries.all_distinct(it => it.key)
  require every entry in entries {
    entry.key == id or any row in rows { row.0 == entry.key and identical(row.1, entry.value) }
  }

  claim entries.count(it => it.key != id and counts(it.value)) <= rows.count(row => counts(row.1))

  if entries.size > 0 {
    last = entries[entries.size - 1]
    rest = entries[..entries.size - 1]
    if last.key == id {
      is_counted_in(rest, rows, id, counts)
    } else if rows.find_where(row => row.0 == last.key and identical(row.1, last.value))
        is some(at) {
      is_counted_in(rest, rows.without(at), id, counts)
    }
  }
}

pub proof fn new_state_is_valid() { claim State {}.is_valid() }

pub proof fn has_one_life(state: State, first: Credential, second: Credential) {
  require state.is_valid(), state.has_seen(first), state.has_seen(second)
  claim if first.serial == second.serial { first == second }
}
