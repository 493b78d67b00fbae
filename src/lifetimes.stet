// Staggers expiries. It only ever shortens a lifetime, and by no more than half.
import ./airport { Airport, Policy, groups_of }
import ./kiosks { Kiosk, are_neighbors }

// Another kiosk's expiry, and how far from it this kiosk's should be.
data Neighbor { expires_at: Moment, gap: Duration }

// By at least a tenth of the maximum lifetime, divided by the number of neighbors.
pub spec fn are_apart(first: Moment, second: Moment, policy: Policy, neighbors: Int) -> Bool {
  (first - second).abs().micros()
    >= (24h * policy.max_lifetime_days).micros() / 10 / max(neighbors, 1)
}

// Rule 4: this expiry is apart from that of each credential that a neighbor has or is switching to.
pub spec fn is_staggered(airport: Airport, id: Str, kiosk: Kiosk, expires_at: Moment) -> Bool {
  count = airport.kiosks.count((other_id, other) => other_id != id and are_neighbors(kiosk, other))
  every other_id, other in airport.kiosks {
    other_id == id or not are_neighbors(kiosk, other) or every theirs in other.credentials() {
      are_apart(expires_at, theirs.expires_at, airport.policy, count)
    }
  }
}

// Returns the latest expiry that keeps its distance from those of every kiosk that shares an area
// or an airline with this one. If there's none, the distances are halved until there is, but never
// below the least that rule 4 allows.
pub fn choose_expiry(airport: Airport, id: Str, kiosk: Kiosk, issued_at: Moment) -> Moment {
  claim issued_at + airport.policy.max_lifetime() / 2 <= result
  claim result - issued_at <= 24h * airport.policy.max_lifetime_days
  claim is_staggered(airport, id, kiosk, result)

  longest = airport.policy.max_lifetime()
  count = airport.kiosks.count((other_id, other) => other_id != id and kiosk.is_neighbor_of(other))
  least = longest / 10 / max(count, 1)
  neighbors = neighbors_of(airport, id, kiosk, longest / 2)

  // This ends. A neighbor has at most two expiries, so at the least gap they rule out four tenths
  // of the maximum, and five are on offer. The other tenth covers the rounding to whole seconds.
  var shrink = 1
  loop {
    spaced = neighbors.map(it => Neighbor { ..it, gap: max(it.gap / shrink, least) })
    found = latest_clear_of(spaced, issued_at + longest, issued_at + longest / 2)
    if found is some(expiry) { return expiry }
    shrink *= 2
  }
}

// Each group shares out `room` among its kiosks, so the smaller it is, the wider its gaps.
fn neighbors_of(airport: Airport, id: Str, kiosk: Kiosk, room: Duration) -> List<Neighbor> {
  claim every other_id, other in airport.kiosks {
    other_id == id or not are_neighbors(kiosk, other) or every theirs in other.credentials() {
      any neighbor in result { neighbor.expires_at == theirs.expires_at }
    }
  }

  gaps = groups_of(kiosk).map(group => {
    members = 1 + airport.kiosks.count((other_id, other) => other_id != id and group.has(other))
    (group, room / members)
  })

  var neighbors = List<Neighbor>()
  for other_id, other in airport.kiosks {
    if other_id == id or not kiosk.is_neighbor_of(other) { continue }
    gap = gaps.filter_map(((group, gap)) => if group.has(other) { some(gap) } else { none }).max()
      else panic("neighbors share a group")
    for credential in other.credentials() {
      neighbors.push(Neighbor { expires_at: credential.expires_at, gap })
    }
  }

  neighbors
}

fn latest_clear_of(neighbors: [Neighbor], latest: Moment, earliest: Moment) -> Moment? {
  claim if result is some(expiry) {
    earliest <= expiry <= latest
      and every it in neighbors { (expiry - it.expires_at).abs() >= it.gap }
  }

  // These are measured from the epoch, since a Moment would be clamped at the end of its range.
  var expiry = latest - Moment.epoch()
  for neighbor in reverse neighbors.sorted_by(it => it.expires_at - Moment.epoch() + it.gap) {
    theirs = neighbor.expires_at - Moment.epoch()
    if (expiry - theirs).abs() < neighbor.gap { expiry = (theirs - neighbor.gap).round_down(1s) }
  }

  if expiry >= earliest - Moment.epoch() { Moment.epoch() + expiry } else { none }
}
