// Staggers expiries. It only ever shortens a lifetime, and by no more than half.
import ./airport { Airport, groups_of }
import ./kiosks { Kiosk }

// Another kiosk's expiry, and how far from it this kiosk's should be.
data Neighbor { expires_at: Moment, gap: Duration }

// Returns the latest expiry that keeps its distance from those of every kiosk that shares an area
// or an airline with this one. If there's none, the distances are halved until there is.
pub fn choose_expiry(airport: Airport, id: Str, kiosk: Kiosk, issued_at: Moment) -> Moment {
  claim issued_at + airport.policy.max_lifetime() / 2 <= result
  claim result - issued_at <= 24h * airport.policy.max_lifetime_days

  longest = airport.policy.max_lifetime()
  var neighbors = neighbors_of(airport, id, kiosk, longest / 2)

  // This ends, since the shortest lifetime has room for every kiosk a second apart.
  loop {
    expiry = latest_clear_of(neighbors, issued_at + longest)
    if expiry >= issued_at + longest / 2 { return expiry }
    for edit neighbor in neighbors { neighbor.gap = max(neighbor.gap / 2, 1s) }
  }
}

// Each group shares out `room` among its kiosks, so the smaller it is, the wider its gaps.
fn neighbors_of(airport: Airport, id: Str, kiosk: Kiosk, room: Duration) -> List<Neighbor> {
  gaps = groups_of(kiosk).map(group => {
    members = 1 + airport.kiosks.count((other_id, other) => other_id != id and group.has(other))
    (group, room / members)
  })

  var neighbors = List<Neighbor>()
  for other_id, other in airport.kiosks {
    if other_id == id { continue }
    gap = gaps.filter_map(((group, gap)) => if group.has(other) { some(gap) } else { none }).max()
      else continue
    for credential in other.credentials() {
      neighbors.push(Neighbor { expires_at: credential.expires_at, gap })
    }
  }

  neighbors
}

fn latest_clear_of(neighbors: [Neighbor], limit: Moment) -> Moment {
  claim result <= limit

  var expiry = limit
  for neighbor in reverse neighbors.sorted_by(it => it.expires_at + it.gap) {
    too_close = neighbor.expires_at - neighbor.gap < expiry < neighbor.expires_at + neighbor.gap
    if too_close { expiry = (neighbor.expires_at - neighbor.gap).round_down(1s) }
  }

  expiry
}
