import ./airport { Needs, max_kiosks }
import ./kiosks { Credential, Renewal }
import ./samples { airport_needing, day, install, noon }

// Gives every kiosk a new credential at the same moment, and returns their lifetimes.
fn renew_all(edit airport: Airport) -> List<Duration> {
  airport.kiosks.keys().map(id => {
    kiosk = copy airport.kiosk(id)
    expiry = choose_expiry(airport, id, kiosk, noon)
    install(edit airport, id, kiosk.area, kiosk.airlines.keys(), expiry)
    expiry - noon
  })
}

test "an area's kiosks get evenly spread lifetimes" {
  var airport = airport_needing(north: 0, sk: 0)
  for id in ["a", "b", "c"] { install(edit airport, id, "north", [], noon + day) }
  expect renew_all(edit airport) == [day * 90, day * 75, day * 60]
}

test "an airline's kiosks are spread across areas, and strangers aren't" {
  var airport = airport_needing(north: 0, sk: 0)
  install(edit airport, "a", "north", ["SK"], noon + day)
  (airline, days_apart) = each(("SK", 22), ("DY", 0))
  install(edit airport, "b", "south", [airline], noon + day)
  lifetimes = renew_all(edit airport)
  expect (lifetimes[0] - lifetimes[1]) / day == days_apart
}

test "a lifetime isn't stretched to get clear of a neighbor" {
  var airport = airport_needing(north: 0, sk: 0)
  install(edit airport, "a", "north", [], noon + day)
  install(edit airport, "b", "north", [], noon + day * 70)
  expect choose_expiry(airport, "a", airport.kiosk("a"), noon) == noon + day * 47 + 12h
}

// Making room between the airlines' wide gaps once shrank the area's to ten minutes.
test "a kiosk that serves many small airlines still keeps clear of a large area's kiosks" {
  var airport = airport_needing(north: 0, sk: 0), airlines = List<Text>()
  for days in 46..90 {
    airlines.push("airline-{days}")
    airport.airlines["airline-{days}"] = Needs { minimum: 0 }
    install(edit airport, "partner-{days}", "south", ["airline-{days}"], noon + day * days)
  }

  for number in 0..200 {
    install(edit airport, "k{number}", "north", [], noon + day * 90)
  }

  install(edit airport, "a", "north", airlines, noon + day)

  // A tenth of the maximum, shared among 244 neighbors, is 53 minutes.
  expect choose_expiry(airport, "a", airport.kiosk("a"), noon) <= noon + day * 90 - 53m
}

// Every other kiosk is switching, and their expiries leave no room between them.
test "the fullest airport has room for one more expiry, even with the shortest lifetime" {
  var airport = airport_needing(north: 0, sk: 0)
  airport.policy.max_lifetime_days = 1
  install(edit airport, "a", "north", [], noon)
  least = day / 10 / (max_kiosks - 1)
  step = (least * 2).round_up(1s)
  var last = noon + day + 500ms
  for number in 1..max_kiosks {
    install(edit airport, "k{number}", "north", [], last - step / 2)
    edit other = airport.kiosks["k{number}"]
    new = Credential { serial: "new-{number}", issued_at: noon, expires_at: last - step * 3 / 2 }
    other.standing = :switching(Renewal { previous: other.credential(), new, due_by: noon + 5m })
    last -= step * 2
  }

  expiry = choose_expiry(airport, "a", airport.kiosk("a"), noon)
  expect noon + 12h <= expiry <= last
}

type Hours = Int where 0 <= it <= 90 * 24
data Installed { is_north: Bool, serves_sk: Bool, hours_left: Hours }

test "kiosks that share a group end up well apart" (installed: List<Installed>) {
  var airport = airport_needing(north: 0, sk: 0)
  for number, kiosk in installed {
    area = if kiosk.is_north { "north" } else { "south" }
    airlines: List<Text> = if kiosk.serves_sk { ["SK"] } else { [] }
    install(edit airport, "k{number}", area, airlines, noon + 1h * kiosk.hours_left)
  }

  lifetimes = renew_all(edit airport)
  for i, first in installed {
    expect day * 45 <= lifetimes[i] <= day * 90
    for j, second in installed[..i] {
      if first.is_north != second.is_north and not (first.serves_sk and second.serves_sk) {
        continue
      }

      // With two groups, a quarter of an even share always fits.
      expect (lifetimes[i] - lifetimes[j]).abs() >= day * 45 / installed.size / 4
    }
  }
}
