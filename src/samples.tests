// Small airports for the tests of the core.
import time
import ./airport { Airport, Minimum, Needs, default_policy }
import ./kiosks { Credential, Kiosk }
import ./quiet_hours { window_between }

pub const noon = Moment.from_seconds(1_803_902_400)  // 2027-03-01 at 12:00 UTC
pub const day = 24h

// It has the areas north and south and the airlines SK and DY. Only north and SK have a minimum.
pub fn airport_needing(north: Minimum, sk: Minimum) -> Airport {
  Airport {
    policy: default_policy,
    areas: Map.of_pairs([("north", Needs { minimum: north }), ("south", Needs { minimum: 0 })]),
    airlines: Map.of_pairs([("SK", Needs { minimum: sk }), ("DY", Needs { minimum: 0 })]),
    kiosks: Map(),
  }
}

pub fn install(edit airport: Airport, id: Str, area: Str, airlines: [Text], expires_at: Moment) {
  issued_at = expires_at - airport.policy.max_lifetime()
  credential = Credential { serial: "first-{id}", issued_at, expires_at }
  airport.kiosks[id] = Kiosk { area, airlines: Set.of(airlines), standing: :holds(credential) }
}

// These zones have no clock changes, so a plain model can work out their local time.
pub table Place | time_zone: Str   | ahead: Duration {
  greenwich     | "UTC"            | 0m
  india         | "Asia/Kolkata"   | 330m
  nepal         | "Asia/Kathmandu" | 345m
}

pub type MinuteOfDay = Int where 0 <= it < 1_440

pub type LullMinutes = Int where 0 <= it <= 90
pub type Fewer = Int where 0 <= it <= 3

// A quiet minimum for one window a day, which is counted in minutes from 11:50.
pub data Lull { begins: LullMinutes, lasts: LullMinutes, fewer: Fewer }

pub fn add_lull(edit needs: Needs, drawn: Lull?) {
  lull = drawn else return
  from = 11h + 50m + 1m * lull.begins
  needs.quiet_hours = [window_between(from, from + 1m * (lull.lasts + 1))]
  needs.quiet_minimum = max(needs.minimum - lull.fewer, 0)
}

// The minimum in force, worked out the plain way. That's enough for UTC, and for a `Lull`.
pub fn needed_at(needs: Needs, at: Moment) -> Int {
  shown = time.time_of_day(at)
  is_quiet = needs.quiet_hours.any(it => it.from <= shown and shown < it.to)
  if is_quiet { needs.quiet_minimum else needs.minimum } else { needs.minimum }
}
