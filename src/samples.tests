// Small airports for the tests of the core.
import ./airport { Airport, Minimum, Needs, default_policy }
import ./kiosks { Credential, Kiosk }

pub const noon = Moment.from_seconds(1_803_902_400)  // 2027-03-01 at 12:00 UTC
pub const day = 24h

// It has the areas north and south and the airlines SK and DY. Only north and SK have a minimum.
pub fn airport_needing(north: Minimum, sk: Minimum) -> Airport {
  Airport {
    policy: default_policy,
    areas: Map.of_pairs([("north", Needs { minimum: north }), ("south", Needs { minimum: 0 })]),
    airlines: Map.of_pairs([("SK", Needs { minimum: sk }), ("DY", Needs { minimum: 0 })]),
    kiosks: Map(),
  }
}

pub fn install(edit airport: Airport, id: Str, area: Str, airlines: [Text], expires_at: Moment) {
  issued_at = expires_at - airport.policy.max_lifetime()
  credential = Credential { serial: "first-{id}", issued_at, expires_at }
  airport.kiosks[id] = Kiosk { area, airlines: Set.of(airlines), standing: :holds(credential) }
}
