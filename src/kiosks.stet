// A kiosk, its credential, and whether passengers can use it.
import json { Json }
import server/store

// A credential is valid up to `expires_at`, and not at that moment.
pub data Credential is Json { serial: Text, issued_at: Moment, expires_at: Moment }

pub fn Credential.lifetime(self) -> Duration { @expires_at - @issued_at }

pub data Dates { issued_at: Moment, expires_at: Moment }

pub fn Credential.dates(self) -> Dates { Dates { issued_at: @issued_at, expires_at: @expires_at } }

// The kiosk is out of use until the agent reports, even if that's after `due_by`.
pub data Renewal { previous: Credential?, new: Credential, due_by: Moment }

pub type Standing = holds(Credential) | switching(Renewal) | lacks | withdrawn

// How many times `renewed_at` keeps. The planner limits a kiosk's renewals in one night to this,
// since it couldn't count any higher.
pub const remembered_renewals = 2

pub data Kiosk {
  area: Text,
  airlines: Set<Text>,
  standing: Standing,
  is_out_of_order: Bool = false,  // for a fault that has nothing to do with its credential
  failed_renewals: Int = 0,       // since the last one that worked
  waits_until: Moment? = none,    // set by a failure, and cleared by a start
  attempted_at: Moment? = none,   // when a renewal was last started or reported
  renewed_at: List<Moment> = [],  // when the last few that worked were reported
}

pub Kiosk is store.Row {
  version = 2

  // Its credential's date is the only sign of when it was last renewed.
  fn upgrade(take saved: KioskV1) -> Kiosk {
    KioskV1 { area, airlines, standing, is_out_of_order, failed_renewals, waits_until } = take saved
    kiosk = Kiosk { area, airlines, standing, is_out_of_order, failed_renewals, waits_until }
    Kiosk { ..kiosk, attempted_at: kiosk.credential()?.issued_at }
  }
}

data KioskV1 {
  area: Text,
  airlines: Set<Text>,
  standing: Standing,
  is_out_of_order: Bool = false,
  failed_renewals: Int = 0,
  waits_until: Moment? = none,
}

pub KioskV1 is store.Row

pub spec fn are_neighbors(first: Kiosk, second: Kiosk) -> Bool {
  first.area == second.area or any name in first.airlines { second.airlines.has(name) }
}

pub fn Kiosk.is_neighbor_of(self, other: Kiosk) -> Bool {
  claim result == are_neighbors(self, other)

  @area == other.area or @airlines.has_any(other.airlines)
}

pub type Status = in_use | switching | overdue | expired | no_credential | withdrawn | out_of_order
pub Status is Json

pub fn Kiosk.status(self, now: Moment) -> Status {
  match @standing {
    :withdrawn => :withdrawn
    _ if @is_out_of_order => :out_of_order
    :holds(credential) => if now < credential.expires_at { :in_use } else { :expired }
    :switching(renewal) => if now < renewal.due_by { :switching } else { :overdue }
    :lacks => :no_credential
  }
}

// The credential that's installed, even if it has expired.
pub fn Kiosk.credential(self) -> Credential? {
  claim every it: Credential {
    (result == it)
      == (@standing == :holds(it) or @standing is :switching(renewal) and renewal.previous == it)
  }

  match @standing {
    :holds(credential) => credential
    :switching(renewal) => renewal.previous
    :lacks | :withdrawn => none
  }
}

pub fn Kiosk.has_valid_credential(self, now: Moment) -> Bool {
  @credential() is some(credential) and now < credential.expires_at
}

// A renewal has gone wrong for it, and it isn't back yet.
pub spec fn counts_as_stuck(kiosk: Kiosk, now: Moment) -> Bool {
  not kiosk.is_out_of_order and match kiosk.standing {
    :withdrawn => false
    :lacks => kiosk.failed_renewals > 0
    :holds(held) => kiosk.failed_renewals > 0 and held.expires_at <= now
    :switching(renewal) => renewal.due_by <= now
      or kiosk.failed_renewals > 0
        and not (renewal.previous is some(held) and now < held.expires_at)
  }
}

pub fn Kiosk.is_stuck(self, now: Moment) -> Bool {
  claim result == counts_as_stuck(self, now)

  match @status(now) {
    :in_use | :withdrawn | :out_of_order => false
    :overdue => true
    :switching | :expired | :no_credential =>
      @failed_renewals > 0 and not @has_valid_credential(now)
  }
}

// When it will become stuck, if nothing is reported or changed.
pub fn Kiosk.gets_stuck_at(self, now: Moment) -> Moment? {
  claim if result is some(at) { now < at and counts_as_stuck(self, at) }
  claim every at: Moment {
    if now < at and counts_as_stuck(self, at) and not counts_as_stuck(self, now) {
      result is some(first) and first <= at
    }
  }

  if @is_stuck(now) { return none }
  var times = List<Moment>()
  if @standing is :switching(renewal) { times.push(renewal.due_by) }
  if @credential() is some(credential) { times.push(credential.expires_at) }
  times.filter(at => now < at and @is_stuck(at)).min()
}

// The installed credential, and any that it's switching to.
pub fn Kiosk.credentials(self) -> List<Credential> {
  claim every it: Credential { result.has(it) == @has(it) }
  claim result.size <= 2

  match @standing {
    :holds(credential) => [credential]
    :switching(Renewal { previous: some(previous), new, .. }) => [previous, new]
    :switching(renewal) => [renewal.new]
    :lacks | :withdrawn => []
  }
}

pub spec fn Kiosk.has(self, credential: Credential) -> Bool {
  @standing == :holds(credential)
    or @standing is :switching(renewal)
      and (renewal.new == credential or renewal.previous == credential)
}

// Returns the credentials that it had. Any renewal that's under way ends with them.
pub fn Kiosk.withdraw(edit self) -> List<Credential> {
  claim result == (old self).credentials() and @credentials().is_empty()
  claim every now: Moment { @status(now) is :withdrawn }

  credentials = @credentials()
  @standing = :withdrawn
  credentials
}

// What plans and forecasts take for granted. They expect a routine renewal to end on time, but
// don't count on any other kiosk that's out of use until it's really back.
pub type Outlook = in_use_until(Moment) | back_by(Moment) | down

pub fn Kiosk.outlook(self, now: Moment) -> Outlook {
  match (@status(now), @standing) {
    (:in_use, :holds(credential)) => :in_use_until(credential.expires_at)
    (:switching, :switching(renewal)) if renewal.is_routine() => :back_by(renewal.due_by)
    else => :down
  }
}

// `issued_at` is rounded down, so the renewal may have begun up to a second after it. So an early
// one that begins in the very second of the expiry isn't counted on, though the kiosk was in use.
pub fn Renewal.is_routine(self) -> Bool {
  @previous is some(previous) and previous.expires_at - @new.issued_at >= 1s
}

// The time that's set aside for a kiosk's routine renewal.
pub data Turn { from: Moment, until: Moment, in_quiet_hours: Bool }

pub fn Turn.start_by(self) -> Moment { @from + (@until - @from) / 2 }

pub fn Turn.is_open(self, now: Moment) -> Bool { @from <= now < @start_by() }

// It can still be started, and ends before the kiosk's credential does.
pub fn Turn.is_usable(self, now: Moment, expires_at: Moment) -> Bool {
  now < @start_by() and @until <= expires_at
}
