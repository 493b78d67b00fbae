// What operators enter about the airport.
import json { Json }
import tzdata
import zone { Zone }
import ./kiosks { Kiosk, counts_as_stuck }
import ./quiet_hours { Window, cover_the_day, is_quiet, span_around }

pub const max_kiosks = 2_000

// The id of an area, an airline or a kiosk, or a credential's serial. It's safe to put in a path as
// it is.
pub type Name = Text
  where is_name(it),
    "must be 1 to 64 letters, digits or any of - _ . : and begin with a letter or a digit"

fn is_name(text: Str) -> Bool {
  first = text.get(0) else return false
  text.size <= 64
    and (first.is_letter() or first.is_digit())
    and text.bytes.all(byte => byte.is_letter() or byte.is_digit() or "-_.:".has(byte))
}

// How many kiosks have to stay in use.
pub type Minimum = Int where 0 <= it <= max_kiosks

// What an area or an airline needs.
pub data Needs {
  minimum: Minimum,
  quiet_hours: List<Window> = [],
  quiet_minimum: Minimum? = none,  // in place of `minimum`, during those hours
}
  where quiet_minimum is none
    or quiet_minimum is some(lower) and lower <= minimum and not quiet_hours.is_empty()

// The minimum in force at this moment.
pub spec fn Needs.minimum_at(self, local: Zone, at: Moment) -> Int {
  match @quiet_minimum {
    some(lower) if cover_the_day(@quiet_hours) or is_quiet(@quiet_hours, local, at) => lower
    else => @minimum
  }
}

pub data InForce { minimum: Minimum, may_rise_at: Moment? }

pub fn Needs.in_force(self, local: Zone, at: Moment) -> InForce {
  claim result.minimum == @minimum_at(local, at)
  claim if result.may_rise_at is some(end) { at < end }
  claim every later: Moment {
    later < at
      or @minimum_at(local, later) <= result.minimum
      or result.may_rise_at is some(end) and end <= later
  }

  full = InForce { minimum: @minimum, may_rise_at: none }
  lower = @quiet_minimum else return full
  if cover_the_day(@quiet_hours) { return InForce { minimum: lower, may_rise_at: none } }
  quiet = span_around(@quiet_hours, local, at) else return full
  InForce { minimum: lower, may_rise_at: quiet.until }
}

// Time only takes kiosks out of use. So there are enough from `from` to `end` if there are at the
// end, and at the last moment that has the full minimum.
pub fn Needs.hardest_moments(self, local: Zone, from: Moment, end: Moment) -> List<Moment> {
  require from <= end
  claim every hard in result { from <= hard <= end }
  claim every at: Moment {
    if from <= at <= end {
      any hard in result {
        at <= hard and @minimum_at(local, at) <= @minimum_at(local, hard)
      }
    }
  }

  if @quiet_minimum is none or cover_the_day(@quiet_hours) { return [end] }
  var last = end
  loop {
    invariant every at: Moment {
      if last < at <= end { is_quiet(@quiet_hours, local, at) }
    }

    quiet = span_around(@quiet_hours, local, last) else return [last, end]
    if quiet.from <= from { return [end] }
    last = quiet.from - 1us
  }
}

pub const max_switch_minutes = 60

// The shortest lifetime is many times the longest switch, so that it has room for several turns.
pub type LifetimeDays = Int where 1 <= it <= 3_660
pub type SwitchMinutes = Int where 1 <= it <= max_switch_minutes

pub data Policy is Json {
  max_lifetime_days: LifetimeDays,
  switch_minutes: SwitchMinutes,  // how long a renewal may keep a kiosk out of use
  time_zone: Text,                // the IANA zone that quiet hours are given in
}

pub fn Policy.max_lifetime(self) -> Duration { 24h * @max_lifetime_days }
pub fn Policy.switch_time(self) -> Duration { 1m * @switch_minutes }

// A renewal may start at any time in the first half of its turn, and still end inside it.
pub fn Policy.turn_length(self) -> Duration { @switch_time() * 2 }

pub fn Policy.zone(self) -> Zone {
  tzdata.load(@time_zone) else panic("the zone was checked when it was entered")
}

pub const default_policy = Policy { max_lifetime_days: 90, switch_minutes: 5, time_zone: "UTC" }

// The kiosks that a minimum counts.
pub type Group = area(Text) | airline(Text)

pub fn Group.id(self) -> Str {
  match self {
    :area(name) | :airline(name) => name
  }
}

pub fn Group.has(self, kiosk: Kiosk) -> Bool {
  match self {
    :area(name) => kiosk.area == name
    :airline(name) => kiosk.airlines.has(name)
  }
}

pub fn groups_of(kiosk: Kiosk) -> List<Group> {
  var groups: List<Group> = [:area(kiosk.area)]
  for name in kiosk.airlines { groups.push(:airline(name)) }
  groups
}

// All that decisions are made from, by id. It has every area and airline that a kiosk names.
pub data Airport {
  policy: Policy,
  areas: Map<Text, Needs>,
  airlines: Map<Text, Needs>,
  kiosks: Map<Text, Kiosk>,
}

pub fn Airport.kiosk(self, id: Str) -> read Kiosk {
  @kiosks.get(id) else panic("the kiosk has been entered")
}

pub fn Airport.needs(self, group: Group) -> read Needs {
  match group {
    :area(name) => @areas.get(name) else panic("a kiosk's area has been entered")
    :airline(name) => @airlines.get(name) else panic("a kiosk's airlines have been entered")
  }
}

// The stuck kiosks that pause this group's quiet minimum, sorted.
pub fn Airport.paused_by(self, group: Group, now: Moment) -> List<Text> {
  claim result.is_sorted()
  claim every id: Text {
    result.has(id)
      == (@needs(group).quiet_minimum is not none
        and @kiosks.get(id) is some(kiosk)
        and group.has(kiosk)
        and counts_as_stuck(kiosk, now))
  }

  if @needs(group).quiet_minimum is none { return [] }
  @kiosks
    .filter_map((id, kiosk) => if kiosk.is_stuck(now) and group.has(kiosk) {
      some(id)
    } else {
      none
    })
    .sorted()
}

// What starts and turns go by, so that faulty credentials can't take one kiosk after another.
pub fn Airport.needs_for_renewals(self, group: Group, now: Moment) -> Needs {
  needs = @needs(group)
  if @paused_by(group, now).is_empty() { needs } else { Needs { ..needs, quiet_minimum: none } }
}

expect ["A", "t2-north", "0a:1F"].all(is_name)
expect not ["", "..", "a/b", "a b", "é"].any(is_name)
expect is_name("a".repeat(64)) and not is_name("a".repeat(65))
