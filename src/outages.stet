// Finds the first time that too many of a group's kiosks are out of use together.
import zone { Zone }
import ./airport { Needs }

// It includes `from`, and not `until`. With no `until`, the kiosk never comes back.
pub data Outage { from: Moment, until: Moment? }
  where until is none or until is some(end) and from <= end

// Each kiosk has one outage, and is in use at every other time.
pub spec fn in_use_at(outages: [Outage], at: Moment) -> Int {
  outages.count(outage => at < outage.from or outage.until is some(end) and end <= at)
}

pub fn first_shortfall(outages: [Outage], needs: Needs, local: Zone, now: Moment) -> Moment? {
  claim if result is some(first) {
    now <= first and in_use_at(outages, first) < needs.minimum_at(local, first)
  }

  claim every at: Moment {
    if now <= at and in_use_at(outages, at) < needs.minimum_at(local, at) {
      result is some(first) and first <= at
    }
  }

  starts = outages.map(outage => outage.from).sorted()
  ends = outages.filter_map(outage => outage.until).sorted()
  prove every time: Moment {
    in_use_at(outages, time) == outages.size - reached(starts, time) + reached(ends, time)
  } by {
    in_use_by_ends(outages, time)
  }

  // The count only falls when an outage begins, and the minimum only rises when quiet hours end, so
  // no other time needs looking at.
  var at = now
  loop {
    // Nobody is short before `at`, so a shortfall there is the first.
    invariant every earlier: Moment {
      if now <= earlier < at {
        in_use_at(outages, earlier) >= needs.minimum_at(local, earlier)
      }
    }

    begun = count_reached(starts, at)
    in_use = outages.size - begun + count_reached(ends, at)
    var next: Moment? = starts.get(begun)
    if in_use < needs.minimum {
      in_force = needs.in_force(local, at)
      if in_use < in_force.minimum { return at }
      if in_force.may_rise_at is some(end) { next = min(next else end, end) }
    }

    prove every later: Moment {
      if at <= later and (begun == starts.size or later < starts[begun]) {
        reached(starts, later) == begun and reached(ends, later) >= reached(ends, at)
      }
    }

    at = next else return none
  }
}

spec fn reached(times: [Moment], at: Moment) -> Int { times.count(time => time <= at) }

proof fn in_use_by_ends(outages: [Outage], at: Moment) {
  claim in_use_at(outages, at)
    == outages.size
      - reached(outages.map(outage => outage.from), at)
      + reached(outages.filter_map(outage => outage.until), at)

  if outages.size > 0 { in_use_by_ends(outages[..outages.size - 1], at) }
}

fn count_reached(times: [Moment], at: Moment) -> Size {
  proved require times.is_sorted()
  claim result == reached(times, at)
  claim every time in times {
    time <= at or result < times.size and at < times[result] <= time
  }

  times.partition_point(time => time <= at)
}
