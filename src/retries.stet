// Slows down a kiosk that has no valid credential and keeps failing, since each attempt's serial is
// kept for good.
import ./kiosks { Kiosk }

// By how many renewals have failed in a row.
pub table wait_after(failures: Int) -> Duration? {
  ..=2 => none
  3    => 1m
  4    => 2m
  5    => 4m
  6    => 8m
  7    => 16m
  8    => 32m
  else => longest_wait
}

const longest_wait = 1h

// When an agent may start this kiosk again, if it's waiting. A wait that seems longer than any can
// be means that the clock has been set back, and it mustn't keep a kiosk out of use for that long.
pub fn retry_at(kiosk: Kiosk, now: Moment) -> Moment? {
  claim every at: Moment {
    (result == at)
      == (kiosk.waits_until == at
        and now < at <= now + 1h
        and not (kiosk.credential() is some(held) and now < held.expires_at))
  }

  at = try kiosk.waits_until
  if now < at <= now + longest_wait and not kiosk.has_valid_credential(now) { at } else { none }
}
