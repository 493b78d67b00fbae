# Reviews

## 8 January 2027, at 59ccddb

Two bugs, both of which renew a whole area in one night. Neither takes it below a minimum. The cases
use the first policy unless they say otherwise, their kiosks serve no airline, and times are UTC.

### Bug 1: kiosks that were installed minutes apart all get their turns on the same night
- **Input.** It's 18:00 on 1 June 2027. Area north has a `minimum` of 2 and quiet hours of
  01:00-04:00. Enter k0 to k5, with 90-day credentials that were issued that day at 13:00, 13:10 and
  so on up to 13:50. Then `GET /plan`.
- **Right answer.** Six different nights. NOTES.md says "Quiet turns go to the night on which the
  fewest of the area renew", and ten other nights in the first half of the lead have none. Kiosks
  that were installed together are the case that SPEC.md is about.
- **What it did.** All six turns are on 8 August, from 01:00, 01:10 and so on up to 01:50. When each
  renewal then failed with `old_credential_works` false, four of the six were down by 01:31.
- **Also seen.** The built server does the same with credentials from 4 January, also after a
  restart, and with no quiet hours. So it does with a maximum of 365 days, and 365-day credentials
  that were issued from 01:00 to 01:50. If all six were issued at exactly 13:00, they get six nights.

### Bug 2: a late or failed renewal brings the next kiosk forward into the same bad night
- **Input.** It's noon on 1 June 2027. North has a `minimum` of 5 and quiet hours of 01:00-04:00. Its
  kiosks a to f have credentials from 2 April to 21 June, both at 12:00, and get turns at 01:00 on 2
  to 7 June. An agent starts the plan's first turn, reports success 6 minutes later, which is a
  minute late, and reads the plan again. It goes on in that way.
- **Right answer.** After a's report, b to f have turns on five later nights, by the same rule. One
  of the area has renewed on 2 June, and none is to renew on 8, 9 or 10 June.
- **What it did.** It moved b from 3 June to 01:10 on 2 June, four minutes after the report. Then c
  moved to 01:20, and so on, until all six had renewed by 01:57 that night. With reports after 4
  minutes, no turn moves. The built server does the same in real time, with a 1-minute switch.
- **Also seen** with a `minimum` of 6 and a `quiet_minimum` of 1, if each renewal fails with
  `old_credential_works` false and then works at the second try. All six went through that in one
  night.

### For the owner to decide
Each of these was seen, and none is counted as a bug.
- **A start that's retried hours later still gets 201.** An area needs all 6 kiosks by day and 1 at
  night. A start at 01:00 was never reported, and its repeat under the same key got 201 at 08:00,
  with `due_by` 01:05. An agent that had lost the first reply would take a working kiosk down in the
  morning. Should a repeat be refused once the renewal is overdue?
- **An early renewal can take a neighbor's last turn.** North needs 2 of 3, and a expires at 12:25,
  with a turn from 12:10. Kiosk b was renewed early at 12:11, and was back at 12:12. Then a's start
  got 409 `not_its_turn`, and a expired. Only the plan shows that, and not the operator's reply.
- **An early renewal that would break a minimum gets 409,** though its ticket says "at once". That's
  the open question in NOTES.md.
- **A withdrawal misses a credential that a failure left behind.** After a failure with
  `old_credential_works` false, the kiosk was withdrawn. Its old serial wasn't recorded as withdrawn,
  and was valid again once an operator entered it for another kiosk.
- **A repeat of `renew-early` after a day renews the kiosk again.** It got 409 after 23 hours, and
  201 after 25.
- **Tampering with the data folder can lose acknowledged changes.** With the last 20 bytes cut from
  the journal, the server logged that and started, and a withdrawn credential was valid again. When
  the folder was replaced by a copy while in use, a new kiosk got 201, and was gone after a restart.
- **Two gaps that you've already accepted are still there.** A withdrawal on a full disk got 507, and
  the credential stayed valid. A credential that was issued while the clock was a year ahead had 15
  months left once the clock was corrected.

### Tried, with no bug found
- Early renewals by a stranger, an agent and a reader, at both ends of a quiet minimum's window, and
  with the old credential expiring during the switch. Repeats after a restart, a withdrawal and a
  removal, and on another route. Forty at once with three kiosks to spare, and twenty under one key.
- Kills during writes, a second server on the same data, data behind a link, and half a journal.
- Odd ids, serials, time zones, windows and dates, and a lifetime a microsecond over the maximum.
- 29,000 random changes to 978 small airports, in seven time zones. A separate count checked that
  each turn was safe, in time and rightly marked as quiet, and sampled for free turns that a kiosk
  in `without_turn` could have had. Africa/Casablanca was left out, since the count disagreed there,
  probably because its time zone data was older (2025b, against the program's 2026f).
- The largest airport, with expiries spread over ten years. The slowest request that was timed took
  1.4 s, and memory peaked at about 220 MB. Both are a little over README.md's figures.
