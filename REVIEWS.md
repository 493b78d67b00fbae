# Reviews

## 8 January 2027, at 59ccddb

Two bugs, both of which renew a whole area in one night. Neither takes it below a minimum. The cases
use the first policy unless they say otherwise, their kiosks serve no airline, and times are UTC.

### Bug 1: kiosks that were installed minutes apart all get their turns on the same night
- **Input.** It's 18:00 on 1 June 2027. Area north has a `minimum` of 2 and quiet hours of
  01:00-04:00. Enter k0 to k5, with 90-day credentials that were issued that day at 13:00, 13:10 and
  so on up to 13:50. Then `GET /plan`.
- **Right answer.** Six different nights. NOTES.md says "Quiet turns go to the night on which the
  fewest of the area renew", and ten other nights in the first half of the lead have none. Kiosks
  that were installed together are the case that SPEC.md is about.
- **What it did.** All six turns are on 8 August, from 01:00, 01:10 and so on up to 01:50. When each
  renewal then failed with `old_credential_works` false, four of the six were down by 01:31.
- **Also seen.** The built server does the same with credentials from 4 January, also after a
  restart, and with no quiet hours. So it does with a maximum of 365 days, and 365-day credentials
  that were issued from 01:00 to 01:50. If all six were issued at exactly 13:00, they get six nights.

### Bug 2: a late or failed renewal brings the next kiosk forward into the same bad night
- **Input.** It's noon on 1 June 2027. North has a `minimum` of 5 and quiet hours of 01:00-04:00. Its
  kiosks a to f have credentials from 2 April to 21 June, both at 12:00, and get turns at 01:00 on 2
  to 7 June. An agent starts the plan's first turn, reports success 6 minutes later, which is a
  minute late, and reads the plan again. It goes on in that way.
- **Right answer.** After a's report, b to f have turns on five later nights, by the same rule. One
  of the area has renewed on 2 June, and none is to renew on 8, 9 or 10 June.
- **What it did.** It moved b from 3 June to 01:10 on 2 June, four minutes after the report. Then c
  moved to 01:20, and so on, until all six had renewed by 01:57 that night. With reports after 4
  minutes, no turn moves. The built server does the same in real time, with a 1-minute switch.
- **Also seen** with a `minimum` of 6 and a `quiet_minimum` of 1, if each renewal fails with
  `old_credential_works` false and then works at the second try. All six went through that in one
  night.

### For the owner to decide
Each of these was seen, and none is counted as a bug.
- **A start that's retried hours later still gets 201.** An area needs all 6 kiosks by day and 1 at
  night. A start at 01:00 was never reported, and its repeat under the same key got 201 at 08:00,
  with `due_by` 01:05. An agent that had lost the first reply would take a working kiosk down in the
  morning. Should a repeat be refused once the renewal is overdue?
- **An early renewal can take a neighbor's last turn.** North needs 2 of 3, and a expires at 12:25,
  with a turn from 12:10. Kiosk b was renewed early at 12:11, and was back at 12:12. Then a's start
  got 409 `not_its_turn`, and a expired. Only the plan shows that, and not the operator's reply.
- **An early renewal that would break a minimum gets 409,** though its ticket says "at once". That's
  the open question in NOTES.md.
- **A withdrawal misses a credential that a failure left behind.** After a failure with
  `old_credential_works` false, the kiosk was withdrawn. Its old serial wasn't recorded as withdrawn,
  and was valid again once an operator entered it for another kiosk.
- **A repeat of `renew-early` after a day renews the kiosk again.** It got 409 after 23 hours, and
  201 after 25.
- **Tampering with the data folder can lose acknowledged changes.** With the last 20 bytes cut from
  the journal, the server logged that and started, and a withdrawn credential was valid again. When
  the folder was replaced by a copy while in use, a new kiosk got 201, and was gone after a restart.
- **Two gaps that you've already accepted are still there.** A withdrawal on a full disk got 507, and
  the credential stayed valid. A credential that was issued while the clock was a year ahead had 15
  months left once the clock was corrected.

### Tried, with no bug found
- Early renewals by a stranger, an agent and a reader, at both ends of a quiet minimum's window, and
  with the old credential expiring during the switch. Repeats after a restart, a withdrawal and a
  removal, and on another route. Forty at once with three kiosks to spare, and twenty under one key.
- Kills during writes, a second server on the same data, data behind a link, and half a journal.
- Odd ids, serials, time zones, windows and dates, and a lifetime a microsecond over the maximum.
- 29,000 random changes to 978 small airports, in seven time zones. A separate count checked that
  each turn was safe, in time and rightly marked as quiet, and sampled for free turns that a kiosk
  in `without_turn` could have had. Africa/Casablanca was left out, since the count disagreed there,
  probably because its time zone data was older (2025b, against the program's 2026f).
- The largest airport, with expiries spread over ten years. The slowest request that was timed took
  1.4 s, and memory peaked at about 220 MB. Both are a little over README.md's figures.

## 8 January 2027, a second review, at 81303b5

Two more bugs, numbered on from the first review's. The code hasn't changed since, so those are
still open. Times are UTC, and the switch is 5 minutes.

### Bug 3: with short lifetimes, nearly a whole area gets the same turn, which is its very last
- **Input.** It's 23:00 on 1 June 2027, and the maximum lifetime is 3 days. North has a `minimum` of
  6, quiet hours of 01:00-04:00 and a `quiet_minimum` of 1. Enter a to f, with no airline, and with
  credentials from 1 June to 4 June, both at 23:00. Then `GET /plan`.
- **Right answer.** Two kiosks on each of 2, 3 and 4 June. The lead has no safe turn, so they need
  earlier ones, and NOTES.md says "Quiet turns go to the night on which the fewest of the area renew".
- **What it did.** Kiosk b got 03:40 on 4 June, and the other five all got 03:50, which is the last
  safe turn before they expire. Nobody got 2 or 3 June. The five started together, and failed with
  `old_credential_works` true. They got no second turn, and expired together, which left one of six
  in use. With `old_credential_works` false, five were down seven minutes before the quiet hours
  ended. That's the harm that SPEC.md is about.
- **Also seen.** The built server gives the same plan for dates in January, also after a restart,
  and with a maximum of 2 days and an expiry at 18:00. Unlike in bug 1, the expiries are identical.

### Bug 4: in a very large airport, a withdrawn kiosk can't be reinstated
This takes an unlikely airport, and depends on the machine's speed.
- **Input.** Enter 20 areas with a `minimum` of 50 and no quiet hours. Airlines L1 to L99 have a
  `minimum` of 2,000, quiet hours of 08:00-06:00 and a `quiet_minimum` of 1,980. L100 has a `minimum`
  of 0. Enter k0 to k1999 in the areas in rotation, each with all 100 airlines. Their credentials
  were issued 66 days ago, and kN expires in 3 hours plus N times 9 minutes. Lower the maximum to 30
  days. Give L100 a `minimum` of 1,998, quiet hours of 06:00-08:00 and a `quiet_minimum` of 1,980.
  All 2,000 have turns. Now withdraw k0, and reinstate it. It was about 01:00.
- **Right answer.** 200. The airport is within README.md's limits.
- **What it did.** 422 `over_cpu` after 2 s, in all eight tries on two fresh servers, also after a
  restart. So k0 couldn't get a new credential. An edit of another kiosk got 422 in one of two tries,
  and a start only just got through, in 2.0 s. Reinstating worked once L100's minimum was lowered to
  1,980. With 30 airlines in place of 100, it took 0.9 s.

### For the owner to decide
Each of these was seen, and none is counted as a bug. Areas have six kiosks that expire together,
and quiet hours of 01:00-04:00, unless it says otherwise.
- **One stuck kiosk can end in an empty area.** North needs all 6 by day and 1 at night. One renewal
  failed and left no credential, and nobody mended it. The pause kept the other five from any turn,
  and 19 days later they expired in the same second. The forecast's `short_at` only showed the first
  morning's shortage. Should a pause give way as the expiry nears?
- **An area that can only renew at night loses its turns to one that could renew by day.** South's 3
  kiosks can only be spared in quiet hours, and north's 18 at any time. All serve SK, which needs 20,
  and one night is left. North got all 18 quiet turns, and south was left to expire, with 19 hours of
  daytime turns free. You've accepted a plan that isn't the best, but here it costs a whole area.
- **Other ways for a whole area to get its turns within one hour,** which NOTES.md allows:
  - The clock showed 20 June for two minutes, and was corrected to 1 June. Turns that had been on 2
    to 7 June stayed at 01:00-01:50 on 21 June, the last night before the expiry.
  - Quiet hours of 00:00-12:00 and 12:00-00:00 count as one endless night. No quiet hours at all give
    six days. Likewise 22:00-23:59 and 00:00-04:00 count as two nights, and `24:00` gets 400.
  - The airline can only spare a kiosk from 13:00 to 15:00. All six turns were on one afternoon.
- **A short maximum puts turns in the morning.** With 2 days, an expiry at 18:00 and a kiosk to
  spare, three kiosks got turns from 06:00, though two nights were free. The lead has no night in it.
- **A failure that keeps the old credential is retried every ten minutes,** 18 times in a night.
  Those failures also count toward a wait. After eight, the first one that really took the kiosk
  down made the agent wait a full hour.
- **A withdrawal under an old key withdraws nothing.** A kiosk was withdrawn, reinstated and renewed.
  A second withdrawal under the first one's key got 200 and `withdrawn`, and the new credential
  stayed valid. That's how keys work, but a script that makes its key from the kiosk's id is misled.
- **An overdue kiosk is in none of the plan's lists.** An agent that crashed after a start, and only
  reads the plan, wouldn't find it again.
- **A token that's listed for both an agent and an operator is an operator's.** One that's also
  listed for a reader gets the lower role.

### Tried, with no bug found
- An upgrade from the first release (855a3e2), killed with a renewal under way, 70 failures, a
  withdrawal and saved keys. The turns, the forecast and the repeats were right afterwards.
- A withdrawal, a success and a failure of one renewal at the same time, 150 times. The kiosk always
  ended withdrawn, with neither serial valid.
- Following the plan for 30 renewals over ten months. Expiries stayed over a week apart.
- An agent with an operator's name and key, empty token settings, misspelled and repeated fields,
  percent-encoded serials, and entering a removed serial again with dates in microseconds.
- Four other airports of 2,000 kiosks, 500 areas and 500 airlines, with one kiosk to spare for each
  airline, at six switch lengths in two zones. The slowest request took 1.6 s.
