# Notes

## Rules that must always hold
1. A routine renewal never starts if, at any moment of its switch, it would put an area or an
   airline below the minimum then in force, or below its full minimum if it has a stuck kiosk. Any
   renewal of a kiosk that's in use is routine, even an early one.
2. No credential is given a lifetime over the maximum, and no serial ever has its dates changed,
   even after its kiosk is removed or renewed.
3. An emergency withdrawal takes effect at once, whatever the shortage, and that credential is never
   valid again.
4. Kiosks that share an area or an airline aren't given credentials that expire together. A new
   expiry is at least a tenth of the maximum lifetime, divided by the number of such neighbors, from
   each of theirs.
5. The forecast names the first time that an airline would be below the minimum then in force, and
   never a later one, as far as each kiosk's next turn. It doesn't look at the renewals after that,
   so `null` isn't "never".
6. Nothing that the service has acknowledged is lost in a crash.
7. No turn, however it was chosen, puts an area or an airline below the minimum in force at any
   moment of it. So one that's only partly quiet has to keep the full minimum.
8. A reader's token changes nothing. Any write with it gets 403.
9. However fast an agent retries, a kiosk that has no valid credential and keeps failing ends up
   with one attempt an hour at most.
10. Only an operator can start a kiosk that's in use outside its turn.
11. If a renewal fails, early or not, and the old credential still works, the kiosk is back on that
    credential, with the same dates, and needs another turn.
12. Of the nights that it may choose from, a new quiet turn takes one on which the fewest of the
    area renew.
13. No start, new or repeated, is answered with 201 once its renewal is due back.

## Other rules
**The airport**
- An airline's minimum counts its kiosks across the whole airport, and not in each area.
- A kiosk that's out of order counts toward no minimum, and can't start a renewal.
- Removing or editing a kiosk, or changing any minimum, takes effect at once, and is never refused
  for a shortage. A new minimum doesn't stop a switch that's under way.
- A token that's in `READER_TOKENS` is a reader's, even if another setting lists it too. One that's
  listed only for an operator and an agent is the operator's.

**Quiet minimums**
- The *minimum in force* is an area's or an airline's `quiet_minimum` during its own quiet hours,
  and its `minimum`, the *full minimum*, at all other times.
- A `quiet_minimum` is from 0 up to the `minimum`, and needs quiet hours. Otherwise it gets 400. A
  PUT that leaves it out, or sends null, removes it.
- A window includes its `from` and not its `to`. If a clock change skips or repeats one of those,
  the window takes whichever reading makes it shorter. But windows that cover the whole day keep the
  quiet minimum in force through a clock change.
- A switch includes the moment that it's due back. So one that's due back just as the quiet hours
  end has to keep the full minimum.
- A kiosk whose `failed_renewals` is above 0 is stuck whenever it has no valid credential installed,
  also while it's waiting or being tried again. One that's withdrawn or out of order is never stuck.
- A pause begins and ends by itself, and the plan follows at once. The plan supposes that a pause
  lasts, and neither it nor a start foresees one. So kiosks that start before the first one is stuck
  can still fail together.

**Turns**
- A turn is twice `switch_minutes` long, and begins at a multiple of that length since 1970 in UTC.
- It's *quiet* only if all of it is inside its area's quiet hours, or if the area has none. An
  airline's quiet hours only set that airline's minimum. Quiet turns are a preference, so a kiosk
  that would otherwise be renewed too late gets one that isn't.
- If an area or an airline has no kiosk to spare for a whole turn, its kiosks get no turns. Each is
  left to expire, and may then be renewed at once. Give it a quiet minimum, or lower its minimum, to
  renew them sooner.
- The plan is made again when the server starts. A turn that one kiosk moves out of is offered to
  the others within about a minute.
- While a new plan is waiting to be saved, as for a moment after the clock jumps, the plan and the
  forecast show what it would be now. Its new turns can't be started until it's saved, and may move.

**Choosing a turn**
- The *lead* is the time before expiry in which turns should fall. It's a quarter of the maximum
  lifetime, or 30 days if that's less. Each stretch of an area's quiet hours is a *night*, or each
  day if it has none. A turn is *free* if it's safe without moving anyone else's.
- For rule 12, a kiosk counts toward a night, once, if it has a turn in it, is left to expire in it,
  is switching in it, or was last started or reported in it. That goes by its present area, and
  outlasts a withdrawal but not a removal. Entering a credential isn't a renewal. A failure doesn't
  count against the kiosk that failed, which may be tried again that night.
- Kiosks choose in order of real expiry. One that needs a new turn takes the first of these that it
  can. In each of the first three, the lead's first half is filled before its second.
  1. A free quiet turn in the lead, on the night that rule 12 gives, or the earliest in a tie.
     Within the night, it's the earliest turn with the fewest kiosks in the whole airport.
  2. A free turn in the lead that's partly quiet. Those are spread in the same way, and within a
     night the one with the most quiet time is taken. They show `in_quiet_hours` false.
  3. Any free turn in the lead, again the earliest with the fewest kiosks.
  4. A free quiet turn before the lead, chosen as in 1, except that a tie goes to the latest night.
     A night in which the kiosk has already renewed comes last, and is left out once it has renewed
     twice in it. So a maximum of 1 day may renew a kiosk about three times in a night.
  5. If its credential is longer than the maximum, the last free turn that's in time, or else the
     first free one after that.
  6. The last safe turn, even if a kiosk that expires no earlier has it.
- A turn stays where it is unless it's missed, becomes unsafe, is brought forward by a lower
  maximum, or is taken as in 6. But one that isn't wholly quiet, and hasn't begun, moves to the
  first of these that it can:
  1. A free quiet turn in the lead.
  2. A free quiet turn before the lead, if it's before the lead already.
  3. A free turn in the lead that's partly quiet, if it's wholly outside the quiet hours.

**A credential that's longer than the maximum**
- If the maximum is lowered, one that's in use keeps its dates and stays valid, but its turn is
  planned as if it expired at `issued_at` plus the maximum. If that's past, or less than the lead
  away, its lead begins now.
- Its turn always ends by its real expiry, which is also what the forecast goes by.
- Raising the maximum again doesn't put back a turn that was brought forward.

**The clock**
- It's trusted. If it runs past the expiries, those kiosks may all be renewed at once. A credential
  that's issued then keeps its dates once the clock is corrected, and so is valid for longer than
  the maximum, unless it's withdrawn.
- If it's set back to before the plan was made, a new plan is saved in about half a minute.
- If it's set back so that a switch seems to have over an hour left, the plan does without that
  kiosk until it reports. If a wait seems to, the kiosk isn't waiting, for as long as it seems so.

**Renewals**
- A kiosk is out of use from the start of a renewal until it's reported, however late that is. Both
  of its credentials are valid meanwhile.
- A renewal is due back `switch_minutes` after it starts, and its cover only has to last that long.
  So others may wait for one that's overdue, and expire.
- A new start that's due back before it can be answered, as on a stalled disk, gets 409 `overdue`
  like a repeat. It has been saved, so it has to be reported.
- A new lifetime is chosen when the renewal starts, whatever the old one had left. So an early
  renewal may replace a credential that's nearly new with one that expires sooner.
- Entering a kiosk, or editing its area or airlines, may leave neighbors that expire together.
  They're moved apart when they're next renewed.
- Any start that's allowed ends a wait after failures. A restart, an edit or a withdrawal doesn't,
  so a kiosk that's reinstated waits for the rest of it. Any other refusal comes before `too_soon`.

**Early renewals**
- For a kiosk that isn't in use, `renew-early` is an operator's ordinary start.
- An early renewal isn't refused for making another kiosk's turn unsafe, even if no other turn is
  left for that kiosk.
- If it begins in the very second in which the old credential expires, the plan and the forecast
  don't count on the kiosk until it's reported.

**Serials that are given up**
- A credential is not valid once its kiosk is removed, or a renewal leaves it behind. Its serial may
  be entered again, for any kiosk, unless it was withdrawn. Any dates but the ones that it had get
  409 `dates_changed`.
- So mistyped dates can't be corrected. Remove the kiosk, enter it with no credential, and renew it.

**The forecast**
- `short_at` counts on a kiosk that's in a routine switch and isn't overdue. It supposes that any
  other kiosk that's out of use now stays out.
- It goes by the minimum in force at each moment, paused or not. So a shortfall can begin just
  because quiet hours end. A line's `minimum` is the full minimum, and `minimum_now` is the one in
  force.

**Limits**
- Ids and serials are case-sensitive, and have 1 to 64 letters, digits or any of `-_.:`, beginning
  with a letter or a digit. An airline that's listed twice for a kiosk counts once.
- The maximum lifetime is 1 to 3,660 days, and a switch is 1 to 60 minutes.
