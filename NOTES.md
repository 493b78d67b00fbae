# Notes

## Open questions about the spec
- **Should a kiosk have to wait after a failed renewal?** One with no valid credential may try again
  at once, and each attempt's serial is kept for good. So an agent that never pauses can fill
  memory, and all renewals then get 507 until the server is given more. With 32 MB, that took three
  minutes and 431,000 attempts. A wait between attempts would slow that, but also a real repair.
- **May the service trust its clock?** It does. If the clock runs past the expiries, every kiosk is
  listed in `renew_now`, and no minimum holds it back. A credential that's issued then has dates in
  the future, and once the clock is corrected it's valid for longer than the maximum, unless it's
  withdrawn. Refusing such credentials would stop them all at once if the clock went back.
- **How far ahead should the forecast look?** It stops at each kiosk's next turn, so `null` doesn't
  mean never. With a 1-day maximum and a 60-minute switch, second renewals have crowded out first
  ones, and left an airline short within a day. No such case was found with the default policy. The
  alternative is to simulate further rounds.
- **Should a renewal leave a margin for a late report?** Its cover only has to last for
  `switch_minutes`. If it runs late, the others' turns may wait for it, and they may expire. The
  forecast shows that once it's overdue. A margin would refuse some renewals that are safe.
- **Does the plan have to be the best possible?** Turns are on a fixed grid, so quiet hours that are
  shorter than two turns may hold none, and renewals then happen at any time of day. And when only a
  few slots are left, overlapping areas and airlines may leave a kiosk without a turn that a full
  search would find. The plan shows both. Mending either takes a different planner.
- **Should a withdrawal count if it can't be saved?** It doesn't. If the disk fails every write, it
  gets 507 and the credential stays valid. It could be held in memory, but a restart would undo it.
- **Should there be a token that can only read?** There isn't, so whatever checks credentials needs
  an agent's, and could also start renewals and report on them.
- **What are quiet hours?** They're taken to be an area's slack hours, when routine renewals should
  happen. They're a preference: a kiosk that would otherwise expire gets a turn outside them.
- **Where does an airline's minimum apply?** It's taken to count the airline's kiosks across the
  whole airport, and not in each area.
- **Who makes the credentials?** The spec names no issuer, so this service holds no keys. A renewal
  agent asks it for leave to start, installs a credential with the serial and dates that it's given,
  and reports back. Whatever accepts a credential has to ask this service whether it's still valid.
- **What about a credential that's already longer than the maximum?** Entering one is refused.
  Lowering the maximum doesn't shorten those already issued, which could stop a whole area at once.
  Nor does it bring their turns forward, so only a withdrawal or a removal ends one early.
- **Can a credential's mistyped dates be corrected?** No, since the service can't tell a correction
  from a stretch, and rule 2 wins. Remove the kiosk, enter it with no credential, and renew it.

## Rules that must always hold
1. A routine renewal never starts if it would put an area or an airline below its minimum.
2. No credential is given a lifetime over the maximum, and no serial ever has its dates changed,
   even after its kiosk is removed or renewed.
3. An emergency withdrawal takes effect at once, whatever the shortage, and that credential is never
   valid again.
4. Kiosks that share an area or an airline aren't given credentials that expire together. A new
   expiry is at least a tenth of the maximum lifetime, divided by the number of such neighbors, from
   each of theirs.
5. The forecast names the first time that an airline would fall short, and never a later one.
6. Nothing that the service has acknowledged is lost in a crash.

## Other rules
**Turns**
- A turn is twice `switch_minutes` long, and begins at a multiple of that length since 1970 in UTC.
  It's quiet only if all of it is inside the quiet hours. An area with none may renew at any time.
- Turns fall in the last quarter of the maximum lifetime before expiry, or the last 30 days if
  that's less. The first half of that is filled first, and an earlier turn is given only if it's all
  full.
- A turn stays where it is unless it's missed, becomes unsafe, can move into quiet hours, or is
  needed by a kiosk that expires no later. So an agent should read the plan again before each turn.
- While a new plan is waiting to be saved, as for a moment after the clock jumps, the plan and the
  forecast show what it would be now. Its new turns can't be started until it's saved, and may move.
- If an area or an airline has no kiosk to spare, its kiosks get no turns. Each is left to expire,
  and may then be renewed at once. Lower the minimum to renew them sooner.

**The clock**
- If it's set back to before the plan was made, a new plan is saved in about half a minute.
- If it's set back so that a switch seems to have over an hour left, the plan does without that
  kiosk until it reports.

**Renewals**
- A kiosk is out of use from the start of a renewal until it's reported, however late that is. After
  `switch_minutes` it shows as `overdue`. Both of its credentials are valid meanwhile.
- After a failure, a kiosk whose old credential works gets another turn. One whose old credential
  doesn't has none, and may try again at once.
- A new lifetime is between half the maximum and all of it, and is chosen when the renewal starts.
- Entering a kiosk, or editing its area or airlines, may leave neighbors that expire together.
  They're moved apart when they're next renewed.
- A kiosk that's out of order counts toward no minimum, and can't start a renewal.

**Withdrawals and removals**
- A withdrawal also takes any credential that the kiosk is switching to. The kiosk gets no new one
  until an operator reinstates it.
- A withdrawal may use the store's reserve when the disk is full. If it still can't be saved, it
  gets 507 and has to be sent again.
- Removing or editing a kiosk, or raising a minimum, is never refused for a shortage.
- A credential is not valid once its kiosk is removed, or a renewal leaves it behind. Its serial may
  be entered again, for any kiosk, but only with exactly the dates that it had, and not if it was
  withdrawn. Other dates get 409 `dates_changed`. Those serials and dates are kept for good.

**The forecast**
- It covers each kiosk's present credential and its next turn, as the plan now stands.
- `short_at` supposes that routine renewals work, that a kiosk that's left to expire is back within
  one turn's length, and that any other kiosk that's out of use now stays out.
- A shortage that has already begun is reported with the present time.

**Limits**
- Ids and serials are case-sensitive, and have 1 to 64 letters, digits or any of `-_.:`, beginning
  with a letter or a digit. No two kiosks may have the same serial.
- The maximum lifetime is 1 to 3,660 days, a switch 1 to 60 minutes, and an area has at most 12
  windows of quiet hours.
