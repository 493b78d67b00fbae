# Notes

## Open questions about the spec
- **What are quiet hours?** They're taken to be an area's slack hours, when routine renewals should
  happen. They're a preference: a kiosk that would otherwise expire gets a turn outside them.
- **Where does an airline's minimum apply?** It's taken to count the airline's kiosks across the
  whole airport, and not in each area.
- **Who makes the credentials?** The spec names no issuer, so this service holds no keys. A renewal
  agent asks it for leave to start, installs a credential with the serial and dates that it's given,
  and reports back. Whatever accepts a credential has to ask this service whether it's still valid.
- **What about a credential that's already longer than the maximum?** Entering one is refused.
  Lowering the maximum doesn't shorten those already issued, which could stop a whole area at once.

## Rules that must always hold
1. A routine renewal never starts if it would put an area or an airline below its minimum.
2. No credential is given a lifetime over the maximum, and none has its dates changed.
3. An emergency withdrawal takes effect at once, whatever the shortage, and that credential is never
   valid again.
4. Kiosks that share an area or an airline aren't given credentials that expire together.
5. The forecast names the first time that an airline would fall short, and never a later one.
6. Nothing that the service has acknowledged is lost in a crash.
