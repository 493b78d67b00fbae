# Staggered Kiosk Credentials

This is an HTTP service that spreads the renewal and expiry of an airport's kiosk credentials, so
that a failed renewal can't take out a whole check-in area. A kiosk is briefly out of use while it
switches to a new credential, so the service gives each one a *turn* to do that in its area's quiet
hours. It also staggers the new lifetimes, replans around failures and withdrawals, and reports the
first time that an airline would have too few kiosks.

*Operators* enter the kiosks, and the *minimum* number that each area and airline needs in use. A
*renewal agent*, which you supply, follows the plan and installs the credentials. The service holds
only each credential's serial and dates, and no keys. Whatever accepts a credential has to ask the
service whether it's still valid. NOTES.md has the finer rules.

## Running it

Build the server, and start it with a token for an operator and one for an agent:

    stet build
    export OPERATOR_TOKENS=olga:change-this-operator-token AGENT_TOKENS=bot:change-this-agent-token
    tmp/main

Each of those settings is a list of `name:token`, separated by commas. So is `READER_TOKENS`, which
is optional, and is for whatever only checks credentials or watches the plan. The server listens on
`HOST` and `PORT` (127.0.0.1:8080), and saves its data in the folder `DATA` (data/).

Run the rest in another shell, against a server that has no data yet. It needs bash, jq, GNU date,
and curl 7.82 or later. First enter an area, an airline, and three kiosks that expire together in 20
days. The plan gives them turns on three different nights.

    api() { curl -s -H "Authorization: Bearer $token" -X "$1" "127.0.0.1:8080$2" ${3:+--json "$3"}; echo; }
    token=change-this-operator-token
    api PUT /areas/north '{"minimum":2,"quiet_hours":[{"from":"23:30","to":"04:00"}]}'
    api PUT /airlines/SK '{"minimum":2}'
    dates="\"issued_at\":\"$(date -u +%FT%TZ)\",\"expires_at\":\"$(date -u -d '20 days' +%FT%TZ)\""
    for n in 1 2 3; do
      api POST /kiosks '{"id":"k'$n'","area":"north","airlines":["SK"],"credential":{"serial":"s'$n'",'$dates'}}'
    done
    api GET /plan

Now withdraw k1's credential, as you would if it were stolen. No kiosk can be spared after that, so
the forecast says that SK falls short in 20 days. Reinstating k1 lets it get a new credential.

    api POST /kiosks/k1/withdraw
    api GET /forecast
    api POST /kiosks/k1/reinstate

Then renew k1 as an agent would. It has no credential, so it needn't wait for a turn. The start's
reply has the serial and dates to install, in `renewal.credential`. Once the success is reported, k1
is `in_use` again, and its new serial is valid.

    token=change-this-agent-token
    serial=$(api POST /kiosks/k1/renewals | jq -r .renewal.credential.serial)
    api POST /kiosks/k1/renewals/$serial/complete
    api GET /credentials/$serial

## Routes

| Operators only | Body |
|-|-|
| `PUT /policy` | `max_lifetime_days` (90 at first), `switch_minutes` (5), `time_zone` (UTC) |
| `PUT`, `DELETE /areas/:id`, `/airlines/:id` | `minimum`, and optionally `quiet_hours` and `quiet_minimum` |
| `POST /kiosks` | `id`, `area`, `airlines`, and optionally the `credential` that it has |
| `PUT`, `DELETE /kiosks/:id` | `area`, `airlines`, `out_of_order` |
| `POST /kiosks/:id/withdraw`, `/reinstate` | |
| `POST /kiosks/:id/renew-early` | |

| Readers, agents and operators | What it does |
|-|-|
| `GET /policy`, `/areas`, `/airlines`, `/kiosks`, `/kiosks/:id` | Shows what's been entered, and each kiosk's `status` |
| `GET /plan` | Lists the kiosks to `renew_now`, those `waiting` after failures, the `turns`, and the kiosks `without_turn` |
| `GET /forecast` | Gives the `first_shortfall`, and for each airline and area `minimum_now`, `paused_by`, `short_at` and `short_if_renewals_stop_at` |
| `GET /credentials/:serial` | Says whether it's `valid` now, and who withdrew it. It names the `kiosk` that has it, or had it when it was withdrawn |

| Agents and operators | What it does |
|-|-|
| `POST /kiosks/:id/renewals` | Starts a renewal. A kiosk that's in use has to start from its turn's `from`, and before `start_by` |
| `POST /kiosks/:id/renewals/:serial/complete` | Reports that the new credential works |
| `POST /kiosks/:id/renewals/:serial/fail` | Reports that it doesn't, with `old_credential_works` true or false |

`GET /healthz` needs no token. A refusal looks like `{"error":"area_minimum","message":"…"}`. Any
write can be retried under an `idempotency-key` header. A key lasts for a day, and after that a
repeat is a new request. Give each agent and script a token of its own.

## Writing an agent

### Following the plan
Read `GET /plan` again before each turn, since turns can move. Start each kiosk in its turn, and
those in `renew_now` at once. Don't touch a kiosk until its start gets 201. Then install the new
credential, and report how that went by the renewal's `due_by`. After that the kiosk is `overdue`.

**An overdue kiosk is in none of the plan's lists,** and nor is one that's still switching. So an
agent that restarts should look in `GET /kiosks` for the renewals that it left unfinished.

### Retrying a start
A retried start gets its 201 again until the renewal's `due_by`, 409 `overdue` from then on, and 409
`not_under_way` once the renewal has ended.

An agent that gets `overdue`, and hasn't touched the kiosk, should leave it alone and end the
renewal. Read `renewal.credential.serial` from `GET /kiosks/:id`, and send
`{"old_credential_works":true}` to `POST /kiosks/:id/renewals/:serial/fail`. That counts as a failed
renewal, and puts the kiosk back on the credential that it had, to wait for another turn. An agent
that has touched it reports what happened, however late.

### Waiting after failures
From its third failure in a row, a kiosk with no valid credential waits. The wait is a minute from
the report at first, and doubles with each failure, up to an hour. Until the kiosk's `retry_at`, the
plan lists it under `waiting` in place of `renew_now`, and an agent's start gets 409 `too_soon`. An
operator can start it at once.

## Operating an airport

### Quiet minimums and stuck kiosks
An area or an airline with a `quiet_minimum` needs only that many kiosks in its own quiet hours, so
it can be renewed at night even if it has none to spare by day. A kiosk is *stuck* if its renewal is
overdue, or has failed and left it with no valid credential. While one of its kiosks is stuck, the
quiet minimum is *paused*, so starts and turns go by the full `minimum` at all hours. The forecast
lists such kiosks in `paused_by`.

**A stuck kiosk that nobody mends can let the rest of its area expire,** since the pause may leave
them no turns. Marking it out of order ends the pause, and gives them turns again.

### Withdrawing a credential
A withdrawal takes the kiosk's credential, and any that it's switching to. The kiosk gets no new one
until an operator reinstates it. If the withdrawal can't be saved, it gets an error such as 507. The
credential then stays valid, and you have to send the withdrawal again.

**Each withdrawal needs an `idempotency-key` of its own.** One under an old key answers `withdrawn`,
and withdraws nothing. So don't make the key from the kiosk's id alone.

A withdrawal goes ahead of others' waiting writes, but can wait for seconds behind a large batch
that was sent with the same token.

### Renewing a kiosk early
`renew-early` starts a renewal at once, at any hour, and the kiosk gives up any turn that it had.
It's answered, retried and reported like any other start, so a repeat whose key is over a day old
would renew the kiosk again. It keeps the minimums too, so a kiosk that can't be spared gets 409
`area_minimum` or `airline_minimum`. To go ahead anyway, lower the minimum first.

### When turns aren't spread, or are missing
**An area's turns can bunch on one day** if its windows join into an endless night, as 00:00-12:00
and 12:00-00:00 do, or if an airline can only spare kiosks outside them. For an area that may renew
at any time, give no quiet hours at all.

The plan isn't always the best possible. It may miss a way to fit in overlapping areas and airlines.
Even for a kiosk that serves no airline, it can miss a free turn in the last minutes before the
expiry. The plan lists such a kiosk in `without_turn`, and the forecast shows the result.

### Upgrading
Take a backup before you upgrade, since an earlier release may refuse this one's data. An upgrade
keeps the turns that are quiet and safe, even if an earlier release put them all on one night. To
have every turn chosen again, change `switch_minutes` with `PUT /policy`, and change it back.

## What's proved, and what isn't

The numbers are those of the rules in NOTES.md. Proofs about saved data take the store's word for
what its tables do, and those about time take the clock's. No proof says that a request can't panic
or run out of time. Those about the minimum in force take it as given which moments are quiet, since
turning windows and a time zone into real time is only tested. Nothing is proved about which turns
the plan gives, or that they're spread over several nights.

**Proved for every route and job,** and also checked on each change as the server runs:
- (1) When a kiosk that's in use starts switching, even early, its area and airlines have the
  minimum in force without it, at every moment until it's due back. That goes by the airport as it
  is at the start, so a withdrawal, a removal or an edit meanwhile can still leave them short. It
  doesn't cover the time after `due_by`. If that area or airline has a stuck kiosk at the start, the
  same holds of its full minimum.
- (2) A credential is within the maximum when it's first entered or issued, and its serial never has
  any other dates, even after a removal or a renewal.
- (3) Withdrawing a kiosk puts its credential, and any that it's switching to, on record as
  withdrawn. That record never changes, and no kiosk has those serials again. It doesn't cover one
  that the kiosk gave up earlier, as in a failed renewal.
- (4) A renewal's new expiry is kept apart from those of the kiosk's *neighbors*, which share its
  area or an airline. The gap is at least a tenth of the maximum lifetime, divided by the number of
  neighbors. With 90 days, that's a day for 9 neighbors and 6 minutes for 1,999. It says nothing of
  dates that an operator enters, or kiosks that become neighbors later.
- (9) While a kiosk is waiting, only an operator can start it, and nothing else that's done to it
  changes the wait, short of removing it.
- (10) Unless the caller is an operator, a kiosk that's in use starts switching only while its turn
  in the saved plan is open.
- (11) For as long as a kiosk is switching, it keeps the credential that it had before, with the
  same dates, to go back to.

Most of (2) and (3) is proved from a new server on. Data from an earlier release meets what those
proofs suppose, but has no record of the serials that were removed or replaced before the upgrade.

**Proved of the functions that the routes call:**
- A kiosk that's in use may start renewing exactly when it can be spared, and either it's in its
  turn or an operator is renewing it early. One whose credential is missing or expired may always
  start, unless it's withdrawn, out of order or already switching, or an agent asks during its wait.
  A new lifetime is between half the maximum and all of it.
- A report changes a kiosk only if it names the renewal that's under way. Success installs that
  renewal's credential. (11) Failure goes back to the old one, with the same dates, if the report
  says that it still works, and otherwise leaves none.
- (9) From the third failure on, one that leaves no valid credential sets a wait, which doubles from
  a minute and is an hour from the ninth on. `retry_at` is never over an hour away.
- Any kiosk may be withdrawn, whatever the shortage. That doesn't cover a failure to save it.
- A serial is called valid exactly when it isn't withdrawn, a kiosk has it, and it hasn't expired.
- An entered credential is accepted exactly when its dates are in order, it's been issued, it's
  within the maximum, and its serial isn't in use, withdrawn or on record with other dates.
- (5) Given the kiosks and their turns, each airline's and area's `in_use`, `minimum_now`,
  `short_at` and `short_if_renewals_stop_at` are exact, by the minimum in force at each moment, and
  `first_shortfall` is the earliest of any airline. One that's short now is reported now.
  `short_at` and `first_shortfall` suppose that every planned renewal works, and that a kiosk that's
  left to expire is back within one turn's length. They don't look past each kiosk's next turn, so
  `null` isn't "never".
- `paused_by` is sorted, and names just the stuck kiosks, or none if there's no quiet minimum.

**Only checked as the server runs:** (8) No change is saved for a reader. No change goes over the
limits on how many kiosks, areas and airlines there are. A newly made serial has never been used.

**Only tested:**
- (6) Acknowledged changes survive crashes and power cuts.
- Each route passes on what it was sent, and shows the answer. Generated requests are compared with
  a plain record, in src/server_model.tests.
- (13) No start gets 201 once its renewal is due back, nor a retried one once it has ended. Rule 1
  depends on that.
- (9) The waits hold a failing kiosk to one attempt an hour, through edits and power cuts.
- (7) The turns in a plan keep the minimums in force, and follow a pause as it begins and ends. One
  that didn't keep them couldn't be started, by rule 1.
- (12) A new quiet turn takes a night on which the fewest of the area renew, counting those that
  already have. Generated areas are compared with a plain count, in src/spreading_model.tests.
- Turns are chosen in the order that NOTES.md gives, are brought forward for a lower maximum, and
  are kept up to date. The plan recovers when a wrong clock is corrected.
- A kiosk that's renewed early gives up its turn, and any turn that it makes unsafe is moved.
- Quiet hours follow the airport's time zone, through its clock changes.
- The search for an expiry ends, even in the fullest airport, and usually leaves wider gaps than
  rule 4 needs.
- A withdrawal gets through on a full disk, if the store can use its reserve.
- Each token can call only its own routes.
- Kiosks that were saved in the earlier row format are the same after an upgrade.

To run the proofs and the tests, use `stet prove` and `stet test --scripts`.

## Time and memory

The service takes up to 2,000 kiosks with 100 airlines each, and 500 areas and 500 airlines, each
with 12 windows and a quiet minimum. A request may use 2 s of CPU time. We measured these airports
on four cores, each with 2,000 kiosks of 100 airlines:

| Airport | Script | Slowest request | Peak memory |
|-|-|-|-|
| 500 areas and 500 airlines | slow/widest_airport.sh | 0.6 s | 140 MB |
| The same, with expiries spread over ten years | | 0.9 s | 180 MB |
| 20 areas, and 100 airlines with few kiosks to spare | test/tight_airport.py | 0.3 s | 70 MB |
| Drawn policies, quiet hours and tight minimums | slow/drawn_airports.py | 0.8 s | 80 MB |

Each serial that's given up is kept for good, and 60,000 of them took about 7 MB of memory.
