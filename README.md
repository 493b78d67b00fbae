# Staggered Kiosk Credentials

An HTTP service that spreads the renewal and expiry of an airport's kiosk credentials, so that a
failed renewal can't take out a whole check-in area. It gives each kiosk a turn in its area's quiet
hours, staggers the new lifetimes, replans around failures and withdrawals, and reports the first
time that an airline would fall short.

*Operators* describe the airport. A *renewal agent*, which you supply, follows the plan and installs
the credentials. The service holds no keys. NOTES.md has the finer rules.

## Running it

    stet build
    export OPERATOR_TOKENS=olga:[REDACTED] AGENT_TOKENS=bot:change-this-agent-token
    tmp/main

Each setting is a list of `name:token`, separated by commas. It listens on `HOST` and `PORT`
(127.0.0.1:8080), and saves its data in the folder `DATA` (data/). In another shell:

    api() { curl -s -H 'Authorization: Bearer [REDACTED]' -X "$1" "127.0.0.1:8080$2" ${3:+--json "$3"}; echo; }
    api PUT /areas/north '{"minimum":2,"quiet_hours":[{"from":"23:30","to":"04:00"}]}'
    api PUT /airlines/SK '{"minimum":2}'
    dates="\"issued_at\":\"$(date -u +%FT%TZ)\",\"expires_at\":\"$(date -u -d '20 days' +%FT%TZ)\""
    for n in 1 2 3; do
      api POST /kiosks '{"id":"k'$n'","area":"north","airlines":["SK"],"credential":{"serial":"s'$n'",'$dates'}}'
    done
    api GET /plan                 # three turns, on three different nights
    api POST /kiosks/k1/withdraw
    api GET /forecast             # with no kiosk to spare, SK falls short in 20 days
    api POST /kiosks/k1/reinstate
    api POST /kiosks/k1/renewals  # renewal.credential has the serial and dates to install

## Routes

| Operators only | Body |
|-|-|
| `PUT /policy` | `max_lifetime_days` (90 at first), `switch_minutes` (5), `time_zone` (UTC) |
| `PUT`, `DELETE /areas/:id` | `minimum`, and optionally `quiet_hours` |
| `PUT`, `DELETE /airlines/:id` | `minimum` |
| `POST /kiosks` | `id`, `area`, `airlines`, and optionally the `credential` that it has |
| `PUT`, `DELETE /kiosks/:id` | `area`, `airlines`, `out_of_order` |
| `POST /kiosks/:id/withdraw`, `/reinstate` | |

| Agents and operators | What it does |
|-|-|
| `GET /policy`, `/areas`, `/airlines`, `/kiosks`, `/kiosks/:id` | Shows what's been entered, and each kiosk's `status` |
| `GET /plan` | Lists the kiosks to `renew_now`, the `turns`, and the kiosks `without_turn` |
| `GET /forecast` | Gives the `first_shortfall`, and for each airline and area `short_at` and `short_if_renewals_stop_at` |
| `GET /credentials/:serial` | Says whether it's `valid` now, and who withdrew it |
| `POST /kiosks/:id/renewals` | Starts a renewal. A routine one has to start from its turn's `from`, and before `start_by` |
| `POST /kiosks/:id/renewals/:serial/complete` | Reports that the new credential works |
| `POST /kiosks/:id/renewals/:serial/fail` | Reports that it doesn't, with `old_credential_works` true or false |

An agent mustn't touch a kiosk until its start gets 201. A refusal looks like
`{"error":"area_minimum","message":"…"}`. Any write can be retried under an `idempotency-key` header.
`GET /healthz` needs no token.

## What's proved, and what isn't

**Proved,** of the functions that make each decision:
- A kiosk that's in use may start renewing exactly when it's in its turn, and its area and airlines
  have their minimums without it for the whole time allowed for the switch.
- A kiosk whose credential is missing or expired may always start, unless it's withdrawn or out of
  order.
- A new credential's lifetime is never over the maximum.
- Withdrawing leaves a kiosk with no credential, and no start or report of a renewal undoes that. A
  serial that's on record as withdrawn is never called valid.
- Given when each kiosk is out of use, the time reported for a group is its first shortfall, and the
  airline that's named is the earliest. Working out when each is out of use is only tested.

**Checked on every change,** whichever route makes it: a routine start leaves every minimum met, no
credential is over the maximum when it's added or has its dates edited, and no kiosk holds a
withdrawn serial.

**Only tested:** that the routes give those functions the right data and save their answers; the
choice of turns; quiet hours and clock changes; that expiries end up apart; who may call what; and
that acknowledged changes survive crashes. The planner can find every usable turn for one group, but
where areas and airlines overlap it may miss a plan that exists. The forecast then shows the result.

It takes 2,000 kiosks with 100 airlines each, 500 areas and 500 airlines. At that size, the slowest
request that we measured took half a second, and the server used under 200 MB.
