#!/usr/bin/env python3
"""Reinstates, starts and edits a kiosk in an airport of 2,000 that all serve the same 100 airlines.
Few can be spared, so each plan has to pass over a great many full turns.
"""
from datetime import datetime, timedelta, timezone

from harness import Server, add_kiosk, call, needs, put_policy

KIOSKS, AREAS = 2000, 20
AIRLINES = [f"L{number}" for number in range(1, 101)]
NOW = datetime.now(timezone.utc)

# Half of what the server allows a request.
SECONDS_ALLOWED = 1


def hours(begin, end):
    """Quiet hours, moved so that it's as if it were 01:00 now."""
    times = [f"{NOW + timedelta(hours=hour - 1):%H}:00" for hour in (begin, end)]
    return [{"from": times[0], "to": times[1]}]


def fill():
    for number in range(AREAS):
        call("PUT", f"/areas/area-{number}", {"minimum": 50})
    for name in AIRLINES[:-1]:
        call("PUT", f"/airlines/{name}", needs(2000, hours(8, 6), 1980))
    call("PUT", "/airlines/L100", {"minimum": 0})
    for number in range(KIOSKS):
        expires_at = NOW + timedelta(hours=3, minutes=9 * number)
        add_kiosk(number, AREAS, AIRLINES, NOW - timedelta(days=66), expires_at)


def use():
    put_policy(max_lifetime_days=30, switch_minutes=5)
    call("PUT", "/airlines/L100", needs(1998, hours(6, 8), 1980))
    assert len(call("GET", "/plan")["turns"]) == KIOSKS
    call("POST", "/kiosks/k0/withdraw")
    call("POST", "/kiosks/k0/reinstate")
    call("POST", "/kiosks/k0/renewals", status=201)
    call("PUT", "/kiosks/k5", {"area": "area-5", "airlines": AIRLINES, "out_of_order": False})


with Server() as server:
    fill()
    use()
    assert server.report("an airport with few kiosks to spare") < SECONDS_ALLOWED
