#!/usr/bin/env python3
"""Draws policies, quiet hours and tight minimums for airports of 2,000 kiosks with 100 airlines
each. In every one, each request has to go through with time to spare. Set PROGRAM to the built
server, and PORT to a free port. The argument is a seed.
"""
import random
import sys
from datetime import datetime, timedelta, timezone
from pathlib import Path

sys.path.append(str(Path(__file__).resolve().parent.parent / "test"))
from harness import Server, add_kiosk, call, needs, put_policy

KIOSKS, ROUNDS = 2000, 25
AIRLINES = [f"L{number}" for number in range(100)]

# The server allows a request 2 s.
SECONDS_ALLOWED = 1.5

draw = random.Random(int(sys.argv[1]) if len(sys.argv) > 1 else 0)


def fill(areas, first_expiry, apart):
    put_policy(max_lifetime_days=3660, switch_minutes=5)
    for number in range(areas):
        call("PUT", f"/areas/area-{number}", {"minimum": 0})
    for name in AIRLINES:
        call("PUT", f"/airlines/{name}", {"minimum": 0})
    now = datetime.now(timezone.utc)
    for number in range(KIOSKS):
        expires_at = now + first_expiry + apart * number
        add_kiosk(number, areas, AIRLINES, now - timedelta(days=5), expires_at)

    most_of_the_day = [{"from": "08:00", "to": "06:00"}]
    for name in AIRLINES:
        call("PUT", f"/airlines/{name}", needs(KIOSKS, most_of_the_day, KIOSKS - 20))


def draw_windows():
    count, minutes = draw.choice([(1, 10), (1, 120), (1, 1320), (12, 10), (12, 110)])
    first = datetime(2027, 1, 1, draw.randrange(24))
    starts = [first + timedelta(hours=2 * number) for number in range(count)]
    return [{"from": f"{at:%H:%M}", "to": f"{at + timedelta(minutes=minutes):%H:%M}"} for at in starts]


def draw_settings(areas):
    windows = draw.choice([[], draw_windows(), draw_windows()])
    for number in range(areas):
        call("PUT", f"/areas/area-{number}", {"minimum": 50, "quiet_hours": windows})
    for name in AIRLINES[-2:]:
        spare, when_quiet = draw.choice([(0, 1), (0, 2), (1, 20), (2, 20), (20, 20)])
        call("PUT", f"/airlines/{name}", needs(KIOSKS - spare, draw_windows(), KIOSKS - when_quiet))
    put_policy(
        max_lifetime_days=draw.choice([1, 30, 3660, 3660]),
        switch_minutes=draw.choice([1, 5, 7, 60]),
        time_zone=draw.choice(["UTC", "Europe/Oslo"]),
    )


def use():
    call("POST", "/kiosks/k0/withdraw")
    call("POST", "/kiosks/k0/reinstate")
    serial = call("POST", "/kiosks/k0/renewals", status=201)["renewal"]["credential"]["serial"]
    call("PUT", "/kiosks/k20", {"area": "area-0", "airlines": AIRLINES, "out_of_order": False})
    call("POST", f"/kiosks/k0/renewals/{serial}/complete")
    call("GET", "/plan")
    call("GET", "/forecast")


def run(name, areas, first_expiry, apart):
    with Server() as server:
        fill(areas, first_expiry, apart)
        for number in range(ROUNDS):
            draw_settings(areas)
            use()
            assert server.report(f"{name}, round {number}") < SECONDS_ALLOWED


run("twenty areas that expire in two weeks", 20, timedelta(hours=3), timedelta(minutes=9))
run("one area that expires in ten years", 1, timedelta(days=3650), timedelta(minutes=1))
