#!/usr/bin/env python3
"""Fills the built server with as many kiosks, areas and airlines as it takes, all expiring on one
night, and then uses every route and kills it. It does so again with 12 windows and a quiet minimum
on every area and airline. The argument is how many airlines each kiosk serves.
"""
import sys
from collections import Counter
from datetime import datetime, timedelta, timezone

from harness import AGENT, OPERATOR, READER, Server, add_kiosk, call, needs, put_policy

KIOSKS, AREAS, AIRLINES = 2000, 500, 500
AIRLINES_EACH = int(sys.argv[1]) if len(sys.argv) > 1 else 2


def airline(number):
    return f"airline-{number}".ljust(64, "x")


def airlines_of(number):
    # Every kiosk serves airline 0.
    others = [1 + (number + step) % (AIRLINES - 1) for step in range(AIRLINES_EACH - 1)]
    return [airline(each) for each in others + [0]]


def fill():
    put_policy(max_lifetime_days=3660, switch_minutes=1, time_zone="Europe/Oslo")
    windows = [{"from": f"{hour:02}:00", "to": f"{hour:02}:30"} for hour in range(0, 24, 2)]
    for number in range(AREAS):
        call("PUT", f"/areas/area-{number}", {"minimum": 1, "quiet_hours": windows})
    for number in range(AIRLINES):
        call("PUT", f"/airlines/{airline(number)}", {"minimum": 0})
    now = datetime.now(timezone.utc)
    dates = now - timedelta(days=1), now + timedelta(hours=40)
    for number in range(KIOSKS):
        add_kiosk(number, AREAS, airlines_of(number), *dates)

    call("PUT", "/areas/extra", {"minimum": 0}, 409)
    call("PUT", "/airlines/extra", {"minimum": 0}, 409)
    add_kiosk(KIOSKS, AREAS, airlines_of(KIOSKS), *dates, status=409)


def renew(outcome, body, token, route="renewals"):
    started = call("POST", f"/kiosks/k0/{route}", status=201, token=token)
    serial = started["renewal"]["credential"]["serial"]
    call("POST", f"/kiosks/k0/renewals/{serial}/{outcome}", body, token=token)
    return serial


def use():
    assert len(call("GET", "/kiosks")["kiosks"]) == KIOSKS
    assert len(call("GET", "/areas")["areas"]) == AREAS
    assert len(call("GET", "/airlines")["airlines"]) == AIRLINES
    call("DELETE", "/areas/area-0", status=409)
    call("DELETE", f"/airlines/{airline(0)}", status=409)

    # Forty hours is 1,200 turns, which is enough for two kiosks at a time, and not for one.
    call("PUT", f"/airlines/{airline(0)}", {"minimum": KIOSKS - 2})
    assert len(call("GET", "/plan")["turns"]) == KIOSKS
    assert call("GET", "/forecast")["first_shortfall"] is None
    call("POST", "/kiosks/k0/withdraw")
    assert call("GET", "/forecast")["first_shortfall"]["airline"] == airline(0)

    call("POST", "/kiosks/k0/reinstate")
    call("POST", "/kiosks/k0/renewals", status=403, token=READER)
    for _ in range(3):
        renew("fail", {"old_credential_works": False}, AGENT)
    assert call("POST", "/kiosks/k0/renewals", status=409, token=AGENT)["error"] == "too_soon"
    assert call("GET", "/plan", token=READER)["waiting"] == ["k0"]
    renew("complete", None, OPERATOR)
    call("POST", "/kiosks/k0/renew-early", status=403, token=AGENT)
    serial = renew("complete", None, OPERATOR, "renew-early")
    renew("fail", {"old_credential_works": True}, OPERATOR, "renew-early")
    assert call("GET", "/forecast")["first_shortfall"] is None

    # Every credential is now over the maximum, and the lead has room for under a tenth of them.
    put_policy(max_lifetime_days=1, switch_minutes=2)
    assert len(call("GET", "/plan")["turns"]) > KIOSKS / 2

    # No turn of two hours fits in a window of half an hour.
    call("PUT", f"/airlines/{airline(0)}", {"minimum": 0})
    put_policy(max_lifetime_days=3660, switch_minutes=60)
    turns = call("GET", "/plan")["turns"]
    assert len(turns) == KIOSKS and not any(turn["in_quiet_hours"] for turn in turns)

    call("PUT", "/kiosks/k1", {"area": "area-0", "airlines": [], "out_of_order": True})
    call("DELETE", "/kiosks/k1", status=204)
    return serial


def needing(minimum, number):
    # No two have quite the same windows.
    windows = [
        {"from": f"{hour:02}:00", "to": f"{hour:02}:30:00.{number:03}"} for hour in range(0, 24, 2)
    ]
    return needs(minimum, windows, max(minimum - 2, 0))


def fill_with_quiet_minimums():
    """Nobody has a kiosk to spare outside the quiet hours, and turns may be ten years off."""
    put_policy(max_lifetime_days=3660, switch_minutes=1)
    now = datetime.now(timezone.utc)
    dates = now - timedelta(days=1), now + timedelta(days=3650)
    served = Counter(name for number in range(KIOSKS) for name in airlines_of(number))
    for number in range(AREAS):
        call("PUT", f"/areas/area-{number}", needing(KIOSKS // AREAS, number))
    for number in range(AIRLINES):
        call("PUT", f"/airlines/{airline(number)}", needing(served[airline(number)], number))
    for number in range(KIOSKS):
        add_kiosk(number, AREAS, airlines_of(number), *dates)


def use_quiet_minimums():
    assert all(len(each["quiet_hours"]) == 12 for each in call("GET", "/airlines")["airlines"])
    assert call("GET", "/areas")["areas"][0]["quiet_minimum"] == KIOSKS // AREAS - 2
    for minutes, count in [(1, KIOSKS), (59, 0), (15, KIOSKS), (7, KIOSKS)]:
        put_policy(max_lifetime_days=3660, switch_minutes=minutes, time_zone="Europe/Oslo")
        turns = call("GET", "/plan")["turns"]
        assert len(turns) == count and all(turn["in_quiet_hours"] for turn in turns)
        assert (call("GET", "/forecast")["first_shortfall"] is None) == (count > 0)
    call("POST", "/kiosks/k1/renewals", status=409)

    # Every kiosk serves airline 0, so one that's stuck stops them all.
    call("POST", "/kiosks/k0/withdraw")
    call("POST", "/kiosks/k0/reinstate")
    assert len(call("GET", "/plan")["turns"]) == KIOSKS - 1
    renew("fail", {"old_credential_works": False}, AGENT)
    assert call("GET", "/plan")["turns"] == []
    assert call("GET", "/forecast")["airlines"][0]["paused_by"] == ["k0"]
    assert call("POST", "/kiosks/k1/renewals", status=409)["error"].endswith("_minimum")
    assert call("POST", "/kiosks/k1/renew-early", status=409)["error"].endswith("_minimum")
    renew("complete", None, AGENT)
    assert len(call("GET", "/plan")["turns"]) == KIOSKS

    # Its quiet hours never meet an area's.
    apart = {**needing(KIOSKS, 0), "quiet_hours": [{"from": "01:00", "to": "01:30"}]}
    call("PUT", f"/airlines/{airline(0)}", apart)
    assert call("GET", "/plan")["turns"] == []

    # Whatever the hour is, k0 can be spared once its own groups need one fewer.
    call("PUT", "/areas/area-0", needing(KIOSKS // AREAS - 1, 0))
    own = call("GET", "/kiosks/k0")["airlines"]
    for number, line in enumerate(call("GET", "/forecast")["airlines"]):
        if line["id"] in own:
            call("PUT", f"/airlines/{line['id']}", needing(line["minimum"] - 1, number))
    serial = renew("complete", None, OPERATOR, "renew-early")
    assert len(call("GET", "/plan")["turns"]) == KIOSKS
    return serial


def run(name, fill_airport, use_airport):
    with Server() as server:
        fill_airport()
        serial = use_airport()
        server.report(name)
        server.kill()
        server.start()
        assert call("GET", f"/credentials/{serial}")["valid"]
        assert not call("GET", "/credentials/first-0")["valid"]
        server.stop()


run("every route of a full airport", fill, use)
run("a full airport with quiet minimums", fill_with_quiet_minimums, use_quiet_minimums)
