"""Runs the built server and calls it, for the scripts in test/ and slow/."""
import http.client
import json
import os
import subprocess
import tempfile
import time

OPERATOR, AGENT, READER = (f"{role}-token-for-this-test" for role in ["operator", "agent", "reader"])
timings = []


class Server:
    """Use it in a `with`, which starts it with no data, and kills it at the end."""

    def __enter__(self):
        self.data = tempfile.TemporaryDirectory()
        self.start()
        return self

    def __exit__(self, *_):
        self.kill()
        self.data.cleanup()

    def start(self):
        settings = {
            "OPERATOR_TOKENS": f"olga:{OPERATOR}",
            "AGENT_TOKENS": f"bot:{AGENT}",
            "READER_TOKENS": f"gate:{READER}",
            "DATA": self.data.name,
        }
        self.process = subprocess.Popen(
            [os.environ["PROGRAM"]], env={**os.environ, **settings}, stdout=subprocess.PIPE
        )
        assert self.process.stdout.readline(), "the server didn't start"

    def kill(self):
        self.process.kill()
        self.process.wait()

    def stop(self):
        self.process.terminate()
        assert self.process.wait(30) == 0

    def report(self, name):
        """Prints the peak memory, and the slowest call since the last report. Returns its seconds."""
        seconds, slowest = max(timings)
        timings.clear()
        with open(f"/proc/{self.process.pid}/status") as status:
            peak = next(int(line.split()[1]) for line in status if line.startswith("VmHWM"))
        print(f"{name}: the slowest was {slowest}, at {seconds:.2f} s; peak memory {peak // 1024} MB")
        return seconds


def call(method, path, body=None, status=200, token=OPERATOR):
    connection = http.client.HTTPConnection("127.0.0.1", int(os.environ["PORT"]), timeout=60)
    headers = {"authorization": f"Bearer {token}", "content-type": "application/json"}
    began = time.monotonic()
    connection.request(method, path, body and json.dumps(body), headers)
    reply = connection.getresponse()
    text = reply.read()
    timings.append((time.monotonic() - began, f"{method} {path}"))
    connection.close()
    assert reply.status == status, (method, path, reply.status, text[:200])
    return json.loads(text) if text else None


def put_policy(max_lifetime_days, switch_minutes, time_zone="UTC"):
    policy = {"max_lifetime_days": max_lifetime_days, "switch_minutes": switch_minutes}
    call("PUT", "/policy", {**policy, "time_zone": time_zone})


def needs(minimum, quiet_hours, quiet_minimum):
    return {"minimum": minimum, "quiet_hours": quiet_hours, "quiet_minimum": quiet_minimum}


def add_kiosk(number, areas, airlines, issued_at, expires_at, status=201):
    """Enters kN with the serial first-N. Kiosks go to area-0, area-1 and so on in rotation."""
    credential = {
        "serial": f"first-{number}",
        "issued_at": issued_at.isoformat(),
        "expires_at": expires_at.isoformat(),
    }
    kiosk = {"id": f"k{number}", "area": f"area-{number % areas}", "airlines": airlines}
    call("POST", "/kiosks", {**kiosk, "credential": credential}, status)
