"""Starts the built server and calls it, for the scripts in test/ and slow/."""
import http.client
import json
import os
import subprocess
import time

OPERATOR, AGENT, READER = (f"{role}-token-for-this-test" for role in ["operator", "agent", "reader"])
timings = []


def start(data):
    tokens = {
        "OPERATOR_TOKENS": f"olga:{OPERATOR}",
        "AGENT_TOKENS": f"bot:{AGENT}",
        "READER_TOKENS": f"gate:{READER}",
    }
    server = subprocess.Popen(
        [os.environ["PROGRAM"]], env={**os.environ, **tokens, "DATA": data}, stdout=subprocess.PIPE
    )
    assert server.stdout.readline(), "the server didn't start"
    return server


def call(method, path, body=None, status=200, token=OPERATOR):
    connection = http.client.HTTPConnection("127.0.0.1", int(os.environ["PORT"]), timeout=60)
    headers = {"authorization": f"Bearer {token}", "content-type": "application/json"}
    began = time.monotonic()
    connection.request(method, path, body and json.dumps(body), headers)
    reply = connection.getresponse()
    text = reply.read()
    timings.append((time.monotonic() - began, f"{method} {path}"))
    connection.close()
    assert reply.status == status, (method, path, reply.status, text[:200])
    return json.loads(text) if text else None


def report(server, name):
    """Prints the peak memory, and the slowest call since the last report. Returns its seconds."""
    seconds, slowest = max(timings)
    timings.clear()
    with open(f"/proc/{server.pid}/status") as status:
        peak = next(int(line.split()[1]) for line in status if line.startswith("VmHWM"))
    print(f"{name}: the slowest was {slowest}, at {seconds:.2f} s; peak memory {peak // 1024} MB")
    return seconds
