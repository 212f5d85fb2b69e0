"""Compares times with that of an easy case, so that the machine's speed doesn't matter."""
import json
import time

MAX_SLOWDOWN = 10


def best_time(server, method, path, body=None):
    times = []
    for _ in range(3):
        began = time.monotonic()
        server.send(method, path, body and json.dumps(body)).read()
        times.append(time.monotonic() - began)
    return min(times)


def check_slowdowns(easy_time, times):
    for case, seconds in times.items():
        print(f"{seconds / easy_time:6.1f} times as long: {case}", flush=True)
    assert max(times.values()) <= MAX_SLOWDOWN * easy_time, "a case is too slow"
