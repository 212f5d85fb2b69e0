#!/usr/bin/env python3
"""Checks that the built server isn't far slower when folders have much in common.

Each time is compared with that of an easy case of the same size, so the machine's speed doesn't
matter. Run it in an empty folder, with PROGRAM and PORT set.
"""
import json
import sys
import time

sys.dont_write_bytecode = True
from real_server import Server

MAX_SLOWDOWN = 10
MAX_RETIREMENTS = 1000


def best_time(server, method, path, body=None):
    times = []
    for _ in range(3):
        began = time.monotonic()
        server.send(method, path, body and json.dumps(body)).read()
        times.append(time.monotonic() - began)
    return min(times)


def check_slowdowns(easy_time, times):
    for case, seconds in times.items():
        print(f"{seconds / easy_time:6.1f} times as long: {case}", flush=True)
    assert max(times.values()) <= MAX_SLOWDOWN * easy_time, "a case is too slow"


def time_preview(server, top, has_same_name):
    folders = [f"{top}/{i}/old{'' if has_same_name else i}" for i in range(MAX_RETIREMENTS)]
    server.upload_in_parallel([(f"{path}/file", path) for path in folders + [f"{top}/keep"]])
    order = {"retirements": [{"retire": path, "keep": f"{top}/keep"} for path in folders]}
    return best_time(server, "POST", "/retirements/preview", order)


def check_retirements(server):
    easy_time = time_preview(server, "easy", has_same_name=False)
    check_slowdowns(easy_time, {"the same name": time_preview(server, "hard", has_same_name=True)})


def main():
    server = Server()
    server.start()
    try:
        server.log_in()
        check_retirements(server)
    finally:
        server.kill()


main()
