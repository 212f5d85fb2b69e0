#!/usr/bin/env -S python3 -B
"""Checks that the built server accepts its own plan when that's as long as it can be in JSON.

Run it in an empty folder, with PROGRAM and PORT set.
"""
from urllib.parse import quote

from support.server import running_server


def main():
    # Each quotation mark takes two bytes in JSON.
    master, *copies = (f"{i:04}".ljust(1022, '"') for i in range(1002))
    with running_server() as server:
        server.upload_in_parallel([(quote(f"{folder}/a"), "ledger") for folder in [master, *copies]])
        server.send("PUT", f"/masters/{quote(master)}").read()
        plan = server.call("GET", "/plan")
        assert plan["retirements"] == [{"retire": folder, "keep": master} for folder in copies[:1000]]
        assert plan["remaining"] == 1
        server.call("POST", "/retirements", {"retirements": plan["retirements"]})


main()
