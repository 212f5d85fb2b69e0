#!/usr/bin/env -S python3 -B
"""Asks for reports and plans on the store that has the most folders: a full one of long paths, twice over.

Run it in an empty folder, with PROGRAM and PORT set.
"""
import sys
from pathlib import Path

sys.path.append(str(Path(__file__).resolve().parent.parent / "test"))
from support.server import MAX_MASTERS, running_server
from support.stores import deep


def main():
    with running_server() as server:
        server.upload_in_parallel([("keep/a", "a"), *deep(199_800)])
        server.call("PUT", "/masters/keep")
        [done] = server.call("POST", "/retirements", {"retirements": [{"retire": "old", "keep": "keep"}]})["retirements"]
        server.call("POST", f"/retirements/{done['id']}/restore")
        for i in range(MAX_MASTERS - 1):
            server.send("PUT", f"/masters/old/{i}").read()

        for _ in range(8):
            server.call("GET", "/matches")
            server.call("GET", "/plan?under=old")


main()
