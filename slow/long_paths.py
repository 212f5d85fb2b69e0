#!/usr/bin/env python3
"""Asks for reports and plans on the store that has the most folders: a full one of long paths, twice over.

Run it in an empty folder, with PROGRAM and PORT set.
"""
import sys
from pathlib import Path

sys.dont_write_bytecode = True
sys.path.append(str(Path(__file__).resolve().parent.parent / "test"))
from real_server import MAX_MASTERS, Server, deep


def main():
    server = Server()
    server.start()
    try:
        server.log_in()
        server.upload_in_parallel([("keep/a", "a"), *deep(199_800)])
        server.call("PUT", "/masters/keep")
        [done] = server.call("POST", "/retirements", {"retirements": [{"retire": "old", "keep": "keep"}]})["retirements"]
        server.call("POST", f"/retirements/{done['id']}/restore")
        for i in range(MAX_MASTERS - 1):
            server.send("PUT", f"/masters/old/{i}").read()

        for _ in range(8):
            server.call("GET", "/matches")
            server.call("GET", "/plan?under=old")
    finally:
        server.kill()


main()
