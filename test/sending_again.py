#!/usr/bin/env -S python3 -B
"""Checks that sending a file again isn't far slower when thousands of others have its content.

Run it in an empty folder, with PROGRAM and PORT set.
"""
import time

from support.server import running_server
from support.timing import check_slowdowns

COPIES = 16_000


def check_sending_again(server):
    server.upload_in_parallel([("again/rare", "rare")] + [(f"again/{i}", "ini") for i in range(COPIES)])

    def time_of(path, content):
        began = time.monotonic()
        server.upload_in_parallel([(path, content)] * 500)
        return time.monotonic() - began

    check_slowdowns(time_of("again/rare", "rare"), {"a common file sent again": time_of("again/0", "ini")})


def main():
    with running_server() as server:
        check_sending_again(server)


main()
