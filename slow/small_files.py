#!/usr/bin/env -S python3 -B
"""Times the default report on large stores, before and after each level gets a desktop.ini.

Run it in an empty folder, with PROGRAM and PORT set.
"""
import shutil
import sys
from pathlib import Path

sys.path.append(str(Path(__file__).resolve().parent.parent / "test"))
from support.server import running_server
from support.stores import daily_copies, form_files, selections
from support.timing import best_time

MAX_SLOWDOWN = 4
DEPTH = 10


def check_small_files(folders, small_file, near_pairs):
    with running_server() as server:
        server.upload_in_parallel(form_files("", folders, DEPTH))
        before = best_time(server, "GET", "/matches")
        paths = [f"{i}/{'sub/' * level}desktop.ini" for i in range(len(folders)) for level in range(DEPTH)]
        server.upload_in_parallel([(path, small_file(path)) for path in paths])
        after = best_time(server, "GET", "/matches")
        print(f"{before:6.2f} s without the small files, and {after:.2f} s with them", flush=True)
        assert after <= MAX_SLOWDOWN * before, "the report is too slow"

        report = server.call("GET", "/matches")
        assert [len(report[kind]) for kind in ("identical", "contained", "near")] == [0, 0, near_pairs]
    shutil.rmtree("data")


check_small_files(selections(500, 100, stock=120), lambda path: path, near_pairs=50)
check_small_files(daily_copies(500, 200), lambda _: "ini", near_pairs=50)
check_small_files(selections(1800, 100, stock=200), lambda _: "ini", near_pairs=0)
