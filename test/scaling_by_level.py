#!/usr/bin/env -S python3 -B
"""Checks that the built server's report isn't far slower when deep folders have a file at each level.

Run it in an empty folder, with PROGRAM and PORT set.
"""
import random
from itertools import product

from support.server import running_server
from support.stores import daily_copies, form_files, selections, tied_copies
from support.timing import best_time, check_slowdowns

FOLDERS = 60
DEPTH = 10

# The forms at the bottom of each folder.
BOTTOMS = {
    "unlike": selections(FOLDERS, 100, stock=200),
    "daily": daily_copies(FOLDERS, 100),
    "tied": tied_copies(FOLDERS, 100),
}

# The name and the content of the small file at each level above those.
SMALL_FILES = {
    "same": lambda rng, i, level: ("ini", "ini"),
    "by-level": lambda rng, i, level: ("ini", f"ini {level}"),
    "drawn": lambda rng, i, level: ("ini", f"ini {rng.randrange(12)}"),
    "unique-in-a-folder": lambda rng, i, level: (".svn/ini", f"ini {i} {level}"),
}


def check_small_files(server, bottom, small_file):
    """Times deep folders that have a small file at each level, against the same ones without."""
    case, rng = f"{bottom}-with-{small_file}", random.Random(1)
    server.upload_in_parallel(form_files(f"{case}/", BOTTOMS[bottom], DEPTH))
    easy_time = best_time(server, "GET", f"/matches?under={case}")

    files = []
    for i, level in product(range(FOLDERS), range(DEPTH)):
        name, content = SMALL_FILES[small_file](rng, i, level)
        files.append((f"{case}/{i}/{'sub/' * level}{name}", content))
    server.upload_in_parallel(files)
    check_slowdowns(easy_time, {case: best_time(server, "GET", f"/matches?under={case}")})


def main():
    with running_server() as server:
        for bottom, small_file in product(BOTTOMS, SMALL_FILES):
            check_small_files(server, bottom, small_file)


main()
