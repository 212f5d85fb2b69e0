#!/usr/bin/env -S python3 -B
"""Checks that the built server isn't far slower when folders have much in common.

Each time is compared with that of an easy case of the same size, so the machine's speed doesn't
matter. Run it in an empty folder, with PROGRAM and PORT set.
"""
import json
from itertools import combinations, product

from support.server import MAX_MASTERS, MAX_RETIREMENTS, running_server
from support.stores import form_files, selections
from support.timing import best_time, check_slowdowns

REPORT_FILES = 4000


def time_preview(server, in_common):
    """Times a full batch of folders that have these things in common, after another like it."""
    top = "-".join(["batch", *in_common])

    def part(what, i):
        return what if what in in_common else f"{what}{i}"

    def upload_batch(first):
        files, choices = {}, []
        for i in range(first, first + MAX_RETIREMENTS):
            retire, keep = f"{top}/{i}/{part('name', i)}", f"{top}/{part('keep', i)}"
            files[f"{retire}/file"] = f"{top} {part('content', i)}"
            files[f"{keep}/file"] = keep
            choices.append({"retire": retire, "keep": keep})
        server.upload_in_parallel(list(files.items()))
        return {"retirements": choices}

    server.send("POST", "/retirements", json.dumps(upload_batch(0))).read()
    return best_time(server, "POST", "/retirements/preview", upload_batch(MAX_RETIREMENTS))


def check_retirements(server):
    cases = [case for size in range(4) for case in combinations(["name", "keep", "content"], size)]
    times = {case: time_preview(server, case) for case in cases}
    check_slowdowns(times.pop(()), times)


def check_report(server, depth, per_folder, stock):
    """Times folders that each have a selection of the same stock of files, this far down."""
    case = f"{per_folder}-of-{stock}-at-depth-{depth}"
    files = form_files("", selections(REPORT_FILES // per_folder, per_folder, stock), depth)
    server.upload_in_parallel([(f"easy-{case}/{path}", path) for path, _ in files])
    server.upload_in_parallel([(f"{case}/{path}", content) for path, content in files])
    easy_time = best_time(server, "GET", f"/matches?under=easy-{case}")
    check_slowdowns(easy_time, {case: best_time(server, "GET", f"/matches?under={case}")})


def check_masters(server):
    """Times retirements for the first of many masters, against the same ones with no masters."""
    masters = [f"masters/{i:03}/real" for i in range(MAX_MASTERS)]
    server.upload_in_parallel(
        [(f"{master}/file", master) for master in masters]
        + [(f"{master}-not/form", "blank") for master in masters]
        + [(f"{masters[-1]}/form", "blank")]
        + [(f"blanks/{i}", "blank") for i in range(REPORT_FILES)]
        + [(f"deeds/{i}", f"deed {i}") for i in range(REPORT_FILES)]
    )

    def time_of(folder):
        order = {"retirements": [{"retire": folder, "keep": masters[0]}]}
        return best_time(server, "POST", "/retirements/preview", order)

    easy_deeds, easy_blanks = time_of("deeds"), time_of("blanks")
    for master in masters:
        server.send("PUT", f"/masters/{master}").read()
    check_slowdowns(easy_deeds, {"files that no master has": time_of("deeds")})
    check_slowdowns(easy_blanks, {"files with a copy beside each master": time_of("blanks")})


def check_plan(server):
    """Times a plan that skips many folders after a large rescue, against each of those alone."""
    files = [(f"plan/rescued/{i}", f"loan {i}") for i in range(REPORT_FILES)]
    files += [(f"plan/master/{i}", f"loan {i}") for i in range(REPORT_FILES // 50)]
    for i in range(REPORT_FILES // 2):
        files += [(f"plan/skipped/{i}/a", "loan 0"), (f"plan/skipped/{i}/".ljust(1024, "n"), f"long {i}")]
    server.upload_in_parallel(files)
    server.send("PUT", "/masters/plan/master").read()
    plan = server.call("GET", "/plan?coverage=1&under=plan")
    assert len(plan["retirements"]) == 1 and len(plan["skipped"]) == REPORT_FILES // 2

    def time_of(folder):
        return best_time(server, "GET", f"/plan?coverage=1&under={folder}")

    check_slowdowns(time_of("plan/rescued") + time_of("plan/skipped"), {"rescued and skipped": time_of("plan")})
    server.send("DELETE", "/masters/plan/master").read()


def main():
    with running_server() as server:
        check_plan(server)  # This is first, since a plan reads the whole store.
        check_retirements(server)
        for depth, (per_folder, stock) in product([2, 28], [(4, 24), (8, 24), (100, 120)]):
            check_report(server, depth, per_folder, stock)
        check_masters(server)


main()
