#!/usr/bin/env -S python3 -B
"""Fills the built server, and then reports, retires, kills it, restores, undoes, plans and replaces its admin.

Usage: real_server.py [SHAPE [FILES [full]]], in an empty folder, with PROGRAM and PORT set.
With "full", it tops the store up to its limit first.
"""
import hashlib
import json
import os
import subprocess
import sys

from support.server import LOGIN, MAX_FILES, MAX_MASTERS, MAX_RETIREMENTS, running_server
from support.stores import daily_copies, deep, form_files, letters, members

MIB = 1 << 20
LONGEST_PATH = "long/".ljust(1024, "n")
DESKS = [f"desks/{i}" for i in range(MAX_MASTERS)]

# Each shape, with how many identical, contained and near pairs the report should list.
SHAPES = {
    "members": (members, [1, 0, 50]),
    "letters": (letters, [0, 0, 0]),
    "daily": (lambda count: form_files("old/", daily_copies(count // 200, 200), depth=0), [0, 50, 50]),
    "deep": (deep, [0, 0, 0]),
}


def subfolders(paths):
    return sorted({"/".join(path.split("/")[:2]) for path in paths if path.count("/") > 1})


def check_large_file(server, mebibytes):
    chunk = os.urandom(MIB)

    def upload_and_download():
        server.send("PUT", "/files/keep/scan.tif", (chunk for _ in range(mebibytes))).read()
        reply = server.send("GET", "/files/keep/scan.tif")
        assert all(reply.read(MIB) == chunk for _ in range(mebibytes)) and not reply.read()

    upload_and_download()

    # Sending it again mends damage to its last byte.
    with open(max(os.scandir("data/blobs"), key=os.path.getsize), "r+b") as stored:
        stored.seek(mebibytes * MIB - 1)
        stored.write(bytes([chunk[-1] ^ 1]))
    upload_and_download()


def check_upload_refused(server):
    assert server.refusal("PUT", "/files/keep/extra", "one too many") == (507, "too_many_files")


def fill_store(server, files, is_full):
    others = [(LONGEST_PATH, "can't be rescued")] + [(f"{desk}/file", desk) for desk in DESKS]
    server.upload_in_parallel(files + others)
    if is_full:
        stored = len(files) + len(others) + 1  # with the large file
        server.upload((f"keep/{i}", f"filler {i}") for i in range(stored, MAX_FILES))
        check_upload_refused(server)


def check_report(server, pair_counts):
    report = server.call("GET", "/matches")
    assert [len(report[kind]) for kind in ("identical", "contained", "near")] == pair_counts
    server.call("GET", "/matches?similarity=1&limit=1000")


def check_last_retirement_refused(server, folders):
    fair, last = [{"retire": folder, "keep": "keep"} for folder in folders], f"retirements[{len(folders)}]"
    for retire, keep, refusal in [
        ("long", "nope", (404, "no_such_folder", f"{last}.keep")),
        (folders[0], "keep", (400, "retired_twice", f"{last}.retire")),
        ("long", "long", (409, "kept_folder_retired", f"{last}.keep")),
        ("long", "keep", (409, "path_too_long", f"{last}.retire", LONGEST_PATH)),
    ]:
        body = json.dumps({"retirements": fair + [{"retire": retire, "keep": keep}]})
        for route in ("/retirements/preview", "/retirements"):
            assert server.refusal("POST", route, body) == refusal


def apply_plan(server):
    order = {"retirements": server.call("GET", "/plan?coverage=1")["retirements"]}
    order["fingerprint"] = server.call("POST", "/retirements/preview", order)["fingerprint"]
    return [done["folder"] for done in server.call("POST", "/retirements", order)["retirements"]]


def retire_and_undo(server, folder):
    """Returns how many files were rescued, and how many of those were removed."""
    [done] = server.call("POST", "/retirements", {"retirements": [{"retire": folder, "keep": "keep"}]})["retirements"]
    undone = server.call("POST", f"/retirements/{done['id']}/restore?rescued=remove")
    return undone["rescued"], undone["removed"]


def check_undo(server):
    before = server.hashes_under("")
    for desk in DESKS:
        server.send("PUT", f"/masters/{desk}").read()
    rescued, removed = retire_and_undo(server, "old")
    assert removed == rescued and server.hashes_under("") == before
    for desk in DESKS:
        server.send("DELETE", f"/masters/{desk}").read()
    assert retire_and_undo(server, "desks") == (len(DESKS), len(DESKS))


def check_retirement_survives_a_kill(server, sent, is_full):
    """Retires "old", and returns that retirement."""
    check_last_retirement_refused(server, ["old"])
    order = {"retirements": [{"retire": "old", "keep": "keep"}]}
    order["fingerprint"] = server.call("POST", "/retirements/preview", order)["fingerprint"]
    [retirement] = server.call("POST", "/retirements", order)["retirements"]
    server.kill()
    server.start()
    if is_full:
        check_upload_refused(server)

    assert not server.hashes_under("old")
    assert set(server.hashes_under("").values()) >= set(sent.values())
    return retirement


def check_restore(server, retirement, sent):
    restore = f"/retirements/{retirement['id']}/restore"
    assert server.refusal("POST", restore, iter([b"to=back"]))[0] == 400  # An iterator is sent in chunks.
    server.call("POST", restore)
    assert server.hashes_under("").items() >= sent.items()


def check_largest_batch(server, sent):
    folders = subfolders(sent)[:MAX_RETIREMENTS]
    check_last_retirement_refused(server, folders[: MAX_RETIREMENTS - 1])
    done = server.call("POST", "/retirements", {"retirements": [{"retire": f, "keep": "keep"} for f in folders]})
    assert set(server.hashes_under("").values()) >= set(sent.values())
    for retirement in done["retirements"]:
        server.send("POST", f"/retirements/{retirement['id']}/restore", iter([])).read()


def check_masters(server):
    # This gives the master a copy of everything in "old", even of what "backup" has, and it keeps them all.
    server.call("PUT", "/masters/keep")
    lacking = set(server.hashes_under("old").values()) - set(server.hashes_under("keep").values())
    assert retire_and_undo(server, "old") == (len(lacking), 0)

    folders = subfolders(server.hashes_under("old"))
    small_masters, spare = folders[: MAX_MASTERS - 1], folders[MAX_MASTERS - 1 :]
    for master in small_masters:
        server.send("PUT", f"/masters/{master}").read()
    contents = set(server.hashes_under("keep").values())

    server.call("GET", "/matches")
    planned = server.call("GET", "/plan?under=old")
    assert len(planned["retirements"]) + planned["remaining"] == len(spare)
    assert set(apply_plan(server)) <= {"backup", *spare}

    for master in small_masters:
        server.send("DELETE", f"/masters/{master}").read()
    assert apply_plan(server) == ["old"]

    rescued = subfolders(server.hashes_under("keep"))[:MAX_RETIREMENTS]
    server.call("POST", "/retirements", {"retirements": [{"retire": f, "keep": "keep"} for f in rescued]})
    assert set(server.hashes_under("keep").values()) == contents


def check_admin_replaced(server):
    server.kill()
    env = dict(os.environ, SHUT_OUT="amina")
    alone = subprocess.run([env["PROGRAM"]], env=env, capture_output=True, text=True, timeout=300)
    assert alone.returncode == 2 and "SHUT_OUT: that's the last admin" in alone.stderr, alone

    server.start(ADMIN_NAME="chebet", SHUT_OUT="amina")
    assert server.refusal("GET", "/files")[0] == 401
    server.kill()
    server.start()
    assert server.refusal("POST", "/login", json.dumps(LOGIN)) == (403, "shut_out")
    server.log_in("chebet")


def main(shape="members", count="2000", fill=""):
    make_files, pair_counts = SHAPES[shape]
    files, is_full = list(make_files(int(count))), fill == "full"
    sent = {path: hashlib.sha256(content.encode()).hexdigest() for path, content in files}

    # Each check starts from the store that the one before it left.
    with running_server() as server:
        check_large_file(server, int(os.environ.get("LARGE_FILE_MIB", 64)))
        fill_store(server, files, is_full)
        check_report(server, pair_counts)
        check_undo(server)
        retirement = check_retirement_survives_a_kill(server, sent, is_full)
        check_restore(server, retirement, sent)
        check_largest_batch(server, sent)
        check_masters(server)
        check_admin_replaced(server)


main(*sys.argv[1:])
