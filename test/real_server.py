#!/usr/bin/env python3
"""Fills the built server, and then reports, retires, kills it, restores, undoes, plans and replaces its admin.

Usage: real_server.py [SHAPE [FILES [full]]], in an empty folder, with PROGRAM and PORT set.
With "full", it tops the store up to its limit first.
"""
import hashlib
import http.client
import json
import os
import subprocess
import sys
import time
from concurrent.futures import ThreadPoolExecutor

LOGIN = {"name": "amina", "password": "a long password"}
UPLOADERS = 16
MIB = 1 << 20
MAX_FILES = 200_000
MAX_MASTERS = 100
LONGEST_PATH = "long/".ljust(1024, "n")
DESKS = [f"desks/{i}" for i in range(MAX_MASTERS)]


def forms(count):
    """Members' folders that all nearly match, since each has nine blank forms, and a backup."""
    for top in ("old", "backup"):
        for i in range(count // 2):
            member, form = divmod(i, 10)
            yield f"{top}/{member}/{form}", f"form {form}" if form else f"member {member}"


def letters(count):
    """Members' folders that all just miss matching, since each has four letters and its own file."""
    for i in range(count):
        member, letter = divmod(i, 5)
        yield f"old/{member}/{letter}", f"letter {letter}" if letter else f"member {member}"


def snapshots(count):
    """Daily copies of 200 files, of which one changes each day."""
    for i in range(count):
        day, name = divmod(i, 200)
        yield f"old/{day}/{name}", f"version {day + name}"


def deep(count):
    """Unique files, each at the end of its own chain of folders, as long as can be rescued."""
    chain = "/".join(["n" * 33] * 28)
    for i in range(count):
        yield f"old/{i}/{chain}/file", f"file {i}"


# Each shape, with how many identical, contained and near pairs the report should list.
SHAPES = {
    "forms": (forms, [1, 0, 50]),
    "letters": (letters, [0, 0, 0]),
    "snapshots": (snapshots, [0, 50, 50]),
    "deep": (deep, [0, 0, 0]),
}


class Server:
    def __init__(self):
        self.headers = {"content-type": "application/json"}

    def start(self, **settings):
        env = dict(os.environ, ADMIN_NAME=LOGIN["name"], ADMIN_PASSWORD=LOGIN["password"]) | settings
        with open("server.log", "a") as log:
            self.process = subprocess.Popen([env["PROGRAM"]], env=env, stdout=subprocess.PIPE, stderr=log)
        assert self.process.stdout.readline(), "the server didn't start"

    def kill(self):
        self.process.kill()
        self.process.wait()

    def connect(self):
        return http.client.HTTPConnection("127.0.0.1", int(os.environ["PORT"]), timeout=300)

    def send(self, method, path, body=None, connection=None):
        connection = connection or self.connect()
        connection.request(method, path, body, self.headers)
        reply = connection.getresponse()
        assert reply.status < 300, (method, path, reply.status, reply.read())
        return reply

    def call(self, method, path, body=None):
        began = time.monotonic()
        text = self.send(method, path, body and json.dumps(body)).read()
        print(f"{time.monotonic() - began:6.2f} s  {method} {path}", flush=True)
        return json.loads(text)

    def refusal(self, method, path, body=None):
        began, connection = time.monotonic(), self.connect()
        connection.request(method, path, body, self.headers)
        reply = connection.getresponse()
        print(f"{time.monotonic() - began:6.2f} s  {method} {path}: {reply.status}", flush=True)
        refusal = json.load(reply)
        return reply.status, *(refusal[key] for key in ("error", "field", "file") if key in refusal)

    def log_in(self, name=LOGIN["name"]):
        self.headers["authorization"] = "Bearer " + self.call("POST", "/login", dict(LOGIN, name=name))["token"]

    def upload(self, files):
        connection = self.connect()
        for path, content in files:
            self.send("PUT", f"/files/{path}", content, connection).read()

    def upload_in_parallel(self, files):
        with ThreadPoolExecutor(UPLOADERS) as pool:
            list(pool.map(self.upload, [files[i::UPLOADERS] for i in range(UPLOADERS)]))

    def hashes_under(self, folder):
        hashes, cursor = {}, ""
        while cursor is not None:
            page = json.load(self.send("GET", f"/files?under={folder}&limit=1000&from={cursor}"))
            hashes.update((file["path"], file["sha256"]) for file in page["files"])
            cursor = page.get("next")
        return hashes


def subfolders(paths):
    return sorted({"/".join(path.split("/")[:2]) for path in paths if path.count("/") > 1})


def check_large_file(server, mebibytes):
    chunk = os.urandom(MIB)

    def upload_and_download():
        server.send("PUT", "/files/keep/scan.tif", (chunk for _ in range(mebibytes))).read()
        reply = server.send("GET", "/files/keep/scan.tif")
        assert all(reply.read(MIB) == chunk for _ in range(mebibytes)) and not reply.read()

    upload_and_download()

    # Sending it again mends damage to its last byte.
    with open(max(os.scandir("data/blobs"), key=os.path.getsize), "r+b") as stored:
        stored.seek(mebibytes * MIB - 1)
        stored.write(bytes([chunk[-1] ^ 1]))
    upload_and_download()


def check_upload_refused(server):
    assert server.refusal("PUT", "/files/keep/extra", "one too many") == (507, "too_many_files")


def check_last_retirement_refused(server, folders):
    fair, last = [{"retire": folder, "keep": "keep"} for folder in folders], f"retirements[{len(folders)}]"
    for retire, keep, refusal in [
        ("long", "nope", (404, "no_such_folder", f"{last}.keep")),
        (folders[0], "keep", (400, "retired_twice", f"{last}.retire")),
        ("long", "long", (409, "kept_folder_retired", f"{last}.keep")),
        ("long", "keep", (409, "path_too_long", f"{last}.retire", LONGEST_PATH)),
    ]:
        body = json.dumps({"retirements": fair + [{"retire": retire, "keep": keep}]})
        for route in ("/retirements/preview", "/retirements"):
            assert server.refusal("POST", route, body) == refusal


def apply_plan(server):
    order = {"retirements": server.call("GET", "/plan?coverage=1")["retirements"]}
    order["fingerprint"] = server.call("POST", "/retirements/preview", order)["fingerprint"]
    return [done["folder"] for done in server.call("POST", "/retirements", order)["retirements"]]


def retire_and_undo(server, folder):
    """Returns how many files were rescued, and how many of those were removed."""
    [done] = server.call("POST", "/retirements", {"retirements": [{"retire": folder, "keep": "keep"}]})["retirements"]
    undone = server.call("POST", f"/retirements/{done['id']}/restore?rescued=remove")
    return undone["rescued"], undone["removed"]


def check_undo(server):
    before = server.hashes_under("")
    for desk in DESKS:
        server.send("PUT", f"/masters/{desk}").read()
    rescued, removed = retire_and_undo(server, "old")
    assert removed == rescued and server.hashes_under("") == before
    for desk in DESKS:
        server.send("DELETE", f"/masters/{desk}").read()
    assert retire_and_undo(server, "desks") == (len(DESKS), len(DESKS))


def check_masters(server):
    # This gives the master a copy of everything in "old", even of what "backup" has, and it keeps them all.
    server.call("PUT", "/masters/keep")
    lacking = set(server.hashes_under("old").values()) - set(server.hashes_under("keep").values())
    assert retire_and_undo(server, "old") == (len(lacking), 0)

    folders = subfolders(server.hashes_under("old"))
    small_masters, spare = folders[: MAX_MASTERS - 1], folders[MAX_MASTERS - 1 :]
    for master in small_masters:
        server.send("PUT", f"/masters/{master}").read()
    contents = set(server.hashes_under("keep").values())

    server.call("GET", "/matches")
    planned = server.call("GET", "/plan?under=old")
    assert len(planned["retirements"]) + planned["remaining"] == len(spare)
    assert set(apply_plan(server)) <= {"backup", *spare}

    for master in small_masters:
        server.send("DELETE", f"/masters/{master}").read()
    assert apply_plan(server) == ["old"]

    rescued = subfolders(server.hashes_under("keep"))[:1000]
    server.call("POST", "/retirements", {"retirements": [{"retire": f, "keep": "keep"} for f in rescued]})
    assert set(server.hashes_under("keep").values()) == contents


def check_admin_replaced(server):
    server.kill()
    env = dict(os.environ, SHUT_OUT="amina")
    alone = subprocess.run([env["PROGRAM"]], env=env, capture_output=True, text=True, timeout=300)
    assert alone.returncode == 2 and "SHUT_OUT: that's the last admin" in alone.stderr, alone

    server.start(ADMIN_NAME="chebet", SHUT_OUT="amina")
    assert server.refusal("GET", "/files")[0] == 401
    server.kill()
    server.start()
    assert server.refusal("POST", "/login", json.dumps(LOGIN)) == (403, "shut_out")
    server.log_in("chebet")


def check(server, shape, count, is_full):
    server.log_in()
    check_large_file(server, int(os.environ.get("LARGE_FILE_MIB", 64)))

    make_files, pair_counts = SHAPES[shape]
    files = list(make_files(count))
    others = [(LONGEST_PATH, "can't be rescued")] + [(f"{desk}/file", desk) for desk in DESKS]
    server.upload_in_parallel(files + others)

    if is_full:
        stored = len(files) + len(others) + 1  # with the large file
        server.upload((f"keep/{i}", f"filler {i}") for i in range(stored, MAX_FILES))
        check_upload_refused(server)

    report = server.call("GET", "/matches")
    assert [len(report[kind]) for kind in ("identical", "contained", "near")] == pair_counts
    server.call("GET", "/matches?similarity=1&limit=1000")

    check_undo(server)
    check_last_retirement_refused(server, ["old"])
    order = {"retirements": [{"retire": "old", "keep": "keep"}]}
    order["fingerprint"] = server.call("POST", "/retirements/preview", order)["fingerprint"]
    [retirement] = server.call("POST", "/retirements", order)["retirements"]
    server.kill()
    server.start()
    if is_full:
        check_upload_refused(server)

    sent = {path: hashlib.sha256(content.encode()).hexdigest() for path, content in files}
    assert not server.hashes_under("old")
    assert set(server.hashes_under("").values()) >= set(sent.values())

    restore = f"/retirements/{retirement['id']}/restore"
    assert server.refusal("POST", restore, iter([b"to=back"]))[0] == 400  # An iterator is sent in chunks.
    server.call("POST", restore)
    assert server.hashes_under("").items() >= sent.items()

    # As many retirements as one request may have.
    folders = subfolders(sent)[:1000]
    check_last_retirement_refused(server, folders[:999])
    done = server.call("POST", "/retirements", {"retirements": [{"retire": f, "keep": "keep"} for f in folders]})
    assert set(server.hashes_under("").values()) >= set(sent.values())
    for retirement in done["retirements"]:
        server.send("POST", f"/retirements/{retirement['id']}/restore", iter([])).read()


def main(shape="forms", count="2000", fill=""):
    server = Server()
    server.start()
    try:
        check(server, shape, int(count), fill == "full")
        check_masters(server)
        check_admin_replaced(server)
    finally:
        server.kill()


if __name__ == "__main__":
    main(*sys.argv[1:])
