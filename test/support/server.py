"""Runs the built server in the current folder, and calls it. PROGRAM and PORT have to be set."""
import http.client
import json
import os
import subprocess
import time
from concurrent.futures import ThreadPoolExecutor
from contextlib import contextmanager

LOGIN = {"name": "amina", "password": "a long password"}
UPLOADERS = 16
MAX_FILES = 200_000
MAX_MASTERS = 100
MAX_RETIREMENTS = 1000


class Server:
    def __init__(self):
        self.headers = {"content-type": "application/json"}

    def start(self, **settings):
        env = dict(os.environ, ADMIN_NAME=LOGIN["name"], ADMIN_PASSWORD=LOGIN["password"]) | settings
        with open("server.log", "a") as log:
            self.process = subprocess.Popen([env["PROGRAM"]], env=env, stdout=subprocess.PIPE, stderr=log)
        assert self.process.stdout.readline(), "the server didn't start"

    def kill(self):
        self.process.kill()
        self.process.wait()

    def connect(self):
        return http.client.HTTPConnection("127.0.0.1", int(os.environ["PORT"]), timeout=300)

    def send(self, method, path, body=None, connection=None):
        connection = connection or self.connect()
        connection.request(method, path, body, self.headers)
        reply = connection.getresponse()
        assert reply.status < 300, (method, path, reply.status, reply.read())
        return reply

    def call(self, method, path, body=None):
        began = time.monotonic()
        text = self.send(method, path, body and json.dumps(body)).read()
        print(f"{time.monotonic() - began:6.2f} s  {method} {path}", flush=True)
        return json.loads(text)

    def refusal(self, method, path, body=None):
        began, connection = time.monotonic(), self.connect()
        connection.request(method, path, body, self.headers)
        reply = connection.getresponse()
        print(f"{time.monotonic() - began:6.2f} s  {method} {path}: {reply.status}", flush=True)
        refusal = json.load(reply)
        return reply.status, *(refusal[key] for key in ("error", "field", "file") if key in refusal)

    def log_in(self, name=LOGIN["name"]):
        self.headers["authorization"] = "Bearer " + self.call("POST", "/login", dict(LOGIN, name=name))["token"]

    def upload(self, files):
        connection = self.connect()
        for path, content in files:
            self.send("PUT", f"/files/{path}", content, connection).read()

    def upload_in_parallel(self, files):
        with ThreadPoolExecutor(UPLOADERS) as pool:
            list(pool.map(self.upload, [files[i::UPLOADERS] for i in range(UPLOADERS)]))

    def hashes_under(self, folder):
        hashes, cursor = {}, ""
        while cursor is not None:
            page = json.load(self.send("GET", f"/files?under={folder}&limit=1000&from={cursor}"))
            hashes.update((file["path"], file["sha256"]) for file in page["files"])
            cursor = page.get("next")
        return hashes


@contextmanager
def running_server():
    """Starts a server and logs in as its admin. It's killed at the end."""
    server = Server()
    server.start()
    try:
        server.log_in()
        yield server
    finally:
        server.kill()
