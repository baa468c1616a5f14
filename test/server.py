"""Starts the built program, and calls it. The scripts beside this file share it."""
import contextlib
import json
import os
import subprocess
import time
import urllib.error
import urllib.request

ADMIN_TOKEN = "the-admin-token-for-scripts"


class Server:
    def __init__(self, port, process):
        self.url = f"http://127.0.0.1:{port}"
        self.process = process

    def peak_mib(self):
        """Returns the most memory that it has held since it started. Only Linux tells."""
        with open(f"/proc/{self.process.pid}/status") as status:
            return next(int(line.split()[1]) for line in status if line.startswith("VmHWM:")) / 1024

    def call(self, method, path, body=None, token=None):
        """Returns the reply's status and its JSON."""
        headers = {"content-type": "application/json"}
        if token:
            headers["authorization"] = f"Bearer {token}"
        data = None if body is None else json.dumps(body, separators=(",", ":")).encode()
        request = urllib.request.Request(self.url + path, data, headers, method=method)
        try:
            reply = urllib.request.urlopen(request, timeout=60)
        except urllib.error.HTTPError as refusal:
            reply = refusal
        with reply:
            return reply.status, json.loads(reply.read() or "null")

    def ok(self, method, path, body=None, token=None):
        status, reply = self.call(method, path, body, token)
        assert status < 300, (method, path, status, reply)
        return reply

    def timed(self, method, path, body=None, token=None):
        """Does as `ok` does, and prints how long it took."""
        began = time.monotonic()
        reply = self.ok(method, path, body, token)
        print(f"{time.monotonic() - began:6.2f}s {method} {path}", flush=True)
        return reply

    def add_account(self, role):
        """Returns the new account's token."""
        account = self.ok("POST", "/accounts", {"name": role, "role": role}, ADMIN_TOKEN)
        return self.ok("POST", f"/accounts/{account['id']}/token", None, ADMIN_TOKEN)["token"]


@contextlib.contextmanager
def running(port_offset=0):
    port = int(os.environ["PORT"]) + port_offset
    environment = dict(os.environ, PORT=str(port), ADMIN_TOKEN=ADMIN_TOKEN)
    process = subprocess.Popen([os.environ["PROGRAM"]], env=environment)
    try:
        server = Server(port, process)
        deadline = time.monotonic() + 60
        while True:
            try:
                urllib.request.urlopen(server.url + "/healthz", timeout=5).close()
                break
            except OSError:
                assert process.poll() is None and time.monotonic() < deadline, "it didn't start"
                time.sleep(0.1)
        yield server
    finally:
        process.terminate()
        process.wait()


def clock(minutes):
    return f"{minutes // 60:02}:{minutes % 60:02}"


def stops(calls):
    """Returns a schedule's stops, from a list of (station, arrival, departure) in minutes."""
    listed = [{"station": s, "arrival": clock(a), "departure": clock(d)} for s, a, d in calls]
    del listed[0]["arrival"], listed[-1]["departure"]
    return listed
