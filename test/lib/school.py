"""Runs the built server in the current folder, and calls it as the coordinator."""
import http.client
import json
import os
import subprocess
import threading
import time
from concurrent.futures import ThreadPoolExecutor

LOGIN = {"name": "cora", "password": "a long password"}


class School:
    def __enter__(self):
        self.token = None
        self.start()
        self.token = self.call("POST", "/login", LOGIN)["token"]
        return self

    def __exit__(self, *_):
        self.kill()

    def start(self, **settings):
        settings = {"COORDINATOR_NAME": LOGIN["name"], "COORDINATOR_PASSWORD": LOGIN["password"]} | settings
        with open("server.log", "a") as log:
            self.server = subprocess.Popen(
                [os.environ["PROGRAM"]], env=os.environ | settings, stdout=subprocess.PIPE, stderr=log
            )
        assert self.server.stdout.readline(), "the server didn't start"
        self.local = threading.local()

    def kill(self):
        self.server.kill()
        self.server.wait()

    def call(self, method, path, body=None, token=None):
        if not hasattr(self.local, "connection"):
            self.local.connection = http.client.HTTPConnection("127.0.0.1", int(os.environ["PORT"]))
        headers = {"content-type": "application/json"}
        if token or self.token:
            headers["authorization"] = f"Bearer {token or self.token}"
        self.local.connection.request(method, path, None if body is None else json.dumps(body), headers)
        reply = self.local.connection.getresponse()
        text = reply.read()
        assert reply.status < 300, (method, path, reply.status, text)
        return json.loads(text) if text else None

    def timed(self, method, path, body=None):
        began = time.monotonic()
        reply = self.call(method, path, body)
        print(f"{method} {path}: {time.monotonic() - began:.2f} s", flush=True)
        return reply

    def for_each(self, items, action):
        with ThreadPoolExecutor(16) as pool:
            return list(pool.map(action, items))

    def join(self, invitation):
        """Accepts an invitation, and returns that person's token."""
        password = {"password": "their own password"}
        self.call("POST", "/join", {"code": invitation["code"]} | password)
        return self.call("POST", "/login", {"name": invitation["name"]} | password)["token"]

    def open_draft(self, year):
        self.call("PUT", "/term", {"term": f"{year}-1"})
        self.call("POST", "/draft", {"year": year})

    def check(self):
        return self.timed("GET", "/draft/check")

    def publish(self, report, despite=()):
        return self.timed("POST", "/editions", {"revision": report["revision"], "despite": list(despite)})

    def cancel(self, path):
        """Returns whether an extra run was cancelled. The only refusal allowed is that it's needed."""
        try:
            self.call("DELETE", path)
        except AssertionError as refusal:
            assert json.loads(refusal.args[0][3])["error"] == "run_needed", refusal
            return False
        return True

    def enroll(self, name, program, first_term, last_term, max_credits):
        body = {"name": name, "program": program, "first_term": first_term, "last_term": last_term}
        return self.call("POST", "/apprentices", body | {"max_credits_per_term": max_credits})["id"]

    def excuse_unresolved(self, report):
        ids = [each["id"] for each in report["apprentices"] if each["standing"] == "unresolved"]
        self.for_each(ids, lambda id: self.call("PUT", f"/draft/exceptions/{id}", {"reason": "x" * 2000}))
        return len(ids)
