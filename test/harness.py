"""Starts the built server for a script, and calls it.

A script runs in an empty folder, with the program's path in PROGRAM and a free port in PORT. This
file and scenes.py have no #! line, so they aren't run as scripts themselves.
"""
import http.client
import json
import os
import subprocess

ADMIN = "an-admin-token-for-this-test"


class Client:
    def __init__(self, token):
        self.token = token
        self.connection = http.client.HTTPConnection("127.0.0.1", int(os.environ["PORT"]), timeout=60)

    def call(self, method, path, body=None):
        headers = {"authorization": f"Bearer {self.token}", "content-type": "application/json"}
        encoded = json.dumps(body).encode() if isinstance(body, dict) else body
        self.connection.request(method, path, encoded, headers)
        response = self.connection.getresponse()
        return response.status, json.loads(response.read() or "null")

    def expect(self, status, method, path, body=None):
        got, reply = self.call(method, path, body)
        assert got == status, (method, path, got, reply)
        return reply

    def pages(self, search):
        """Follows `next` from a path that has a query, and yields each page's results."""
        cursor = ""
        while cursor is not None:
            page = self.expect(200, "GET", f"{search}&cursor={cursor}")
            yield page["results"]
            cursor = page["next"]


def hire(name, role):
    return Client(Client(ADMIN).expect(201, "POST", "/people", {"name": name, "role": role})["token"])


class Studio:
    """Runs the server for a `with` block, with a coordinator, an animator and a supervisor."""

    def __enter__(self):
        try:
            self.start()
            self.crew = hire("cora", "coordinator"), hire("ani", "animator"), hire("sue", "supervisor")
        except BaseException:
            self.kill()
            raise
        return self

    def __exit__(self, *_):
        self.kill()

    def start(self):
        environment = {**os.environ, "ADMIN_TOKEN": ADMIN}
        with open("server.log", "a") as log:
            self.server = subprocess.Popen([os.environ["PROGRAM"]], env=environment, stdout=subprocess.PIPE, stderr=log)
        assert self.server.stdout.readline(), open("server.log").read()

    def kill(self):
        self.server.kill()
        self.server.wait()

    def crash_and_restart(self):
        """Only what's really on the disk outlasts this. Each client reconnects at its next call."""
        self.kill()
        for client in self.crew:
            client.connection.close()
        self.start()
