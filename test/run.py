#!/usr/bin/env python3
"""Tries the built server with real sockets and files, and with the largest inputs that it allows.

This runs in an empty folder, with the program's path in PROGRAM and a free port in PORT.
"""
import datetime
import http.client
import json
import os
import subprocess
import threading
from concurrent.futures import ThreadPoolExecutor

ADMIN = "an-admin-token-for-this-test"
ALWAYS = {"first": "2000-01-01", "last": "9999-12-31"}
LONGEST_SHOT = 10_000
LARGEST_BODY = 65_536


class Client:
    def __init__(self, token):
        self.token = token
        self.connection = http.client.HTTPConnection("127.0.0.1", int(os.environ["PORT"]), timeout=60)

    def call(self, method, path, body=None):
        headers = {"authorization": f"Bearer {self.token}", "content-type": "application/json"}
        encoded = json.dumps(body).encode() if isinstance(body, dict) else body
        self.connection.request(method, path, encoded, headers)
        response = self.connection.getresponse()
        return response.status, json.loads(response.read() or "null")

    def expect(self, status, method, path, body=None):
        got, reply = self.call(method, path, body)
        assert got == status, (method, path, got, reply)
        return reply


def start():
    environment = {**os.environ, "ADMIN_TOKEN": ADMIN}
    with open("server.log", "a") as log:
        server = subprocess.Popen([os.environ["PROGRAM"]], env=environment, stdout=subprocess.PIPE, stderr=log)
    assert server.stdout.readline(), open("server.log").read()
    return server


def hire(name, role):
    return Client(Client(ADMIN).expect(201, "POST", "/people", {"name": name, "role": role})["token"])


def frame(number, pose, puppet="fox-1"):
    position = {"x": 100, "y": -40.5, "z": 0}
    fox = {"puppet": puppet, "face": "fox-smile", "position": position, "facing": 90, "pose": pose}
    return {"number": number, "setup": {"set": "forest", "characters": {"fox": fox}}}


def race_for_one_set(cora):
    cora.expect(201, "POST", "/items", {"tag": "barn", "kind": "set"})
    together = threading.Barrier(32, timeout=60)

    def ask(i):
        together.wait()
        shot = {"name": f"rival-{i}", "dates": ALWAYS, "items": ["barn"]}
        return Client(cora.token).call("POST", "/shots", shot)[0]

    with ThreadPoolExecutor(32) as pool:
        assert sorted(pool.map(ask, range(32))) == [201] + [409] * 31


def schedule_chase(cora):
    cora.expect(201, "POST", "/items", {"tag": "forest", "kind": "set"})
    cora.expect(201, "POST", "/items", {"tag": "fox-1", "kind": "puppet", "character": "fox"})
    cora.expect(201, "POST", "/items", {"tag": "fox-smile", "kind": "face", "character": "fox"})
    cora.expect(201, "POST", "/shots", {"name": "chase", "dates": ALWAYS, "items": ["forest", "fox-1", "fox-smile"]})


def retake_the_longest_shot(ani, sue):
    whole = {"first": 1, "last": LONGEST_SHOT}
    for number in range(1, LONGEST_SHOT + 1):
        ani.expect(201, "POST", "/shots/chase/frames", frame(number, {"head": 10}))
    ani.expect(400, "POST", "/shots/chase/frames", frame(LONGEST_SHOT + 1, {"head": 10}))
    sue.expect(204, "POST", "/shots/chase/approve", whole)

    sue.expect(201, "POST", "/shots/chase/retakes", whole)
    for number in range(1, LONGEST_SHOT + 1):
        ani.expect(201, "POST", "/shots/chase/retakes/1/frames", frame(number, {"head": 11}))
    sue.expect(200, "POST", "/shots/chase/retakes/1/approve")


def refuse_the_largest_setup(ani, sue):
    pose = {f"j{i:04}": 1 for i in range(5_440)}
    assert LARGEST_BODY - 100 < len(json.dumps(frame(1, pose))) <= LARGEST_BODY
    sue.expect(201, "POST", "/shots/chase/retakes", {"first": 1, "last": 1})
    ani.expect(201, "POST", "/shots/chase/retakes/2/frames", frame(1, pose))
    refusal = sue.expect(409, "POST", "/shots/chase/retakes/2/approve")
    assert len(refusal["differences"]) == len(pose) + 1


def refuse_millions_of_clashes(cora):
    """Two years of one-day shots each have all of a character's faces, and a year is mistyped."""
    faces = [f"owl-{i:04}" for i in range(5_000)]
    for tag in faces:
        cora.expect(201, "POST", "/items", {"tag": tag, "kind": "face", "character": "owl"})
    for i in range(730):
        day = str(datetime.date(2027, 1, 1) + datetime.timedelta(i))
        shot = {"name": f"day-{i}", "dates": {"first": day, "last": day}, "items": faces}
        cora.expect(201, "POST", "/shots", shot)

    mistyped = {"first": "2027-01-01", "last": "2072-01-01"}
    cora.expect(201, "POST", "/shots", {"name": "empty", "dates": mistyped})
    for method, path, body, rivals in [
        ("POST", "/shots", {"name": "new", "dates": mistyped, "items": faces}, 730),
        ("POST", "/shots/empty/items", {"items": faces}, 730),
        ("PUT", "/shots/day-0/dates", mistyped, 729),
    ]:
        refusal = cora.expect(409, method, path, body)
        assert (len(refusal["clashes"]), refusal["clash_count"]) == (1_000, rivals * len(faces))


def book_the_longest_retake(cora, sue):
    sue.expect(200, "POST", "/shots/chase/retakes/2/cancel")
    sue.expect(201, "POST", "/shots/chase/retakes", {"first": 1, "last": LONGEST_SHOT})
    booking = cora.expect(201, "POST", "/shots/chase/retakes/3/book", {"dates": ALWAYS})
    assert booking["items"] == ["forest", "fox-1", "fox-smile"]


def book_thousands_of_faces(cora):
    """This goes on from those two years of shots."""
    faces = cora.expect(200, "GET", "/shots/day-0")["items"]
    mistyped = {"first": "2027-01-01", "last": "2072-01-01"}
    later = {"first": "2073-01-01", "last": "2073-01-01"}
    assert cora.expect(201, "POST", "/shots/day-0/bookings", {"dates": later, "items": faces})["items"] == faces
    for method, path, body, rivals in [
        ("POST", "/shots/empty/bookings", {"dates": mistyped, "items": faces}, 730),
        ("PUT", "/shots/day-0/bookings/1/dates", mistyped, 729),
    ]:
        refusal = cora.expect(409, method, path, body)
        assert (len(refusal["clashes"]), refusal["clash_count"]) == (1_000, rivals * len(faces))

    for first, last, free in [("2027-01-01", "2072-01-01", 0), ("2072-01-01", "2073-01-01", 0), ("2072-01-01", "2072-12-31", 200)]:
        page = cora.expect(200, "GET", f"/items?character=owl&limit=200&free_from={first}&free_to={last}")
        assert len(page["results"]) == free


def refuse_to_lock_the_admin_out():
    for token in [f"{ADMIN}\n".encode(), f" {ADMIN}".encode(), ADMIN.encode() + b"\xff"]:
        environment = {**os.environb, b"ADMIN_TOKEN": token}
        ended = subprocess.run([os.environ["PROGRAM"]], env=environment, capture_output=True, timeout=60)
        assert ended.returncode == 2 and b"ADMIN_TOKEN" in ended.stderr, ended
        assert ADMIN.encode() not in ended.stdout + ended.stderr


def count_retaken_frames(client):
    count, cursor = 0, ""
    while cursor is not None:
        page = client.expect(200, "GET", f"/shots/chase/frames?limit=200&cursor={cursor}")
        count += sum(shown["retake"] == 1 and shown["approved_by"] == "sue" for shown in page["results"])
        cursor = page["next"]
    return count


def main():
    refuse_to_lock_the_admin_out()
    server = start()
    try:
        cora, ani, sue = hire("cora", "coordinator"), hire("ani", "animator"), hire("sue", "supervisor")
        race_for_one_set(cora)

        schedule_chase(cora)
        retake_the_longest_shot(ani, sue)
        refuse_the_largest_setup(ani, sue)
        book_the_longest_retake(cora, sue)
        refuse_millions_of_clashes(cora)
        book_thousands_of_faces(cora)

        # It's all really on the disk.
        server.kill()
        server.wait()
        server = start()
        assert count_retaken_frames(Client(sue.token)) == LONGEST_SHOT
        assert len(Client(sue.token).expect(200, "GET", "/shots/day-0/bookings")["results"]) == 1

        server.terminate()
        assert server.wait(30) == 0
    finally:
        server.kill()


if __name__ == "__main__":
    main()
