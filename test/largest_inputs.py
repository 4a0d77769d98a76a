#!/usr/bin/env python3
"""Tries the built server with real sockets and files, and with the largest inputs that it allows."""
import json
import os
import subprocess
import threading
from concurrent.futures import ThreadPoolExecutor

from harness import ADMIN, Client, Studio
from scenes import (
    ALWAYS, LARGEST_BODY, LONGEST_SHOT, frame, retake_the_longest_shot, schedule_chase, schedule_two_years_of_faces,
)


def race_for_one_set(cora):
    cora.expect(201, "POST", "/items", {"tag": "barn", "kind": "set"})
    together = threading.Barrier(32, timeout=60)

    def ask(i):
        together.wait()
        shot = {"name": f"rival-{i}", "dates": ALWAYS, "items": ["barn"]}
        return Client(cora.token).call("POST", "/shots", shot)[0]

    with ThreadPoolExecutor(32) as pool:
        assert sorted(pool.map(ask, range(32))) == [201] + [409] * 31


def refuse_the_largest_setup(ani, sue):
    pose = {f"j{i:04}": 1 for i in range(5_440)}
    assert LARGEST_BODY - 100 < len(json.dumps(frame(1, pose))) <= LARGEST_BODY
    sue.expect(201, "POST", "/shots/chase/retakes", {"first": 1, "last": 1})
    ani.expect(201, "POST", "/shots/chase/retakes/2/frames", frame(1, pose))
    refusal = sue.expect(409, "POST", "/shots/chase/retakes/2/approve")
    assert len(refusal["differences"]) == len(pose) + 1


def refuse_millions_of_clashes(cora):
    """A year is mistyped, so a shot would span two years of others."""
    faces = schedule_two_years_of_faces(cora)
    mistyped = {"first": "2027-01-01", "last": "2072-01-01"}
    cora.expect(201, "POST", "/shots", {"name": "empty", "dates": mistyped})
    for method, path, body, rivals in [
        ("POST", "/shots", {"name": "new", "dates": mistyped, "items": faces}, 730),
        ("POST", "/shots/empty/items", {"items": faces}, 730),
        ("PUT", "/shots/day-0/dates", mistyped, 729),
    ]:
        refusal = cora.expect(409, method, path, body)
        assert (len(refusal["clashes"]), refusal["clash_count"]) == (1_000, rivals * len(faces))


def book_the_longest_retake(cora, sue):
    sue.expect(200, "POST", "/shots/chase/retakes/2/cancel")
    sue.expect(201, "POST", "/shots/chase/retakes", {"first": 1, "last": LONGEST_SHOT})
    booking = cora.expect(201, "POST", "/shots/chase/retakes/3/book", {"dates": ALWAYS})
    assert booking["items"] == ["forest", "fox-1", "fox-smile"]


def book_thousands_of_faces(cora):
    """This goes on from those two years of shots."""
    faces = cora.expect(200, "GET", "/shots/day-0")["items"]
    mistyped = {"first": "2027-01-01", "last": "2072-01-01"}
    later = {"first": "2073-01-01", "last": "2073-01-01"}
    assert cora.expect(201, "POST", "/shots/day-0/bookings", {"dates": later, "items": faces})["items"] == faces
    for method, path, body, rivals in [
        ("POST", "/shots/empty/bookings", {"dates": mistyped, "items": faces}, 730),
        ("PUT", "/shots/day-0/bookings/1/dates", mistyped, 729),
    ]:
        refusal = cora.expect(409, method, path, body)
        assert (len(refusal["clashes"]), refusal["clash_count"]) == (1_000, rivals * len(faces))

    for first, last, free in [("2027-01-01", "2072-01-01", 0), ("2072-01-01", "2073-01-01", 0), ("2072-01-01", "2072-12-31", 200)]:
        page = cora.expect(200, "GET", f"/items?character=owl&limit=200&free_from={first}&free_to={last}")
        assert len(page["results"]) == free


def refuse_to_lock_the_admin_out():
    for token in [f"{ADMIN}\n".encode(), f" {ADMIN}".encode(), ADMIN.encode() + b"\xff"]:
        environment = {**os.environb, b"ADMIN_TOKEN": token}
        ended = subprocess.run([os.environ["PROGRAM"]], env=environment, capture_output=True, timeout=60)
        assert ended.returncode == 2 and b"ADMIN_TOKEN" in ended.stderr, ended
        assert ADMIN.encode() not in ended.stdout + ended.stderr


def count_retaken_frames(client):
    pages = client.pages("/shots/chase/frames?limit=200")
    return sum(shown["retake"] == 1 and shown["approved_by"] == "sue" for page in pages for shown in page)


refuse_to_lock_the_admin_out()
with Studio() as studio:
    cora, ani, sue = studio.crew
    race_for_one_set(cora)

    schedule_chase(cora)
    retake_the_longest_shot(ani, sue)
    refuse_the_largest_setup(ani, sue)
    book_the_longest_retake(cora, sue)
    refuse_millions_of_clashes(cora)
    book_thousands_of_faces(cora)

    studio.crash_and_restart()
    assert count_retaken_frames(sue) == LONGEST_SHOT
    assert len(sue.expect(200, "GET", "/shots/day-0/bookings")["results"]) == 1

    studio.server.terminate()
    assert studio.server.wait(30) == 0
