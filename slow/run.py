#!/usr/bin/env python3
"""Goes on from test/run.py's largest inputs to the refusals that take too long to set up there.

Run it as that one is: in an empty folder, with the program's path in PROGRAM and a free port in PORT.
"""
import pathlib
import sys

sys.path.insert(0, str(pathlib.Path(__file__).resolve().parent.parent / "test"))
from run import LONGEST_SHOT, frame, hire, refuse_millions_of_clashes, retake_the_longest_shot, schedule_chase, start


def refuse_a_look_alike_in_the_last_frame(cora, ani, sue):
    cora.expect(201, "POST", "/items", {"tag": "fox-2", "kind": "puppet", "character": "fox"})
    cora.expect(200, "POST", "/shots/chase/items", {"items": ["fox-2"]})
    sue.expect(201, "POST", "/shots/chase/retakes", {"first": 1, "last": LONGEST_SHOT})
    for number in range(1, LONGEST_SHOT + 1):
        puppet = "fox-2" if number == LONGEST_SHOT else "fox-1"
        ani.expect(201, "POST", "/shots/chase/retakes/2/frames", frame(number, {"head": 10}, puppet))
    assert sue.expect(200, "GET", "/shots/chase/retakes/2")["differs_at"] == LONGEST_SHOT
    assert sue.expect(409, "POST", "/shots/chase/retakes/2/approve")["frame"] == LONGEST_SHOT


def refuse_thousands_of_retired_faces(cora):
    faces = cora.expect(200, "GET", "/shots/day-0")["items"]
    for tag in faces:
        cora.expect(200, "POST", f"/items/{tag}/retire")

    free_day = {"first": "2080-01-01", "last": "2080-01-01"}
    for method, path, body in [
        ("POST", "/shots", {"name": "new", "dates": free_day, "items": faces}),
        ("POST", "/shots/day-0/items", {"items": faces}),
        ("PUT", "/shots/day-0/dates", free_day),
    ]:
        refusal = cora.expect(409, method, path, body)
        assert (refusal["error"], refusal["items"]) == ("item_retired", faces)


server = start()
try:
    cora, ani, sue = hire("cora", "coordinator"), hire("ani", "animator"), hire("sue", "supervisor")
    schedule_chase(cora)
    retake_the_longest_shot(ani, sue)
    refuse_a_look_alike_in_the_last_frame(cora, ani, sue)
    refuse_millions_of_clashes(cora)
    refuse_thousands_of_retired_faces(cora)
finally:
    server.kill()
