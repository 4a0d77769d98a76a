#!/usr/bin/env python3
"""Tries the largest refusals that take too long to set up in test/.

Run it by hand, as test/harness.py says.
"""
import pathlib
import sys

sys.path.insert(0, str(pathlib.Path(__file__).resolve().parent.parent / "test"))
from harness import Studio
from scenes import LONGEST_SHOT, frame, retake_the_longest_shot, schedule_chase, schedule_two_years_of_faces


def refuse_a_look_alike_in_the_last_frame(cora, ani, sue):
    cora.expect(201, "POST", "/items", {"tag": "fox-2", "kind": "puppet", "character": "fox"})
    cora.expect(200, "POST", "/shots/chase/items", {"items": ["fox-2"]})
    sue.expect(201, "POST", "/shots/chase/retakes", {"first": 1, "last": LONGEST_SHOT})
    for number in range(1, LONGEST_SHOT + 1):
        puppet = "fox-2" if number == LONGEST_SHOT else "fox-1"
        ani.expect(201, "POST", "/shots/chase/retakes/2/frames", frame(number, {"head": 10}, puppet))
    assert sue.expect(200, "GET", "/shots/chase/retakes/2")["differs_at"] == LONGEST_SHOT
    assert sue.expect(409, "POST", "/shots/chase/retakes/2/approve")["frame"] == LONGEST_SHOT


def refuse_thousands_of_retired_faces(cora):
    faces = schedule_two_years_of_faces(cora)
    for tag in faces:
        cora.expect(200, "POST", f"/items/{tag}/retire")

    free_day = {"first": "2080-01-01", "last": "2080-01-01"}
    for method, path, body in [
        ("POST", "/shots", {"name": "new", "dates": free_day, "items": faces}),
        ("POST", "/shots/day-0/items", {"items": faces}),
        ("PUT", "/shots/day-0/dates", free_day),
    ]:
        refusal = cora.expect(409, method, path, body)
        assert (refusal["error"], refusal["items"]) == ("item_retired", faces)


with Studio() as studio:
    cora, ani, sue = studio.crew
    schedule_chase(cora)
    retake_the_longest_shot(ani, sue)
    refuse_a_look_alike_in_the_last_frame(cora, ani, sue)
    refuse_thousands_of_retired_faces(cora)
