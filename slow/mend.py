#!/usr/bin/env python3
"""Retakes every look-alike out of the longest shot of the largest crowd, which takes about 5 GB.

Run it by hand, as test/harness.py says.
"""
import pathlib
import sys

sys.path.insert(0, str(pathlib.Path(__file__).resolve().parent.parent / "test"))
from harness import Studio
from scenes import ALWAYS, CROWDS, LONGEST_SHOT, NAMES, compact_frame, crowd, hold_to_the_end, stock_the_crowd

# A few characters are left out, since the look-alikes' tags are longer.
CHARACTERS = max(CROWDS)[0] - 8


def film(ani, take, setups):
    """Logs these setups, and holds the last to the end of the shot."""
    for number, setup in enumerate(setups, 1):
        ani.expect(201, "POST", f"{take}/frames", compact_frame(number, setup))
    hold_to_the_end(ani, take, len(setups) + 1)


with Studio() as studio:
    cora, ani, sue = studio.crew
    items = stock_the_crowd(cora)
    right, wrong = crowd(CHARACTERS, 1), crowd(CHARACTERS, 1)
    for tag, (character, figure) in zip(NAMES[len(items):], wrong["characters"].items()):
        cora.expect(201, "POST", "/items", {"tag": tag, "kind": "puppet", "character": character})
        figure["puppet"] = tag
        items.append(tag)

    cora.expect(201, "POST", "/shots", {"name": "crowd", "dates": ALWAYS, "items": items})
    film(ani, "/shots/crowd", [right, wrong])
    sue.expect(201, "POST", "/shots/crowd/retakes", {"first": 1, "last": LONGEST_SHOT})
    film(ani, "/shots/crowd/retakes/1", [right])
    assert sue.expect(200, "GET", "/shots/crowd/retakes/1")["differences"] == []
    sue.expect(200, "POST", "/shots/crowd/retakes/1/approve")
    assert sue.expect(200, "GET", f"/shots/crowd/frames/{LONGEST_SHOT}")["setup"] == right
