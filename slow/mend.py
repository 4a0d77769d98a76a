#!/usr/bin/env python3
"""Retakes every look-alike out of the longest shot of the largest crowd, which takes about 5 GB.

It's run as run.py is.
"""
import json
import pathlib
import sys

sys.dont_write_bytecode = True
sys.path.insert(0, str(pathlib.Path(__file__).resolve().parent.parent / "test"))
from holds import CROWDS, LONGEST_HOLD, NAMES, crowd, stock_the_crowd
from run import ALWAYS, LONGEST_SHOT, hire, start

# A few characters are left out, since the look-alikes' tags are longer.
CHARACTERS = max(CROWDS)[0] - 8


def film(ani, take, setups):
    """Logs these setups, and holds the last to the end of the shot."""
    for number, setup in enumerate(setups, 1):
        body = json.dumps({"number": number, "setup": setup}, separators=(",", ":")).encode()
        ani.expect(201, "POST", f"{take}/frames", body)
    for first in range(len(setups) + 1, LONGEST_SHOT + 1, LONGEST_HOLD):
        ani.expect(201, "POST", f"{take}/hold", {"first": first, "last": min(first + LONGEST_HOLD - 1, LONGEST_SHOT)})


server = start()
try:
    cora, ani, sue = hire("cora", "coordinator"), hire("ani", "animator"), hire("sue", "supervisor")
    items = stock_the_crowd(cora)
    right, wrong = crowd(CHARACTERS, 1), crowd(CHARACTERS, 1)
    for tag, (character, figure) in zip(NAMES[len(items):], wrong["characters"].items()):
        cora.expect(201, "POST", "/items", {"tag": tag, "kind": "puppet", "character": character})
        figure["puppet"] = tag
        items.append(tag)

    cora.expect(201, "POST", "/shots", {"name": "crowd", "dates": ALWAYS, "items": items})
    film(ani, "/shots/crowd", [right, wrong])
    sue.expect(201, "POST", "/shots/crowd/retakes", {"first": 1, "last": LONGEST_SHOT})
    film(ani, "/shots/crowd/retakes/1", [right])
    assert sue.expect(200, "GET", "/shots/crowd/retakes/1")["differences"] == []
    sue.expect(200, "POST", "/shots/crowd/retakes/1/approve")
    assert sue.expect(200, "GET", f"/shots/crowd/frames/{LONGEST_SHOT}")["setup"] == right
finally:
    server.kill()
