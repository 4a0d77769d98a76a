#!/usr/bin/env python3
"""Takes the longest holds of the largest setups through the built server. It's run as run.py is."""
import itertools
import json
import string
import sys

sys.dont_write_bytecode = True
from run import ALWAYS, LARGEST_BODY, LONGEST_SHOT, Client, frame, hire, schedule_chase, start

LONGEST_HOLD = 240

# The shortest names come first, so that a body fits as many as it can.
LETTERS = string.ascii_lowercase + string.digits + "-_"
NAMES = ["".join(name) for size in (1, 2, 3) for name in itertools.product(LETTERS, repeat=size)]

# Characters, and joints for each. These have the most joints, the most memory and the most items.
CROWDS = [(1, 8_360), (232, 33), (728, 1)]


def crowd(characters, joints):
    still = {"position": {"x": 0, "y": 0, "z": 0}, "facing": 0, "pose": dict.fromkeys(NAMES[:joints], 1)}
    figures = {NAMES[i]: {"puppet": NAMES[2 * i], "face": NAMES[2 * i + 1], **still} for i in range(characters)}
    return {"set": "square", "characters": figures}


def hold_to_the_end_of_the_longest_shot(ani):
    ani.expect(201, "POST", "/shots/chase/frames", frame(1, {"head": 10}))
    for first in range(2, LONGEST_SHOT, LONGEST_HOLD):
        last = min(first + LONGEST_HOLD - 1, LONGEST_SHOT)
        assert ani.expect(201, "POST", "/shots/chase/hold", {"first": first, "last": last})["number"] == last
    refusal = ani.expect(409, "POST", "/shots/chase/hold", {"first": LONGEST_SHOT, "last": LONGEST_SHOT})
    assert refusal["error"] == "no_more_frames"


def stock_the_crowd(cora):
    items = [{"tag": "square", "kind": "set"}]
    for character, figure in crowd(*max(CROWDS))["characters"].items():
        items += [{"tag": figure[kind], "kind": kind, "character": character} for kind in ("puppet", "face")]
    return [cora.expect(201, "POST", "/items", item)["tag"] for item in items]


def hold_and_retake_the_largest_setups(cora, ani, sue):
    items = stock_the_crowd(cora)
    for i, shape in enumerate(CROWDS):
        shot, setup = f"/shots/crowd-{i}", crowd(*shape)
        body = json.dumps({"number": 1, "setup": setup}, separators=(",", ":")).encode()
        assert LARGEST_BODY - 300 < len(body) <= LARGEST_BODY, len(body)

        def film(take):
            ani.expect(201, "POST", f"{take}/frames", body)
            assert ani.expect(201, "POST", f"{take}/hold", {"first": 2, "last": 1 + LONGEST_HOLD})["setup"] == setup

        cora.expect(201, "POST", "/shots", {"name": f"crowd-{i}", "dates": ALWAYS, "items": items})
        film(shot)
        sue.expect(201, "POST", f"{shot}/retakes", {"first": 1, "last": 1 + LONGEST_HOLD})
        film(f"{shot}/retakes/1")
        sue.expect(200, "POST", f"{shot}/retakes/1/approve")
        cora.expect(200, "POST", f"{shot}/cancel")


def main():
    server = start()
    try:
        cora, ani, sue = hire("cora", "coordinator"), hire("ani", "animator"), hire("sue", "supervisor")
        schedule_chase(cora)
        hold_to_the_end_of_the_longest_shot(ani)
        hold_and_retake_the_largest_setups(cora, ani, sue)

        # It's all really on the disk.
        server.kill()
        server.wait()
        server = start()
        for i, shape in enumerate(CROWDS):
            last = Client(sue.token).expect(200, "GET", f"/shots/crowd-{i}/frames/{1 + LONGEST_HOLD}")
            assert (last["retake"], last["setup"]) == (1, crowd(*shape))
    finally:
        server.kill()


if __name__ == "__main__":
    main()
