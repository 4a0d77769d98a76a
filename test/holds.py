#!/usr/bin/env python3
"""Takes the longest holds of the largest setups through the built server."""
from harness import Studio
from scenes import (
    ALWAYS, CROWDS, LARGEST_BODY, LONGEST_HOLD, LONGEST_SHOT, compact_frame, crowd, frame, hold_to_the_end,
    schedule_chase, stock_the_crowd,
)


def hold_to_the_end_of_the_longest_shot(ani):
    ani.expect(201, "POST", "/shots/chase/frames", frame(1, {"head": 10}))
    hold_to_the_end(ani, "/shots/chase", 2)
    refusal = ani.expect(409, "POST", "/shots/chase/hold", {"first": LONGEST_SHOT, "last": LONGEST_SHOT})
    assert refusal["error"] == "no_more_frames"


def hold_and_retake_the_largest_setups(cora, ani, sue):
    items = stock_the_crowd(cora)
    for i, shape in enumerate(CROWDS):
        shot, setup = f"/shots/crowd-{i}", crowd(*shape)
        body = compact_frame(1, setup)
        assert LARGEST_BODY - 300 < len(body) <= LARGEST_BODY, len(body)

        def film(take):
            ani.expect(201, "POST", f"{take}/frames", body)
            assert ani.expect(201, "POST", f"{take}/hold", {"first": 2, "last": 1 + LONGEST_HOLD})["setup"] == setup

        cora.expect(201, "POST", "/shots", {"name": f"crowd-{i}", "dates": ALWAYS, "items": items})
        film(shot)
        sue.expect(201, "POST", f"{shot}/retakes", {"first": 1, "last": 1 + LONGEST_HOLD})
        film(f"{shot}/retakes/1")
        sue.expect(200, "POST", f"{shot}/retakes/1/approve")
        cora.expect(200, "POST", f"{shot}/cancel")


with Studio() as studio:
    cora, ani, sue = studio.crew
    schedule_chase(cora)
    hold_to_the_end_of_the_longest_shot(ani)
    hold_and_retake_the_largest_setups(cora, ani, sue)

    studio.crash_and_restart()
    for i, shape in enumerate(CROWDS):
        last = sue.expect(200, "GET", f"/shots/crowd-{i}/frames/{1 + LONGEST_HOLD}")
        assert (last["retake"], last["setup"]) == (1, crowd(*shape))
