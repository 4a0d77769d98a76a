#!/usr/bin/env python3
"""Times the longest holds in a shot with thousands of bookings."""
import datetime
import json
import time

from harness import Studio
from scenes import LONGEST_HOLD, compact_frame, crowd, stock_the_crowd

BOOKINGS = 2_500
SETUP = crowd(600, 1)
ITEMS = ["square"] + [figure[kind] for figure in SETUP["characters"].values() for kind in ("puppet", "face")]


def days(first, last):
    today = datetime.date.today()
    return {"first": str(today + datetime.timedelta(first)), "last": str(today + datetime.timedelta(last))}


# The studio's day may not be this machine's, and it may end during the test.
TODAY, NEXT_MONTH = days(-1, 2), days(31, 31)


def log_frame_1(ani, take):
    ani.expect(201, "POST", f"{take}/frames", compact_frame(1, SETUP))


def book(cora, shot, items, count):
    body = json.dumps({"dates": TODAY, "items": items}).encode()
    for _ in range(count):
        cora.expect(201, "POST", f"{shot}/bookings", body)


def hold_in_time(ani, take, first):
    began = time.monotonic()
    ani.expect(201, "POST", f"{take}/hold", {"first": first, "last": first + LONGEST_HOLD - 1})
    took = time.monotonic() - began
    assert took < 10, (take, first, took)


def hold_in_a_retake(ani, sue, shot):
    sue.expect(201, "POST", f"{shot}/retakes", {"first": 1, "last": 1 + LONGEST_HOLD})
    log_frame_1(ani, f"{shot}/retakes/1")
    hold_in_time(ani, f"{shot}/retakes/1", 2)


def hold_what_every_booking_has(cora, ani, sue):
    shot = "/shots/booked"
    cora.expect(201, "POST", "/shots", {"name": "booked", "dates": TODAY, "items": ITEMS})
    log_frame_1(ani, shot)
    book(cora, shot, ITEMS, BOOKINGS)
    hold_in_time(ani, shot, 2)

    cora.expect(200, "PUT", f"{shot}/dates", NEXT_MONTH)
    hold_in_time(ani, shot, 2 + LONGEST_HOLD)
    hold_in_a_retake(ani, sue, shot)
    cora.expect(200, "POST", f"{shot}/cancel")


def hold_what_only_the_last_booking_has(cora, ani, sue):
    """The others have none of the frame's items, or all but one, so no search can stop early."""
    spares = [f"spare-{i}" for i in range(len(ITEMS))]
    for tag in spares:
        cora.expect(201, "POST", "/items", {"tag": tag, "kind": "set"})

    for name, others, missing in [("unrelated", spares, ITEMS), ("one-short", ITEMS[1:], ITEMS[:1])]:
        shot = f"/shots/{name}"
        cora.expect(201, "POST", "/shots", {"name": name, "dates": NEXT_MONTH})
        book(cora, shot, others, BOOKINGS - 1)
        book(cora, shot, ITEMS, 1)
        log_frame_1(ani, shot)
        hold_in_time(ani, shot, 2)
        hold_in_a_retake(ani, sue, shot)

        cora.expect(204, "DELETE", f"{shot}/bookings/{BOOKINGS}")
        refusal = ani.expect(409, "POST", f"{shot}/hold", {"first": 2 + LONGEST_HOLD, "last": 1 + 2 * LONGEST_HOLD})
        assert (refusal["error"], refusal["items"]) == ("not_reserved", missing)
        cora.expect(200, "POST", f"{shot}/cancel")


with Studio() as studio:
    cora, ani, sue = studio.crew
    stock_the_crowd(cora)
    hold_what_only_the_last_booking_has(cora, ani, sue)
    hold_what_every_booking_has(cora, ani, sue)
