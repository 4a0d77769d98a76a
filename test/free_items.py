#!/usr/bin/env python3
"""Pages through the free faces of a large stock on the built server."""
import datetime
import time
from concurrent.futures import ThreadPoolExecutor

from harness import Client, Studio
from scenes import schedule_chase

FACES = [f"face-{i:05}" for i in range(50_000)]
TODAY = datetime.date.today()
PAGE = 50
FACES_IN_A_BODY = 4_500


def stock_the_faces(cora):
    def add(tags):
        client = Client(cora.token)
        for tag in tags:
            client.expect(201, "POST", "/items", {"tag": tag, "kind": "face", "character": "fox"})

    with ThreadPoolExecutor(16) as pool:
        list(pool.map(add, [FACES[i::16] for i in range(16)]))


def expect_free_faces(client, day, faces):
    """Following `next` lists just these, in full pages, and within 5 seconds in all."""
    deadline, pages = time.monotonic() + 5, []
    for page in client.pages(f"/items?kind=face&free_from={day}&free_to={day}"):
        pages.append([item["tag"] for item in page])
        assert time.monotonic() < deadline, f"5 s only reached page {len(pages)} for {day}"
    assert pages == ([faces[at:at + PAGE] for at in range(0, len(faces), PAGE)] or [[]])


def list_all_but_the_retired_face(cora):
    """The shot "chase" has the one other face."""
    cora.expect(200, "POST", f"/items/{FACES[-1]}/retire")
    expect_free_faces(cora, TODAY, FACES[:-1])
    cora.expect(200, "POST", f"/items/{FACES[-1]}/restore")


def list_around_each_kind_of_schedule(cora):
    """A page mustn't go through all that's reserved either, however the shots came by it."""
    schedules = [
        # The faces that are taken, the number of shots that share them, and whether they're booked.
        (FACES[::2], 1, False),
        (FACES[::2], 1, True),
        (FACES[:25_000], 250, False),
        (FACES[25_000:], 250, True),
        (FACES[30:-30], 1, False),
        (FACES, 10, True),
    ]
    for i, (taken, shots, is_booked) in enumerate(schedules):
        day = datetime.date(2100, 1, 1 + i)
        dates = {"first": str(day), "last": str(day)}
        for shot in range(shots):
            name, share = f"shot-{i}-{shot}", taken[shot::shots]
            cora.expect(201, "POST", "/shots", {"name": name, "dates": dates})
            for at in range(0, len(share), FACES_IN_A_BODY):
                items = share[at:at + FACES_IN_A_BODY]
                if is_booked:
                    cora.expect(201, "POST", f"/shots/{name}/bookings", {"dates": dates, "items": items})
                else:
                    cora.expect(200, "POST", f"/shots/{name}/items", {"items": items})
        expect_free_faces(cora, day, sorted(set(FACES) - set(taken)))


with Studio() as studio:
    cora, _, _ = studio.crew
    schedule_chase(cora)
    stock_the_faces(cora)
    list_around_each_kind_of_schedule(cora)
    list_all_but_the_retired_face(cora)
