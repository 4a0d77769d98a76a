#!/usr/bin/env python3
"""Pages through the free faces of a large stock on the built server. It's run as run.py is."""
import datetime
import sys
import time
from concurrent.futures import ThreadPoolExecutor

sys.dont_write_bytecode = True
from run import Client, hire, schedule_chase, start

FACES = [f"face-{i:05}" for i in range(50_000)]
TODAY = datetime.date.today()
PAGE = 50


def stock_the_faces(cora):
    def add(tags):
        client = Client(cora.token)
        for tag in tags:
            client.expect(201, "POST", "/items", {"tag": tag, "kind": "face", "character": "fox"})

    with ThreadPoolExecutor(16) as pool:
        list(pool.map(add, [FACES[i::16] for i in range(16)]))


def expect_free_faces(client, day, faces):
    """Following `next` lists just these, in full pages, and within 5 seconds in all."""
    deadline, pages, cursor = time.monotonic() + 5, [], ""
    while cursor is not None:
        page = client.expect(200, "GET", f"/items?kind=face&free_from={day}&free_to={day}&cursor={cursor}")
        pages.append([item["tag"] for item in page["results"]])
        cursor = page["next"]
        assert time.monotonic() < deadline, f"5 s only reached page {len(pages)} for {day}"
    assert pages == [faces[at:at + PAGE] for at in range(0, len(faces), PAGE)]


def list_all_but_the_retired_face(cora):
    """Case 6 of the ticket "Five faults". The shot "chase" has the one other face."""
    cora.expect(200, "POST", f"/items/{FACES[-1]}/retire")
    expect_free_faces(cora, TODAY, FACES[:-1])
    cora.expect(200, "POST", f"/items/{FACES[-1]}/restore")


server = start()
try:
    cora = hire("cora", "coordinator")
    schedule_chase(cora)
    stock_the_faces(cora)
    list_all_but_the_retired_face(cora)
finally:
    server.kill()
