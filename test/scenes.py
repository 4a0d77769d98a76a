"""The limits, setups and shots that several scripts start from."""
import datetime
import itertools
import json
import string

ALWAYS = {"first": "2000-01-01", "last": "9999-12-31"}
LONGEST_SHOT = 10_000
LONGEST_HOLD = 240
LARGEST_BODY = 65_536

# The shortest names come first, so that a body fits as many as it can.
LETTERS = string.ascii_lowercase + string.digits + "-_"
NAMES = ["".join(name) for size in (1, 2, 3) for name in itertools.product(LETTERS, repeat=size)]

# Characters, and joints for each. These have the most joints, the most memory and the most items.
CROWDS = [(1, 8_360), (232, 33), (728, 1)]


def crowd(characters, joints):
    still = {"position": {"x": 0, "y": 0, "z": 0}, "facing": 0, "pose": dict.fromkeys(NAMES[:joints], 1)}
    figures = {NAMES[i]: {"puppet": NAMES[2 * i], "face": NAMES[2 * i + 1], **still} for i in range(characters)}
    return {"set": "square", "characters": figures}


def stock_the_crowd(cora):
    items = [{"tag": "square", "kind": "set"}]
    for character, figure in crowd(*max(CROWDS))["characters"].items():
        items += [{"tag": figure[kind], "kind": kind, "character": character} for kind in ("puppet", "face")]
    return [cora.expect(201, "POST", "/items", item)["tag"] for item in items]


def compact_frame(number, setup):
    """A frame's body with no spaces, so that the largest setups fit."""
    return json.dumps({"number": number, "setup": setup}, separators=(",", ":")).encode()


def frame(number, pose, puppet="fox-1"):
    position = {"x": 100, "y": -40.5, "z": 0}
    fox = {"puppet": puppet, "face": "fox-smile", "position": position, "facing": 90, "pose": pose}
    return {"number": number, "setup": {"set": "forest", "characters": {"fox": fox}}}


def schedule_chase(cora):
    cora.expect(201, "POST", "/items", {"tag": "forest", "kind": "set"})
    cora.expect(201, "POST", "/items", {"tag": "fox-1", "kind": "puppet", "character": "fox"})
    cora.expect(201, "POST", "/items", {"tag": "fox-smile", "kind": "face", "character": "fox"})
    cora.expect(201, "POST", "/shots", {"name": "chase", "dates": ALWAYS, "items": ["forest", "fox-1", "fox-smile"]})


def retake_the_longest_shot(ani, sue):
    whole = {"first": 1, "last": LONGEST_SHOT}
    for number in range(1, LONGEST_SHOT + 1):
        ani.expect(201, "POST", "/shots/chase/frames", frame(number, {"head": 10}))
    ani.expect(400, "POST", "/shots/chase/frames", frame(LONGEST_SHOT + 1, {"head": 10}))
    sue.expect(204, "POST", "/shots/chase/approve", whole)

    sue.expect(201, "POST", "/shots/chase/retakes", whole)
    for number in range(1, LONGEST_SHOT + 1):
        ani.expect(201, "POST", "/shots/chase/retakes/1/frames", frame(number, {"head": 11}))
    sue.expect(200, "POST", "/shots/chase/retakes/1/approve")


def hold_to_the_end(ani, take, start):
    """Holds a take from frame `start` to the end of the longest shot."""
    for first in range(start, LONGEST_SHOT + 1, LONGEST_HOLD):
        last = min(first + LONGEST_HOLD - 1, LONGEST_SHOT)
        assert ani.expect(201, "POST", f"{take}/hold", {"first": first, "last": last})["number"] == last


def schedule_two_years_of_faces(cora):
    """Two years of one-day shots each have all of a character's faces, which this returns."""
    faces = [f"owl-{i:04}" for i in range(5_000)]
    for tag in faces:
        cora.expect(201, "POST", "/items", {"tag": tag, "kind": "face", "character": "owl"})
    for i in range(730):
        day = str(datetime.date(2027, 1, 1) + datetime.timedelta(i))
        shot = {"name": f"day-{i}", "dates": {"first": day, "last": day}, "items": faces}
        cora.expect(201, "POST", "/shots", shot)
    return faces
