import tasks
import server/scenarios { kill, move_clock, start, TestClient }
import ./continuity { Hundredths }
import ./scenes {
  add_shot, book, Crew, days, film_owl_and_fox, hire, is_refused, log_frames, open_studio,
  setups_at, span, with_server,
}

const frames = "/shots/chase/frames"
const originals = "/shots/chase/original-frames"
const hold = "/shots/chase/hold"
const retakes = "/shots/chase/retakes"

// A setup, written as a reply shows it.
fn fox_at(x: Hundredths, face: Str = "fox-smile") -> Text {
  `{"set":"forest","characters":{"fox":{"puppet":"fox-1","face":"FACE",`.replace("FACE", face)
    + `"position":{"x":X,"y":0.00,"z":0.00},`.replace("X", "{x}")
    + `"facing":90.00,"pose":{"tail":-45.00,"head":10.25}}}}`
}

fn frame_of(number: Int, setup: Str) -> Text {
  `{"number":` + "{number}" + `,"setup":` + setup + "}"
}

// Day 0 is today. In the three frames of "chase", the fox's x is 0, 5 and 10.
fn film_walk() -> Crew {
  crew = open_studio()
  items: List<Text> = ["forest", "fox-1", "fox-smile", "fox-frown"]
  expect add_shot(crew.cora, "chase", days(-3, 3), items).status() == 201
  log_frames(crew.ani, frames, List.filled_by(3, i => frame_of(i + 1, walk()[i])))
  crew
}

fn walk() -> List<Text> { [fox_at(0), fox_at(5), fox_at(10)] }

fn ends_at(client: TestClient, last: Int) -> Bool {
  client.get("{frames}/{last}").status() == 200
    and client.get("{frames}/{last + 1}").status() == 404
}

test "held frames repeat the setup, with the hold's animator and time and no approval"
    with scenarios {
  with_server(() => {
    Crew { ani, sue, .. } = film_walk()
    expect sue.post("/shots/chase/approve", span(1, 3)).status() == 204
    before = sue.get(frames)
    move_clock(2h)
    held = hire("abe", "animator").post(hold, span(4, 6))
    expect held.status() == 201 and held.int_at("number") == 6
    expect held.json_at("setup") == fox_at(10) and held.text_at("animator") == "abe"
    expect held.text_at("logged_at").starts_with("2027-03-01T11:00")
    expect not held.contains("approved") and not held.contains("retake")

    if each(false, true) {
      kill()
      start([])
    }

    for path in [frames, originals] {
      listed = sue.get(path)
      expect listed.int_at("results.size") == 6
      for i in 0..3 {
        expect listed.json_at("results.{i}") == before.json_at("results.{i}")
      }

      for number in 4..=6 {
        expect listed.json_at("results.{number - 1}")
          == held.body.replace(`"number":6`, `"number":` + "{number}")
      }
    }

    expect is_refused(ani.post(frames, frame_of(4, fox_at(10))), 409, "wrong_frame")
    expect ani.post(frames, frame_of(7, fox_at(15))).status() == 201
  })
}

test "a hold begins at the next frame, and has 1 to 240" with scenarios {
  with_server(() => {
    Crew { ani, .. } = film_walk()
    expect ani.post(hold, span(4, 4)).status() == 201
    for (first, last) in [(4, 4), (6, 8), (10_000, 10_000)] {
      expect is_refused(ani.post(hold, span(first, last)), 409, "wrong_frame")
    }

    for (first, last) in [(5, 245), (5, 4), (0, 5), (10_000, 10_001)] {
      expect ani.post(hold, span(first, last)).status() == 400
      expect ani.post("{retakes}/1/hold", span(first, last)).status() == 400
    }

    expect ends_at(ani, 4)
    expect ani.post(hold, span(5, 244)).status() == 201
    expect ends_at(ani, 244)
  })
}

test "a hold that's too long is told the limit" with scenarios {
  with_server(() => {
    Crew { ani, sue, .. } = film_walk()
    _ = sue.post(retakes, span(1, 3))
    expect ani.post("{retakes}/1/frames", frame_of(1, fox_at(0))).status() == 201
    for refusal in [ani.post(hold, span(4, 244)), ani.post("{retakes}/1/hold", span(2, 242))] {
      expect is_refused(refusal, 400, "bad_request")
      expect refusal.text_at("message") == "a hold can't have more than 240 frames"
    }

    expect ani.post(hold, span(5, 4)).text_at("message") == "can't end before it begins"
    expect ani.post(hold, span(4, 243)).status() == 201
  })
}

test "a hold's length is checked before the caller's role or the shot" with scenarios {
  with_server(() => {
    Crew { ani, sue, .. } = film_owl_and_fox(1)
    for (client, shot, status, code) in [
      (sue, "chase", 403, "wrong_role"),
      (ani, "ghost", 404, "not_found"),
    ] {
      too_long = client.post("/shots/{shot}/hold", span(2, 242))
      expect too_long.status() == 400 and too_long.text_at("message").contains("240 frames")
      expect is_refused(client.post("/shots/{shot}/hold", span(2, 241)), status, code)
    }
  })
}

test "a hold that's sent again with its idempotency key is logged once" with scenarios {
  with_server(() => {
    Crew { ani, .. } = film_owl_and_fox(1)
    with_key = ani.with_header("idempotency-key", "k")
    (first, second) = (with_key.post(hold, span(2, 5)), with_key.post(hold, span(2, 5)))
    expect first.status() == 201 and second.status() == 201 and second.body == first.body
    expect ends_at(ani, 5)
    expect is_refused(ani.post(hold, span(2, 5)), 409, "wrong_frame")
  })
}

test "a shot holds a retake's frame only once that's approved" with scenarios {
  with_server(() => {
    Crew { ani, sue, .. } = film_walk()
    _ = sue.post(retakes, span(2, 3))
    _ = ani.post("{retakes}/1/frames", frame_of(2, fox_at(5)))
    expect ani.post("{retakes}/1/frames", frame_of(3, fox_at(20, "fox-frown"))).status() == 201
    (is_approved, setup) = each((true, fox_at(20, "fox-frown")), (false, fox_at(10)))
    if is_approved { expect sue.post("{retakes}/1/approve", "").status() == 200 }

    expect ani.post(hold, span(4, 5)).status() == 201
    for number in 4..=5 {
      shown = sue.get("{frames}/{number}")
      expect shown.json_at("setup") == setup and not shown.contains("retake")
    }
  })
}

test "a retake holds its own latest frame" with scenarios {
  with_server(() => {
    Crew { ani, sue, .. } = film_walk()
    _ = sue.post(retakes, span(1, 3))
    expect is_refused(ani.post("{retakes}/1/hold", span(1, 3)), 409, "not_logged")
    _ = ani.post("{retakes}/1/frames", frame_of(1, fox_at(0.5)))
    held = ani.post("{retakes}/1/hold", span(2, 3))
    expect held.status() == 201 and held.int_at("number") == 3 and held.int_at("retake") == 1
    expect sue.get("{retakes}/1").int_at("frames_logged") == 3

    expect setups_at(sue, frames) == walk()
    expect sue.post("{retakes}/1/approve", "").status() == 200
    expect setups_at(sue, frames) == List.filled(3, fox_at(0.5))
    expect is_refused(ani.post("{retakes}/1/hold", span(2, 3)), 409, "retake_closed")
  })
}

test "retaking one held frame leaves the rest alone" with scenarios {
  with_server(() => {
    Crew { ani, sue, .. } = film_walk()
    expect ani.post(hold, span(4, 8)).status() == 201
    expect sue.post(retakes, span(6, 6)).json_at("must_match") == fox_at(10)
    _ = ani.post("{retakes}/1/frames", frame_of(6, fox_at(12)))
    refusal = sue.post("{retakes}/1/approve", "")
    expect is_refused(refusal, 409, "continuity_mismatch")
    expect refusal.int_at("differences.size") == 1
    expect refusal.text_at("differences.0.what") == "position"
    expect refusal.text_at("differences.0.character") == "fox"

    _ = ani.post("{retakes}/1/restart", "")
    _ = ani.post("{retakes}/2/frames", frame_of(6, fox_at(11)))
    expect sue.post("{retakes}/2/approve", "").status() == 200
    expect setups_at(sue, frames)
      == walk() + [fox_at(10), fox_at(10), fox_at(11), fox_at(10), fox_at(10)]
  })
}

test "a hold is refused as a frame is, and then if there's nothing to hold" with scenarios {
  with_server(() => {
    Crew { cora, ani, sue } = film_walk()
    for other in [cora, sue] {
      expect is_refused(other.post(hold, span(4, 5)), 403, "wrong_role")
    }

    expect ani.post("/shots/ghost/hold", span(4, 5)).status() == 404
    expect ani.post("{retakes}/9/hold", span(4, 5)).status() == 404

    expect add_shot(cora, "nap", days(0, 0), []).status() == 201
    expect is_refused(ani.post("/shots/nap/hold", span(1, 2)), 409, "not_logged")
    expect is_refused(ani.post("/shots/nap/hold", span(2, 3)), 409, "wrong_frame")

    _ = cora.post("/shots/chase/cancel", "")
    expect is_refused(ani.post(hold, span(4, 5)), 409, "shot_canceled")
  })
}

test "a hold stays inside its retake, and can't borrow the shot's frame before it" with scenarios {
  with_server(() => {
    Crew { ani, sue, .. } = film_walk()
    _ = sue.post(retakes, span(2, 3))
    for last in 3..=4 {
      expect is_refused(ani.post("{retakes}/1/hold", span(2, last)), 409, "not_logged")
    }

    _ = ani.post("{retakes}/1/frames", frame_of(2, fox_at(5)))
    expect is_refused(ani.post("{retakes}/1/hold", span(4, 5)), 409, "wrong_frame")
    expect is_refused(ani.post("{retakes}/1/hold", span(3, 4)), 409, "no_more_frames")
    expect sue.get("{retakes}/1").int_at("frames_logged") == 1

    expect ani.post("{retakes}/1/hold", span(3, 3)).status() == 201
    for first in 3..=4 {
      expect is_refused(ani.post("{retakes}/1/hold", span(first, first)), 409, "no_more_frames")
    }
  })
}

test "a hold needs the shot to have its items on the day of the hold, and none retired"
    with scenarios {
  with_server(() => {
    Crew { cora, ani, .. } = film_walk()
    _ = cora.post("/items/fox-1/retire", "")
    retired = ani.post(hold, span(4, 5))
    expect is_refused(retired, 409, "item_retired") and retired.json_at("items") == `["fox-1"]`

    _ = cora.delete("/shots/chase/items/fox-smile")
    released = ani.post(hold, span(4, 5))
    expect is_refused(released, 409, "not_reserved")
      and released.json_at("items") == `["fox-smile"]`

    move_clock(24h * 4)
    expect is_refused(ani.post(hold, span(4, 5)), 409, "not_scheduled")
    expect setups_at(ani, frames) == walk()

    _ = cora.post("/items/fox-1/restore", "")
    expect book(cora, "chase", days(4, 4), ["forest", "fox-1", "fox-smile"]).status() == 201
    expect ani.post(hold, span(4, 5)).status() == 201
  })
}

test "the day of a hold is by the studio's clock" with scenarios {
  with_server(() => {
    Crew { ani, .. } = film_walk()
    move_clock(24h * 3 + 17h)  // It's 02:00 UTC on day 4, and still day 3 in Portland.
    expect is_refused(ani.post(hold, span(4, 5)), 409, "not_scheduled")

    kill()
    start(["TIME_ZONE=America/Los_Angeles"])
    expect ani.post(hold, span(4, 5)).status() == 201
  })
}

test "of two holds and a frame that are sent at once, one is logged in full" with scenarios {
  with_server(() => {
    animators = [film_walk().ani, hire("abe", "animator"), hire("amy", "animator")]
    replies = simulate(only: [], () => tasks.map_index(3, i => match i {
      0 => animators[i].post(frames, frame_of(4, fox_at(10)))
      else => animators[i].post(hold, span(4, 4 + i))
    }))

    expect replies.count(reply => is_refused(reply, 409, "wrong_frame")) == 2
    i = replies.find_where(reply => reply.status() == 201) else panic("one of them is logged")
    winner = animators[i]
    expect ends_at(winner, 4 + i)
    for number in 4..=4 + i {
      expect winner.get("{frames}/{number}").text_at("animator") == winner.name
    }
  })
}

test "whatever fails, a hold logs all of its frames or none" with scenarios {
  with_server(() => {
    Crew { ani, .. } = film_walk()
    reply = simulate(() => ani.post(hold, span(4, 6)))

    setups = setups_at(ani, frames)
    is_held = setups == walk() + List.filled(3, fox_at(10))
    expect is_held or setups == walk()
    if reply.end is :status(201) { expect is_held }
  })
}
