import tasks
import server/scenarios { day, kill, move_clock, power_loss, start }
import ./scenes {
  book, Crew, days, film_chase, film_owl_and_fox, frame, hire, is_refused, owl_and_fox,
  refuses_items, with_server,
}

const frames = "/shots/chase/frames"

test "a frame is stored with its continuity, and outlasts a power failure" with scenarios {
  with_server(() => {
    Crew { sue, .. } = film_chase(2)
    power_loss()
    start([])
    second = sue.get("{frames}/2")
    expect `{"number":2,"setup":` + second.json_at("setup") + "}" == frame(2, 20)
    expect second.text_at("animator") == "ani"
    expect sue.get(frames).int_at("results.size") == 2
    expect sue.get("{frames}/3").status() == 404 and sue.get("/shots/nap/frames").status() == 404
  })
}

test "only an animator logs a frame, and only the next one" with scenarios {
  with_server(() => {
    Crew { cora, ani, sue } = film_chase(2)
    for other in [cora, sue] {
      expect is_refused(other.post(frames, frame(3)), 403, "wrong_role")
    }

    for number in [1, 2, 4] {
      expect is_refused(ani.post(frames, frame(number)), 409, "wrong_frame")
    }
  })
}

test "a frame can only use what its shot has reserved" with scenarios {
  with_server(() => {
    Crew { cora, ani, .. } = film_chase(0)
    for item in ["forest", "fox-1", "fox-smile"] { _ = cora.delete("/shots/chase/items/{item}") }
    refusal = ani.post(frames, frame(1))
    expect is_refused(refusal, 409, "not_reserved")
    expect refusal.json_at("items") == `["forest","fox-1","fox-smile"]`

    _ = cora.post("/shots/chase/cancel", "")
    expect is_refused(ani.post(frames, frame(1)), 409, "shot_canceled")
  })
}

test "the items that a shot lacks are listed in the frame's order" with scenarios {
  with_server(() => {
    Crew { cora, ani, .. } = film_owl_and_fox(0)
    for item in ["fox-smile", "owl-1", "forest"] { _ = cora.delete("/shots/chase/items/{item}") }
    refusal = ani.post(frames, owl_and_fox(1))
    expect refuses_items(refusal, 409, "not_reserved", ["forest", "owl-1", "fox-smile"])

    expect book(cora, "chase", days(0, 0), ["forest"]).status() == 201
    again = ani.post(frames, owl_and_fox(1))
    expect refuses_items(again, 409, "not_reserved", ["owl-1", "fox-smile"])
  })
}

test "each item has to be what the frame uses it as" with scenarios {
  with_server(() => {
    Crew { cora, ani, .. } = film_chase(0)
    _ = cora.post("/shots/chase/items", `{"items":["owl-1","owl-blink"]}`)
    for (right, wrong) in [
      ("fox-smile", "owl-blink"),
      ("fox-1", "owl-1"),
      ("fox-1", "fox-frown"),
      ("forest", "fox-2"),
    ] {
      refusal = ani.post(frames, frame(1).replace(right, wrong))
      expect is_refused(refusal, 422, "wrong_items") and refusal.text_at("items.0") == wrong
    }
  })
}

test "a setup that can't be read exactly is refused" with scenarios {
  with_server(() => {
    Crew { ani, .. } = film_chase(0)
    for (right, wrong) in [
      ("90.00", "360.01"),
      ("100.00", "100.001"),
      ("100.00", "1e30"),
      (`"tail"`, `"head"`),
      (`"tail"`, `"Tail"`),
      (`"head":0.00,"tail":-45.00`, ""),
      (`"face":"fox-smile",`, ""),
    ] {
      expect ani.post(frames, frame(1).replace(right, wrong)).status() == 400
    }
  })
}

test "frames are logged only on the shot's dates, by the studio's clock" with scenarios {
  with_server(() => {
    Crew { cora, ani, .. } = film_chase(0)
    move_clock(day * 2 + 17h)  // It's 02:00 UTC on day 3, and still day 2 in Portland.
    expect is_refused(ani.post(frames, frame(1)), 409, "not_scheduled")

    kill()
    start(["TIME_ZONE=America/Los_Angeles"])
    expect ani.post(frames, frame(1)).status() == 201
    _ = cora.put("/shots/chase/dates", days(3, 4))
    expect is_refused(ani.post(frames, frame(2)), 409, "not_scheduled")
  })
}

test "when two animators log the same frame, the one who is told so has it" with scenarios {
  with_server(() => {
    animators = [film_chase(0).ani, hire("abe", "animator")]
    statuses = simulate(
      only: [],
      () => tasks.map_index(2, i => animators[i].post(frames, frame(1, i)).status()),
    )
    expect statuses.sorted() == [201, 409]
    winner = animators[if statuses[0] == 201 { 0 } else { 1 }]
    expect winner.get("{frames}/1").text_at("animator") == winner.name
  })
}
