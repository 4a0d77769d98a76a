import tasks
import server/scenarios { kill, start, TestClient }
import ./scenes {
  Crew, expect_mismatch, film_chase, film_owl_and_fox, film_still_chase, frame, is_refused,
  log_frames, owl, owl_and_fox, span, with_server,
}

const retakes = "/shots/chase/retakes"

test "a retake films its frames in order, and leaves the shot as it was" with scenarios {
  with_server(() => {
    Crew { ani, sue, .. } = film_chase(4)
    before = copy sue.get("/shots/chase/frames").body
    expect sue.post(retakes, span(2, 3)).body
      == `{"retake":1,"frames":{"first":2,"last":3},"status":"open","frames_logged":0,"must_match":`
        + sue.get("/shots/chase/frames/2").json_at("setup")
        + "}"

    expect is_refused(ani.post("{retakes}/1/frames", frame(3)), 409, "wrong_frame")
    for number in [2, 3] {
      expect ani.post("{retakes}/1/frames", frame(number)).int_at("retake") == 1
    }

    expect is_refused(ani.post("{retakes}/1/frames", frame(4)), 409, "no_more_frames")
    for missing in [0, 2] {
      expect ani.post("{retakes}/{missing}/frames", frame(5)).status() == 404
    }

    expect sue.get("{retakes}/1/frames").int_at("results.size") == 2
    expect sue.get("/shots/chase/frames").body == before
  })
}

test "a retake is of frames that have been logged, and that no open retake has" with scenarios {
  with_server(() => {
    Crew { cora, ani, sue } = film_chase(4)
    expect is_refused(cora.post(retakes, span(2, 3)), 403, "wrong_role")
    expect is_refused(sue.post(retakes, span(4, 5)), 409, "not_logged")
    expect ani.post(retakes, span(2, 3)).status() == 201
    for frames in [span(1, 2), span(3, 4), span(1, 4)] {
      expect is_refused(sue.post(retakes, frames), 409, "retake_open")
      expect is_refused(sue.post("/shots/chase/approve", frames), 409, "retake_open")
    }

    expect sue.post(retakes, span(4, 4)).status() == 201
    expect sue.post("{retakes}/1/cancel", "").text_at("status") == "canceled"
    expect sue.post(retakes, span(1, 3)).status() == 201
    expect sue.get(retakes).int_at("results.size") == 3
  })
}

test "a restart begins a new retake of the same frames, and keeps the old one's" with scenarios {
  with_server(() => {
    Crew { ani, .. } = film_chase(3)
    _ = ani.post(retakes, span(2, 3))
    _ = ani.post("{retakes}/1/frames", frame(2))
    restarted = ani.post("{retakes}/1/restart", "")
    expect restarted.int_at("retake") == 2 and restarted.json_at("frames") == span(2, 3)

    expect is_refused(ani.post("{retakes}/1/frames", frame(3)), 409, "retake_closed")
    expect is_refused(ani.post("{retakes}/1/restart", ""), 409, "retake_closed")
    expect ani.get("{retakes}/1/frames").int_at("results.size") == 1
    expect ani.post("{retakes}/2/frames", frame(2)).status() == 201
  })
}

// Returns the angle of the fox's head in each frame of a list.
fn heads(client: TestClient, path: Str) -> List<Text> {
  list = client.get(path)
  List.filled_by(
    list.int_at("results.size"),
    i => list.json_at("results.{i}.setup.characters.fox.pose.head"),
  )
}

test "a retake isn't approved until it matches, and the refusal says what differs" with scenarios {
  with_server(() => {
    Crew { ani, sue, .. } = film_chase(4)
    _ = sue.post(retakes, span(2, 3))
    _ = ani.post("{retakes}/1/frames", frame(2, 23).replace("fox-1", "fox-2"))
    differences = `[{"what":"puppet","character":"fox","recorded":"fox-1","logged":"fox-2"},`
      + `{"what":"joint","character":"fox","joint":"head","recorded":20.00,"logged":23.00}]`
    expect ani.get("{retakes}/1").json_at("differences") == differences

    _ = ani.post("{retakes}/1/frames", frame(3, 30))
    refusal = sue.post("{retakes}/1/approve", "")
    expect is_refused(refusal, 409, "continuity_mismatch")
    expect refusal.int_at("frame") == 2 and refusal.json_at("differences") == differences
    expect heads(sue, "/shots/chase/frames") == ["10.00", "20.00", "30.00", "40.00"]

    _ = ani.post("{retakes}/1/restart", "")
    for (number, head) in [(2, 22), (3, 55)] {
      expect is_refused(sue.post("{retakes}/2/approve", ""), 409, "not_logged")
      _ = ani.post("{retakes}/2/frames", frame(number, head))
    }

    expect is_refused(ani.post("{retakes}/2/approve", ""), 403, "wrong_role")
    expect sue.post("{retakes}/2/approve", "").text_at("status") == "approved"
    expect heads(sue, "/shots/chase/frames") == ["10.00", "22.00", "55.00", "40.00"]
    expect heads(sue, "/shots/chase/original-frames") == ["10.00", "20.00", "30.00", "40.00"]
    expect ani.get("/shots/chase/frames/3").text_at("approved_by") == "sue"
    expect not ani.get("/shots/chase/original-frames").contains("approved_by")
  })
}

test "a look-alike or another set in a later frame is refused, at the earliest such frame"
    with scenarios {
  with_server(() => {
    Crew { ani, sue, .. } = film_still_chase()
    _ = sue.post(retakes, span(2, 4))
    look_alike = frame(3).replace("fox-1", "fox-2").replace("fox-smile", "fox-frown")
    log_frames(ani, "{retakes}/1/frames", [frame(2), look_alike])
    puppet = `{"what":"puppet","character":"fox","recorded":"fox-1","logged":"fox-2"}`
    expect_mismatch(sue, 1, 3, puppet)

    in_barn = frame(4).replace("forest", "barn")
    log_frames(ani, "{retakes}/1/frames", [in_barn])
    expect_mismatch(sue, 1, 3, puppet)

    _ = ani.post("{retakes}/1/restart", "")
    log_frames(ani, "{retakes}/2/frames", [frame(2), frame(3), in_barn])
    expect_mismatch(sue, 2, 4, `{"what":"set","recorded":"forest","logged":"barn"}`)
  })
}

test "faces, positions, poses and who is present are free after a retake's first frame"
    with scenarios {
  with_server(() => {
    Crew { ani, sue, .. } = film_still_chase()
    with_owl = frame(3, 90)
      .replace("fox-smile", "fox-frown")
      .replace("100.00", "500.00")
      .replace(`"characters":{`, `"characters":{` + owl + ",")
    owl_alone = `{"number":4,"setup":{"set":"forest","characters":{` + owl + "}}}"

    _ = sue.post(retakes, span(2, 4))
    log_frames(ani, "{retakes}/1/frames", [frame(2), with_owl, owl_alone])
    shown = sue.get("{retakes}/1")
    expect shown.json_at("differences") == "[]" and not shown.contains("differs_at")
    expect sue.post("{retakes}/1/approve", "").status() == 200
  })
}

fn head_to_match(client: TestClient, retake: Int) -> Text {
  client.get("{retakes}/{retake}").json_at("must_match.characters.fox.pose.head")
}

fn head_differs(recorded: Int, logged: Int) -> Text {
  `{"what":"joint","character":"fox","joint":"head","recorded":`
    + "{recorded}.00,\"logged\":{logged}.00}"
}

test "a retake's first frame sets no new continuity, so retakes can't creep" with scenarios {
  with_server(() => {
    Crew { ani, sue, .. } = film_still_chase()
    _ = sue.post(retakes, span(2, 2))
    log_frames(ani, "{retakes}/1/frames", [frame(2, 2)])
    expect sue.post("{retakes}/1/approve", "").status() == 200

    _ = sue.post(retakes, span(2, 2))
    expect head_to_match(ani, 2) == "0.00"
    log_frames(ani, "{retakes}/2/frames", [frame(2, 4)])
    expect_mismatch(sue, 2, 2, head_differs(0, 4))

    _ = ani.post("{retakes}/2/restart", "")
    log_frames(ani, "{retakes}/3/frames", [frame(2, -2)])
    expect sue.post("{retakes}/3/approve", "").status() == 200
  })
}

test "an approved retake's later frames set the continuity for the next" with scenarios {
  with_server(() => {
    Crew { ani, sue, .. } = film_still_chase()
    _ = sue.post(retakes, span(2, 4))
    log_frames(ani, "{retakes}/1/frames", [frame(2, 0), frame(3, 30), frame(4, 60)])
    expect sue.post("{retakes}/1/approve", "").status() == 200
    _ = sue.post(retakes, span(3, 3))
    log_frames(ani, "{retakes}/2/frames", [frame(3, 32)])
    expect sue.post("{retakes}/2/approve", "").status() == 200

    _ = sue.post(retakes, span(3, 4))
    log_frames(ani, "{retakes}/3/frames", [frame(3, 0), frame(4, 0)])
    expect_mismatch(sue, 3, 3, head_differs(30, 0))
    expect sue.post("{retakes}/3/cancel", "").status() == 200

    kill()
    start([])
    _ = sue.post(retakes, span(3, 3))
    expect head_to_match(ani, 4) == "30.00"
  })
}

test "a second retake has to match the first, and approving the originals undoes neither"
    with scenarios {
  with_server(() => {
    Crew { ani, sue, .. } = film_chase(3)
    _ = sue.post(retakes, span(1, 2))
    for (number, head) in [(1, 10), (2, 55)] {
      _ = ani.post("{retakes}/1/frames", frame(number, head))
    }

    expect sue.post("{retakes}/1/approve", "").status() == 200
    expect sue.post("/shots/chase/approve", span(1, 3)).status() == 204

    _ = sue.post(retakes, span(2, 2))
    _ = ani.post("{retakes}/2/frames", frame(2, 20))
    expect sue.post("{retakes}/2/approve", "").json_at("differences.0.recorded") == "55.00"
    _ = ani.post("{retakes}/2/restart", "")
    _ = ani.post("{retakes}/3/frames", frame(2, 54))
    expect sue.post("{retakes}/3/approve", "").status() == 200
    expect heads(sue, "/shots/chase/frames") == ["10.00", "54.00", "30.00"]
  })
}

test "a retake that's approved and restarted at once is only one of the two" with scenarios {
  with_server(() => {
    Crew { ani, sue, .. } = film_chase(1)
    _ = sue.post(retakes, span(1, 1))
    _ = ani.post("{retakes}/1/frames", frame(1, 11))
    statuses = simulate(only: [], () => tasks.map_index(2, i => {
      if i == 0 {
        sue.post("{retakes}/1/approve", "").status()
      } else {
        ani.post("{retakes}/1/restart", "").status()
      }
    }))

    expect statuses == [200, 409] or statuses == [409, 201]
    expect heads(sue, "/shots/chase/frames") == [if statuses[0] == 200 { "11.00" } else { "10.00" }]
  })
}

test "when retakes that share a frame are opened at the same moment, exactly one is"
    with scenarios {
  with_server(() => {
    Crew { ani, sue, .. } = film_chase(3)
    statuses = simulate(only: [], () => tasks.map_index(3, i => match i {
      0 => ani.post(retakes, span(1, 2)).status()
      1 => sue.post(retakes, span(2, 3)).status()
      else => sue.post(retakes, span(2, 2)).status()
    }))

    expect statuses.sorted() == [201, 409, 409]
    expect sue.get(retakes).int_at("results.size") == 1
  })
}

test "a retake that's approved as its shot is canceled is cut in only if that's the reply"
    with scenarios {
  with_server(() => {
    Crew { cora, ani, sue } = film_chase(1)
    _ = sue.post(retakes, span(1, 1))
    _ = ani.post("{retakes}/1/frames", frame(1, 11))
    (approved, canceled) = simulate(
      only: [],
      () => tasks.all(
        () => sue.post("{retakes}/1/approve", ""),
        () => cora.post("/shots/chase/cancel", ""),
      ),
    )

    expect canceled.status() == 200
    is_approved = approved.status() == 200
    expect is_approved or is_refused(approved, 409, "shot_canceled")
    expect heads(sue, "/shots/chase/frames") == [if is_approved { "11.00" } else { "10.00" }]
  })
}

test "a canceled shot keeps its frames, but nothing more is retaken or approved" with scenarios {
  with_server(() => {
    Crew { cora, ani, sue } = film_chase(2)
    _ = sue.post(retakes, span(1, 1))
    _ = ani.post("{retakes}/1/frames", frame(1, 11))
    _ = cora.post("/shots/chase/cancel", "")
    expect is_refused(sue.post("{retakes}/1/approve", ""), 409, "shot_canceled")
    expect is_refused(sue.post("/shots/chase/approve", span(2, 2)), 409, "shot_canceled")
    expect is_refused(sue.post(retakes, span(2, 2)), 409, "shot_canceled")
    expect heads(sue, "/shots/chase/frames") == ["10.00", "20.00"]
  })
}

test "a canceled shot's open retake is shown as it was, and can't be changed" with scenarios {
  with_server(() => {
    Crew { cora, ani, sue } = film_owl_and_fox(3)
    _ = sue.post(retakes, span(1, 3))
    log_frames(ani, "{retakes}/1/frames", [owl_and_fox(1, fox_puppet: "fox-2")])
    before = sue.get("{retakes}/1")
    expect before.text_at("status") == "open" and before.int_at("differs_at") == 1
    expect before.json_at("must_match") == sue.get("/shots/chase/frames/1").json_at("setup")

    expect cora.post("/shots/chase/cancel", "").status() == 200
    for (route, body) in [("hold", span(2, 3)), ("restart", ""), ("cancel", "")] {
      expect sue.get("{retakes}/1").body == before.body
      expect is_refused(ani.post("{retakes}/1/{route}", body), 409, "shot_canceled")
    }
  })
}
