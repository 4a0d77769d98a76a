import server/scenarios
import ./scenes { Crew, film_chase, frame, is_refused, span, with_server }

const retakes = "/shots/chase/retakes"

test "a retake films its frames in order, and leaves the shot as it was" with scenarios {
  with_server(() => {
    Crew { ani, sue, .. } = film_chase(4)
    before = copy sue.get("/shots/chase/frames").body
    expect sue.post(retakes, span(2, 3)).body
      == `{"retake":1,"frames":{"first":2,"last":3},"status":"open","frames_logged":0}`

    expect is_refused(ani.post("{retakes}/1/frames", frame(3)), 409, "wrong_frame")
    for number in [2, 3] {
      expect ani.post("{retakes}/1/frames", frame(number)).int_at("retake") == 1
    }

    expect is_refused(ani.post("{retakes}/1/frames", frame(4)), 409, "no_more_frames")
    for missing in [0, 2] {
      expect ani.post("{retakes}/{missing}/frames", frame(5)).status() == 404
    }

    expect sue.get("{retakes}/1/frames").int_at("results.size") == 2
    expect sue.get("/shots/chase/frames").body == before
  })
}

test "a retake is of frames that have been logged, and that no open retake has" with scenarios {
  with_server(() => {
    Crew { cora, ani, sue } = film_chase(4)
    expect is_refused(cora.post(retakes, span(2, 3)), 403, "wrong_role")
    expect is_refused(sue.post(retakes, span(4, 5)), 409, "not_logged")
    expect ani.post(retakes, span(2, 3)).status() == 201
    for frames in [span(1, 2), span(3, 4), span(1, 4)] {
      expect is_refused(sue.post(retakes, frames), 409, "retake_open")
      expect is_refused(sue.post("/shots/chase/approve", frames), 409, "retake_open")
    }

    expect sue.post(retakes, span(4, 4)).status() == 201
    expect sue.post("{retakes}/1/cancel", "").text_at("status") == "canceled"
    expect sue.post(retakes, span(1, 3)).status() == 201
    expect sue.get(retakes).int_at("results.size") == 3
  })
}

test "a restart begins a new retake of the same frames, and keeps the old one's" with scenarios {
  with_server(() => {
    Crew { ani, .. } = film_chase(3)
    _ = ani.post(retakes, span(2, 3))
    _ = ani.post("{retakes}/1/frames", frame(2))
    restarted = ani.post("{retakes}/1/restart", "")
    expect restarted.int_at("retake") == 2 and restarted.json_at("frames") == span(2, 3)

    expect is_refused(ani.post("{retakes}/1/frames", frame(3)), 409, "retake_closed")
    expect is_refused(ani.post("{retakes}/1/restart", ""), 409, "retake_closed")
    expect ani.get("{retakes}/1/frames").int_at("results.size") == 1
    expect ani.post("{retakes}/2/frames", frame(2)).status() == 201
  })
}
