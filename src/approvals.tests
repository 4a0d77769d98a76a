import server/scenarios
import ./scenes { Crew, film_chase, hire, is_refused, span, with_server }

const frames = "/shots/chase/frames"

test "a supervisor approves frames that have been logged, all together or not at all"
    with scenarios {
  with_server(() => {
    Crew { cora, ani, sue } = film_chase(3)
    route = "/shots/chase/approve"
    for other in [cora, ani] {
      expect is_refused(other.post(route, span(1, 2)), 403, "wrong_role")
    }

    expect sue.post(route, span(2, 1)).status() == 400
    expect is_refused(sue.post(route, span(1, 4)), 409, "not_logged")
    expect not sue.get(frames).contains("approved_by")

    expect sue.post(route, span(2, 2)).status() == 204
    expect hire("sam", "supervisor").post(route, span(1, 2)).status() == 204
    expect ani.get("{frames}/1").text_at("approved_by") == "sam"
    expect ani.get("{frames}/2").text_at("approved_by") == "sue"
    expect not ani.get("{frames}/3").contains("approved_by")
  })
}
