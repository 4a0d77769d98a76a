// Retakes that take a look-alike, or the wrong set, out of a shot.
import json
import server/scenarios { kill, start }
import ./scenes {
  add_shot, Crew, days, expect_mismatch, film_owl_and_fox, frame, log_frames, open_studio,
  owl_and_fox, setups_at, span, with_server,
}

const frames = "/shots/chase/frames"
const retakes = "/shots/chase/retakes"

// How a frame departs from the usual one, which has fox-1 in the forest.
type Shown = fox_1 | fox_2 | no_fox | barn

fn frame_with(number: Int, shown: Shown) -> Text {
  match shown {
    :fox_1 => frame(number)
    :fox_2 => frame(number).replace("fox-1", "fox-2")
    :no_fox => `{"number":` + "{number}" + `,"setup":{"set":"forest","characters":{}}}`
    :barn => frame(number).replace("forest", "barn")
  }
}

fn frames_from(first: Int, each_frame: [Shown]) -> List<Text> {
  List.filled_by(each_frame.size, i => frame_with(first + i, each_frame[i]))
}

fn film(originals: [Shown]) -> Crew {
  crew = open_studio()
  items: List<Text> = ["forest", "barn", "fox-1", "fox-2", "fox-smile"]
  expect add_shot(crew.cora, "chase", days(-3, 3), items).status() == 201
  log_frames(crew.ani, frames, frames_from(1, originals))
  crew
}

fn setup_of(shown: Shown) -> Text { "{json.parse(frame_with(1, shown)).at("setup").json()}" }

fn puppet_differs(character: Str, recorded: Str, logged: Str) -> Text {
  json.object()
    .put("what", "puppet")
    .put("character", character)
    .put("recorded", recorded)
    .put("logged", logged)
    .finish()
}

test "a retake takes a look-alike, or the wrong set, out of a shot" with scenarios {
  with_server(() => {
    slip: Shown = each(:fox_2, :barn)
    Crew { ani, sue, .. } = film([:fox_1, slip, :fox_1])
    expect sue.post("/shots/chase/approve", span(1, 3)).status() == 204
    _ = sue.post(retakes, span(1, 3))
    log_frames(ani, "{retakes}/1/frames", frames_from(1, [:fox_1]))
    expect ani.post("{retakes}/1/hold", span(2, 3)).status() == 201

    shown = sue.get("{retakes}/1")
    expect shown.json_at("differences") == "[]" and not shown.contains("differs_at")
    expect sue.post("{retakes}/1/approve", "").status() == 200
    expect setups_at(sue, frames) == List.filled(3, setup_of(:fox_1))
    expect setups_at(sue, "/shots/chase/original-frames")[1] == setup_of(slip)

    kill()
    start([])
    expect sue.post(retakes, span(2, 2)).json_at("must_match") == setup_of(:fox_1)
  })
}

test "a retake can't go back to its first puppet, after another or none" with scenarios {
  with_server(() => {
    Crew { ani, sue, .. } = film([:fox_1, :fox_2, :fox_2, :fox_2])
    _ = sue.post(retakes, span(1, 4))
    for (retake, second) in [(1, Shown.fox_2), (2, :no_fox)] {
      log_frames(ani, "{retakes}/{retake}/frames", frames_from(1, [:fox_1, second, :fox_1, :fox_2]))
      expect_mismatch(sue, retake, 3, puppet_differs("fox", "fox-2", "fox-1"))
      _ = ani.post("{retakes}/{retake}/restart", "")
    }

    log_frames(ani, "{retakes}/3/frames", frames_from(1, [:fox_1, :fox_1, :fox_2, :fox_2]))
    expect sue.post("{retakes}/3/approve", "").status() == 200
  })
}

test "a retake can't bring in a look-alike, even from its first frame" with scenarios {
  with_server(() => {
    Crew { ani, sue, .. } = film([:fox_1, :fox_1, :fox_1])
    _ = sue.post(retakes, span(1, 3))
    log_frames(ani, "{retakes}/1/frames", frames_from(1, [:fox_1, :fox_2, :fox_2]))
    expect_mismatch(sue, 1, 2, puppet_differs("fox", "fox-1", "fox-2"))

    _ = ani.post("{retakes}/1/restart", "")
    log_frames(ani, "{retakes}/2/frames", frames_from(1, [:fox_2, :fox_2, :fox_2]))
    expect_mismatch(sue, 2, 1, puppet_differs("fox", "fox-1", "fox-2"))
  })
}

test "a kept puppet isn't listed beside another set, and may itself be a look-alike"
    with scenarios {
  with_server(() => {
    Crew { ani, sue, .. } = film([:fox_1, :fox_2, :fox_1])
    _ = sue.post(retakes, span(1, 3))
    log_frames(ani, "{retakes}/1/frames", frames_from(1, [:fox_1, :barn, :fox_1]))
    expect_mismatch(sue, 1, 2, `{"what":"set","recorded":"forest","logged":"barn"}`)
    expect sue.post("{retakes}/1/cancel", "").status() == 200

    _ = sue.post(retakes, span(2, 3))
    log_frames(ani, "{retakes}/2/frames", frames_from(2, [:fox_2, :fox_2]))
    expect sue.post("{retakes}/2/approve", "").status() == 200
  })
}

test "a retake keeps each character's puppet separately" with scenarios {
  with_server(() => {
    Crew { ani, sue, .. } = film_owl_and_fox(1)
    log_frames(ani, frames, [owl_and_fox(2, "owl-2", "fox-2"), owl_and_fox(3, "owl-2", "fox-2")])
    _ = sue.post(retakes, span(1, 3))
    log_frames(ani, "{retakes}/1/frames", [owl_and_fox(1), owl_and_fox(2, "owl-2")])
    expect sue.get("{retakes}/1").json_at("differences") == "[]"

    log_frames(ani, "{retakes}/1/frames", [owl_and_fox(3)])
    expect_mismatch(sue, 1, 3, puppet_differs("owl", "owl-2", "owl-1"))
  })
}
