// Films two shots with several retakes under way at once, on the server and on a plain model of
// NOTES.md, and compares every reply and everything that can be read back.
import json
import server/scenarios { power_loss, Reply, start, TestClient }
import ./scenes { add_shot, Crew, days, frame, open_studio, span, with_server }

// One name begins with the other, so that a slip in a range of keys would mix their rows.
type ShotName = run | run_on

type Number = Int where 1 <= it <= 5
type Length = Int where 1 <= it <= 3
type Nudge = Int where -3 <= it <= 3

// A retake is picked by how many were opened after it, so that most steps find one.
type Age = Int where 0 <= it <= 2

type Action =
  | log_original
  | hold_original(Length)
  | approve_originals(Number, Length)
  | open_retake(Number, Length)
  | film(Age, Length, Nudge)  // Logs that many frames, each this far from the one it replaces.
  | hold_retake(Age, Length)
  | approve_retake(Age)
  | restart(Age)
  | cancel_retake(Age)

type Step = in_first(Action) | in_second(Action)
type Steps = List<Step> where it.size <= 30

// ## The model
// A frame is just the angle of the fox's head. Each method returns the refusal's code, or "".

data ModelRetake { first: Int, last: Int, status: Text = "open", heads: List<Int> = [] }
data ModelFrame { head: Int, retake: Int? = none, is_approved: Bool = false }

data ModelShot {
  originals: List<Int> = [],
  recorded: List<Int> = [],  // What a retake that begins at each frame has to match.
  cut: List<ModelFrame> = [],
  retakes: List<ModelRetake> = [],
  is_canceled: Bool = false,
}

fn ModelShot.log_original(edit self, head: Int) -> Text {
  if @is_canceled { return "shot_canceled" }
  @originals.push(head)
  @recorded.push(head)
  @cut.push(ModelFrame { head })
  ""
}

fn ModelShot.hold_original(edit self, length: Int) -> Text {
  if @is_canceled { return "shot_canceled" }
  head = @cut.last()?.head else return "not_logged"
  for _ in 0..length { _ = @log_original(head) }
  ""
}

fn ModelShot.span_refusal(self, first: Int, last: Int) -> Text? {
  if @is_canceled { return "shot_canceled" }
  if last > @cut.size { return "not_logged" }
  for number in first..=last {
    if @retakes.any(it => it.status == "open" and it.first <= number <= it.last) {
      return "retake_open"
    }
  }

  none
}

fn ModelShot.approve_originals(edit self, first: Int, last: Int) -> Text {
  if @span_refusal(first, last) is some(code) { return code }
  for number in first..=last { @cut[number - 1].is_approved = true }
  ""
}

fn ModelShot.open_retake(edit self, first: Int, last: Int) -> Text {
  if @span_refusal(first, last) is some(code) { return code }
  @retakes.push(ModelRetake { first, last })
  ""
}

fn ModelShot.retake_refusal(self, retake: Int) -> Text? {
  if @is_canceled { return "shot_canceled" }
  found = @retakes.get(retake - 1) else return "not_found"
  if found.status == "open" { none } else { "retake_closed" }
}

fn ModelShot.log_retake(edit self, retake: Int, head: Int) -> Text {
  if @retake_refusal(retake) is some(code) { return code }
  edit found = @retakes[retake - 1]
  if found.first + found.heads.size > found.last { return "no_more_frames" }
  found.heads.push(head)
  ""
}

fn ModelShot.hold_retake(edit self, retake: Int, length: Int) -> Text {
  if @retake_refusal(retake) is some(code) { return code }
  edit found = @retakes[retake - 1]
  head = found.heads.last() else return "not_logged"
  if found.heads.size + length > found.last - found.first + 1 { return "no_more_frames" }
  found.heads.grow_by(length, head)
  ""
}

fn ModelShot.approve_retake(edit self, retake: Int) -> Text {
  if @retake_refusal(retake) is some(code) { return code }
  ModelRetake { first, last, heads, .. } = @retakes[retake - 1]
  if heads.first() is some(head) and (head - @recorded[first - 1]).abs() > 2 {
    return "continuity_mismatch"
  }

  if first + heads.size <= last { return "not_logged" }
  for i, head in heads {
    @cut[first - 1 + i] = ModelFrame { head, retake, is_approved: true }
    if i > 0 { @recorded[first - 1 + i] = head }
  }

  @retakes[retake - 1].status = "approved"
  ""
}

fn ModelShot.cancel_retake(edit self, retake: Int) -> Text {
  if @retake_refusal(retake) is some(code) { return code }
  @retakes[retake - 1].status = "canceled"
  ""
}

fn ModelShot.restart(edit self, retake: Int) -> Text {
  if @retake_refusal(retake) is some(code) { return code }
  _ = @cancel_retake(retake)
  @open_retake(@retakes[retake - 1].first, @retakes[retake - 1].last)
}

fn ModelShot.retake_of_age(self, age: Age) -> Int { max(@retakes.size - age, 1) }

fn ModelShot.next_in(self, retake: Int) -> Int {
  @retakes.get(retake - 1).map(it => it.first + it.heads.size) else 1
}

// ## Taking a step on both

fn expect_reply(reply: Reply, success: Int, code: Str) {
  expect reply.status() == match code {
    "" => success
    "not_found" => 404
    else => 409
  }

  if code != "" { expect reply.text_at("error") == code }
}

fn frame_in(shot: ShotName, number: Int, head: Int) -> Text {
  body = frame(number, head)
  if shot is :run { return body }
  body.replace("forest", "barn").replace("fox-1", "fox-2").replace("fox-smile", "fox-frown")
}

fn act(crew: Crew, shot: ShotName, edit model: ModelShot, action: Action) {
  Crew { ani, sue, .. } = crew
  path = "/shots/{shot}"
  match action {
    :log_original => {
      number = model.cut.size + 1
      head = number * 5 % 325  // Holds can make a shot long enough to pass a full turn.
      reply = ani.post("{path}/frames", frame_in(shot, number, head))
      expect_reply(reply, 201, model.log_original(head))
    }
    :hold_original(length) => {
      reply = ani.post("{path}/hold", span(model.cut.size + 1, model.cut.size + length))
      expect_reply(reply, 201, model.hold_original(length))
    }
    :approve_originals(first, length) => {
      last = first + length - 1
      expect_reply(
        sue.post("{path}/approve", span(first, last)),
        204,
        model.approve_originals(first, last),
      )
    }
    :open_retake(first, length) => {
      last = first + length - 1
      expect_reply(
        ani.post("{path}/retakes", span(first, last)),
        201,
        model.open_retake(first, last),
      )
    }
    :film(age, length, nudge) => for _ in 0..length {
      retake = model.retake_of_age(age)
      number = model.next_in(retake)
      head = (model.cut.get(number - 1)?.head else 0) + nudge
      reply = ani.post("{path}/retakes/{retake}/frames", frame_in(shot, number, head))
      expect_reply(reply, 201, model.log_retake(retake, head))
    }
    :hold_retake(age, length) => {
      retake = model.retake_of_age(age)
      first = model.next_in(retake)
      reply = ani.post("{path}/retakes/{retake}/hold", span(first, first + length - 1))
      expect_reply(reply, 201, model.hold_retake(retake, length))
    }
    :approve_retake(age) => {
      retake = model.retake_of_age(age)
      expect_reply(
        sue.post("{path}/retakes/{retake}/approve", ""),
        200,
        model.approve_retake(retake),
      )
    }
    :restart(age) => {
      retake = model.retake_of_age(age)
      expect_reply(ani.post("{path}/retakes/{retake}/restart", ""), 201, model.restart(retake))
    }
    :cancel_retake(age) => {
      retake = model.retake_of_age(age)
      expect_reply(sue.post("{path}/retakes/{retake}/cancel", ""), 200, model.cancel_retake(retake))
    }
  }
}

// ## Reading it all back

fn head_in(setup: json.Node) -> Int {
  setup.at("characters").at("fox").at("pose").at("head").decimal(-360, 360, 0)
}

fn frames_at(client: TestClient, path: Str) -> List<ModelFrame> {
  page = json.parse(client.get("{path}?limit=200").body)
  page.at("results").list(f: it => ModelFrame {
    head: head_in(it.at("setup")),
    retake: it.at("retake").opt_int(),
    is_approved: it.at("approved_by").has_value(),
  })
}

fn expect_same(client: TestClient, shot: ShotName, model: ModelShot) {
  path = "/shots/{shot}"
  expect frames_at(client, "{path}/frames") == model.cut
  expect frames_at(client, "{path}/original-frames").map(it => it.head) == model.originals

  page = json.parse(client.get("{path}/retakes").body)
  expect page.at("results").list(f: it => it.at("status").text())
    == model.retakes.map(it => it.status)
  for i, retake in model.retakes {
    shown = page.at("results").item(i)
    expect shown.at("frames").json() == span(retake.first, retake.last)
    expect frames_at(client, "{path}/retakes/{i + 1}/frames").map(it => it.head) == retake.heads
    if retake.status == "open" {
      expect head_in(shown.at("must_match")) == model.recorded[retake.first - 1]
    }
  }
}

// Takes the steps in `filming`, cancels the first shot and cuts the power, and takes those in
// `later`.
fn check_filming(filming: [Step], later: [Step]) {
  with_server(() => {
    crew = open_studio()
    _ = add_shot(crew.cora, "run", days(0, 0), ["forest", "fox-1", "fox-smile"])
    _ = add_shot(crew.cora, "run_on", days(0, 0), ["barn", "fox-2", "fox-frown"])
    var models = [ModelShot {}, ModelShot {}]
    for shot in ShotName.all {
      for _ in 0..4 { act(crew, shot, edit models[Int(shot)], :log_original) }
      act(crew, shot, edit models[Int(shot)], :open_retake(2, 2))
    }

    take_steps(crew, edit models, filming)
    expect crew.cora.post("/shots/run/cancel", "").status() == 200
    models[0].is_canceled = true
    power_loss()
    start([])
    take_steps(crew, edit models, later)
  })
}

fn take_steps(crew: Crew, edit models: [ModelShot; 2], steps: [Step]) {
  for step in steps {
    (shot, action) = match step {
      :in_first(it) => (ShotName.run, it)
      :in_second(it) => (ShotName.run_on, it)
    }

    act(crew, shot, edit models[Int(shot)], action)
    expect_same(crew.sue, shot, models[Int(shot)])
  }

  for shot in ShotName.all { expect_same(crew.sue, shot, models[Int(shot)]) }
}

test "two shots with retakes under way agree with a plain model" (filming: Steps, later: Steps)
    with scenarios {
  set_time_limit(3m)
  check_filming(filming, later)
}

test "neighboring retakes are approved in either order, and can then be retaken together"
    with scenarios {
  (sooner, later) = each((Age(0), Age(1)), (1, 0))
  actions: List<Action> = [
    :open_retake(4, 1),
    :film(0, 1, -2),
    :film(1, 2, 2),
    :approve_retake(sooner),
    :open_retake(3, 2),
    :approve_retake(later),
    :open_retake(3, 2),
    :film(0, 2, 2),
    :approve_retake(0),
    :approve_originals(1, 3),
  ]

  check_filming(actions.map(it => :in_first(it)), actions.map(it => :in_second(it)))
}

test "holds go on from a retake's first frame or a held one, and are retaken in turn"
    with scenarios {
  actions: List<Action> = [
    :open_retake(4, 1),
    :film(0, 1, 2),
    :approve_retake(0),
    :hold_original(2),
    :open_retake(4, 3),
    :hold_retake(0, 1),
    :film(0, 1, -3),
    :hold_retake(0, 3),
    :hold_retake(0, 1),
    :hold_retake(0, 1),
    :hold_retake(1, 1),
    :approve_retake(0),
    :hold_original(1),
    :open_retake(5, 3),
    :film(0, 1, 1),
    :film(0, 1, 3),
    :hold_retake(0, 1),
  ]

  check_filming(actions.map(it => :in_first(it)), actions.map(it => :in_second(it)))
}
