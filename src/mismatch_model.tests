// Films a frame and a retake of it with generated slips, and compares the server's refusal with
// what a plain model says differs. The model shares none of the server's code.
import json
import server/scenarios
import ./scenes { add_shot, Crew, days, is_refused, open_studio, span, with_server }

type Who = cat | hen
type Axis = x | y | z
type Joint = head | tail | ear

// Each tolerance is reached exactly, and passed by a hundredth.
table Amount    | hundredths: Int {
  one           | 100
  over_one      | 101
  two           | 200
  over_two      | 201
  back_one      | -100
  back_over_one | -101
  back_two      | -200
  back_over_two | -201
}

type Slip =
  | other_set
  | add_or_drop(Who)
  | look_alike(Who)
  | other_face(Who)
  | move(Who, Axis, Amount)
  | turn(Who, Amount)
  | bend(Who, Joint, Amount)
  | add_or_drop_ear(Who)

type Slips = List<Slip> where it.size <= 8

// Numbers are in hundredths. Angles start at 0 and only wrap as they're sent, so the model can just
// subtract them, while the server has to go the short way around.
data ModelFigure {
  is_present: Bool = true,
  puppet: Int = 1,
  face: Int = 1,
  position: [Int; 3] = [0; 3],
  facing: Int = 0,
  joints: [Int; 3] = [0; 3],
  has_ear: Bool = true,
}

data ModelSetup {
  set: Text = "forest",
  figures: [ModelFigure; 2] = [ModelFigure {}, ModelFigure {}],
}

fn ModelSetup.after(take self, slips: [Slip]) -> ModelSetup {
  for slip in slips {
    match slip {
      :other_set => @set = if @set == "forest" { "barn" } else { "forest" }
      :add_or_drop(who) => @figures[Int(who)].is_present = not @figures[Int(who)].is_present
      :look_alike(who) => @figures[Int(who)].puppet = 3 - @figures[Int(who)].puppet
      :other_face(who) => @figures[Int(who)].face = 3 - @figures[Int(who)].face
      :move(who, axis, amount) => @figures[Int(who)].position[Int(axis)] += amount.hundredths
      :turn(who, amount) => @figures[Int(who)].facing += amount.hundredths
      :bend(who, joint, amount) => @figures[Int(who)].joints[Int(joint)] += amount.hundredths
      :add_or_drop_ear(who) => @figures[Int(who)].has_ear = not @figures[Int(who)].has_ear
    }
  }

  self
}

fn ModelFigure.angle_of(self, joint: Joint) -> Int? {
  if joint is :ear and not @has_ear { none } else { @joints[Int(joint)] }
}

// ## Writing JSON

// Each value is already JSON. One that's none is left out.
fn object(members: [(Text, Text?)]) -> Text {
  "\{" + members.filter_map(((name, value)) => "{json.quote(name)}:{try value}").join(",") + "}"
}

fn number(hundredths: Int) -> Text {
  sign = if hundredths < 0 { "-" } else { "" }
  "{sign}{hundredths.abs() / 100}.{(hundredths.abs() % 100).zero_pad(2)}"
}

fn angle(hundredths: Int) -> Text { number(hundredths.floor_mod(36_000)) }

fn position(at: [Int; 3]) -> Text {
  object(Axis.all.map(axis => ("{axis}", some(number(at[Int(axis)])))))
}

fn puppet(who: Who, figure: ModelFigure) -> Text { json.quote("{who}-{figure.puppet}") }

fn face(who: Who, figure: ModelFigure) -> Text { json.quote("{who}-face-{figure.face}") }

fn figure_json(who: Who, figure: ModelFigure) -> Text? {
  if not figure.is_present { return none }
  object([
    ("puppet", puppet(who, figure)),
    ("face", face(who, figure)),
    ("position", position(figure.position)),
    ("facing", angle(figure.facing)),
    ("pose", object(Joint.all.map(joint => ("{joint}", figure.angle_of(joint).map(angle))))),
  ])
}

fn ModelSetup.json(self) -> Text {
  characters = object(Who.all.map(who => ("{who}", figure_json(who, @figures[Int(who)]))))
  object([("set", json.quote(@set)), ("characters", characters)])
}

fn difference(what: Str, who: Who?, joint: Joint?, recorded: Text?, logged: Text?) -> Text {
  object([
    ("what", json.quote(what)),
    ("character", who.map(it => json.quote(it.name))),
    ("joint", joint.map(it => json.quote(it.name))),
    ("recorded", recorded),
    ("logged", logged),
  ])
}

// ## What should differ

fn expected_differences(was: ModelSetup, now: ModelSetup) -> List<Text> {
  var found =
    Who.all.flat_map(who => expected_of(who, was.figures[Int(who)], now.figures[Int(who)]))
  if was.set != now.set {
    found.push(difference("set", none, none, json.quote(was.set), json.quote(now.set)))
  }

  found.sorted()
}

fn expected_of(who: Who, was: ModelFigure, now: ModelFigure) -> List<Text> {
  match (was.is_present, now.is_present) {
    (true, true) => {}
    (true, false) => return [difference("character_missing", who, none, none, none)]
    (false, true) => return [difference("character_added", who, none, none, none)]
    (false, false) => return []
  }

  var found = List<Text>()
  if was.puppet != now.puppet {
    found.push(difference("puppet", who, none, puppet(who, was), puppet(who, now)))
  }

  if was.face != now.face {
    found.push(difference("face", who, none, face(who, was), face(who, now)))
  }

  if Axis.all.any(axis => (was.position[Int(axis)] - now.position[Int(axis)]).abs() > 100) {
    found.push(difference("position", who, none, position(was.position), position(now.position)))
  }

  if (was.facing - now.facing).abs() > 200 {
    found.push(difference("facing", who, none, angle(was.facing), angle(now.facing)))
  }

  for joint in Joint.all {
    (before, after) = (was.angle_of(joint), now.angle_of(joint))
    if before == after or (before is some(a) and after is some(b) and (a - b).abs() <= 200) {
      continue
    }

    found.push(difference("joint", who, joint, before.map(angle), after.map(angle)))
  }

  found
}

// ## The tests

// Schedules the shot "duet", with two sets, and two puppets and two faces for each character.
fn schedule_duet() -> Crew {
  crew = open_studio()
  var items: List<Text> = ["forest", "barn"]
  for who in Who.all {
    for (kind, tag) in [
      ("puppet", "{who}-1"),
      ("puppet", "{who}-2"),
      ("face", "{who}-face-1"),
      ("face", "{who}-face-2"),
    ] {
      item = json.object().put("tag", tag).put("kind", kind).put("character", who.name).finish()
      expect crew.cora.post("/items", item).status() == 201
      items.push(tag)
    }
  }

  expect add_shot(crew.cora, "duet", days(0, 0), items).status() == 201
  crew
}

// Films a frame with the slips in `first`, and then retakes it once for each attempt.
fn check_retakes(first: [Slip], attempts: [Slips]) {
  with_server(() => {
    Crew { ani, sue, .. } = schedule_duet()
    recorded = ModelSetup {}.after(first)
    expect ani.post("/shots/duet/frames", object([("number", "1"), ("setup", recorded.json())]))
        .status()
      == 201

    for slips in attempts {
      logged = recorded.after(slips)
      opened = sue.post("/shots/duet/retakes", span(1, 1))
      expect opened.json_at("must_match") == recorded.json()
      path = "/shots/duet/retakes/{opened.int_at("retake")}"
      expect ani.post("{path}/frames", object([("number", "1"), ("setup", logged.json())])).status()
        == 201

      expected = expected_differences(recorded, logged)
      shown = ani.get(path)
      listed =
        List.filled_by(shown.int_at("differences.size"), i => shown.json_at("differences.{i}"))
      expect listed.sorted() == expected

      reply = sue.post("{path}/approve", "")
      if expected.is_empty() {
        expect reply.status() == 200
      } else {
        expect is_refused(reply, 409, "continuity_mismatch")
        expect reply.json_at("differences") == shown.json_at("differences")
        expect sue.post("{path}/cancel", "").status() == 200
      }
    }
  })
}

type Attempts = List<Slips> where it.size <= 6

test "a retake is approved if nothing differs, and otherwise the refusal lists just what does" (
  first: Slips,
  attempts: Attempts,
) with scenarios {
  set_time_limit(2m)
  check_retakes(first, attempts)
}

test "a refusal lists many differences of several characters at once" with scenarios {
  check_retakes(
    [],
    [
      [
        :other_set,
        :look_alike(:cat),
        :other_face(:cat),
        :move(:cat, :y, :over_one),
        :turn(:hen, :back_over_two),
        :bend(:hen, :head, :over_two),
        :bend(:hen, :tail, :two),
        :add_or_drop_ear(:hen),
      ],
      [:add_or_drop(:cat), :look_alike(:hen)],
    ],
  )
}

// ## A retake's later frames

// Only the set counts here, and the puppet of whoever is in both. Even those don't if they've been
// the same in all of the retake's frames so far, of which `now` is the last.
fn expected_swaps(was: ModelSetup, now: ModelSetup, so_far: [ModelSetup]) -> List<Text> {
  var excused = copy was
  if so_far.all(it => it.set == now.set) { excused.set = now.set }
  for who, figure in now.figures {
    if so_far.all(it => it.figures[who].is_present and it.figures[who].puppet == figure.puppet) {
      excused.figures[who].puppet = figure.puppet
    }
  }

  expected_differences(excused, now)
    .filter(it => it.starts_with(`{"what":"set"`) or it.starts_with(`{"what":"puppet"`))
}

fn frame_json(number: Int, setup: ModelSetup) -> Text {
  object([("number", "{number}"), ("setup", setup.json())])
}

fn film_duet(cut: [ModelSetup]) -> Crew {
  crew = schedule_duet()
  for i, setup in cut {
    expect crew.ani.post("/shots/duet/frames", frame_json(i + 1, setup)).status() == 201
  }

  crew
}

// Retakes the shot from frame `first` with these setups, the first of which has to match. Returns
// whether that's approved, and then cuts them in.
fn check_retake(crew: Crew, edit cut: List<ModelSetup>, first: Int, retaken: [ModelSetup]) -> Bool {
  Crew { ani, sue, .. } = crew
  opened = sue.post("/shots/duet/retakes", span(first, first + retaken.size - 1))
  path = "/shots/duet/retakes/{opened.int_at("retake")}"
  var differs_at: Int? = none, expected = List<Text>()
  for i, setup in retaken {
    expect ani.post("{path}/frames", frame_json(first + i, setup)).status() == 201
    if differs_at is none {
      expected = expected_swaps(cut[first - 1 + i], setup, retaken[..i + 1])
      if not expected.is_empty() { differs_at = first + i }
    }

    shown = json.parse(ani.get(path).body)
    expect shown.at("differs_at").opt_int() == differs_at
    expect shown.at("differences").list(f: it => Text(it.json())).sorted() == expected
  }

  reply = sue.post("{path}/approve", "")
  if differs_at is some(number) {
    expect is_refused(reply, 409, "continuity_mismatch") and reply.int_at("frame") == number
    expect reply.json_at("differences") == sue.get(path).json_at("differences")
    expect sue.post("{path}/cancel", "").status() == 200
    return false
  }

  expect reply.status() == 200
  for i, setup in retaken { cut[first - 1 + i] = setup }
  true
}

// The slips in a shot's second and third frames.
type LaterSlips = [Slips; 2]
type LaterAttempts = List<LaterSlips> where it.size <= 6

test "a retake's later frames keep its own set and puppets, or those that they replace" (
  first: LaterSlips,
  attempts: LaterAttempts,
) with scenarios {
  set_time_limit(2m)
  with_server(() => {
    var cut = [ModelSetup {}] + first.map(slips => ModelSetup {}.after(slips))
    crew = film_duet(cut)
    for slips in attempts {
      retaken = [cut[0], cut[1].after(slips[0]), cut[2].after(slips[1])]
      _ = check_retake(crew, edit cut, 1, retaken)
    }
  })
}

// ## Mending a shot

// These are the slips that a retake's later frames are judged by.
type Mixup = other_set | add_or_drop(Who) | look_alike(Who)
type Mixups = List<Mixup> where it.size <= 2

fn ModelSetup.with_mixups(self, mixups: [Mixup]) -> ModelSetup {
  @after(mixups.map(mixup => match mixup {
    :other_set => Slip.other_set
    :add_or_drop(who) => :add_or_drop(who)
    :look_alike(who) => :look_alike(who)
  }))
}

// What a later frame of a retake is set up from.
type Source = frame_before | first_frame | replaced_frame

type Start = Int where 1 <= it <= 2
data Mending { first: Start, later: [(Source, Mixup?); 3] }
type Mendings = List<Mending> where it.size <= 4

test "whatever slips a shot has, and however they're retaken, a steady retake mends them all" (
  slips: [Mixups; 5],
  attempts: Mendings,
) with scenarios {
  set_time_limit(2m)
  with_server(() => {
    var cut = slips.map(mixups => ModelSetup {}.with_mixups(mixups))
    crew = film_duet(cut)
    for Mending { first, later } in attempts {
      var retaken: List<ModelSetup> = [cut[first - 1]]
      for i, (source, mixup) in later {
        setup = match source {
          :frame_before => retaken[i]
          :first_frame => retaken[0]
          :replaced_frame => cut[first + i]
        }

        retaken.push(if mixup is some(it) { setup.with_mixups([it]) } else { setup })
      }

      _ = check_retake(crew, edit cut, first, retaken)
    }

    // The harm: a slip is in the film for good.
    steady = List.filled(cut.size, cut[0])
    expect check_retake(crew, edit cut, 1, steady)
  })
}
