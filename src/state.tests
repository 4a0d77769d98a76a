// These tests break each rule in `State.rules` on purpose. The routes never do, so nothing else
// would notice if a rule were weakened or removed.
import ./continuity { Figure, Position }
import ./film { Approval }
import ./scenes { nth_day }
import ./schedule { BookingNumber, Dates, Run, Shot }

fn booking(first: Int, last: Int, items: [Tag]) -> Run {
  Run { dates: Dates { first: nth_day(first), last: nth_day(last) }, items: Set.of(items) }
}

fn shot(first: Int, last: Int, items: [Tag]) -> Shot { Shot { own: booking(first, last, items) } }

fn frame(set: Tag = "forest", day: Int = 1) -> Frame {
  Frame {
    setup: Setup { set, characters: Map() },
    animator: "ani",
    logged_at: Moment.epoch(),
    day: nth_day(day),
  }
}

const first_frame = Span { first: 1, last: 1 }

fn studio() -> State {
  var state = State {}
  state.people.insert("cora", Person { role: :coordinator, token_hash: "1" })
  state.people.insert("ani", Person { role: :animator, token_hash: "2" })
  state.people.insert("sue", Person { role: :supervisor, token_hash: "3" })
  for tag in ["forest", "cave"] {
    state.items.insert(tag, Item { kind: :set, character: none })
  }

  for tag in ["fox-1", "fox-2"] {
    state.items.insert(tag, Item { kind: :puppet, character: "fox" })
  }

  state.items.insert("fox-smile", Item { kind: :face, character: "fox" })
  state.shots.insert("chase", shot(1, 3, ["forest", "fox-1", "fox-2", "fox-smile"]))
  state.frames.insert(("chase", original, 1), frame())
  state.retakes.insert(("chase", 1), Retake { span: first_frame, status: :canceled })
  state.retakes.insert(("chase", 2), Retake { span: first_frame, status: :open })
  state
}

// Returns the name of the rule that this edit breaks, or "" if it's allowed.
fn broken_rule(before: State, user_id: Str, make_edit: fn(edit State)) -> Text {
  var after = copy before, tx = saved_state.fake_tx(user_id, Moment.epoch())
  make_edit(edit after)
  saved_state.run_rules(before, after, edit tx)
  if tx.broken_rule is some(broken) { "{broken.text()}" } else { "" }
}

test "only the admin hands out tokens" {
  person = Person { role: :supervisor, token_hash: "4" }
  expect broken_rule(studio(), admin_id, state => state.people.insert("sam", person)) == ""
  expect broken_rule(
    studio(),
    each("cora", "ani", "sue", ""),
    state => state.people.insert("sam", person),
  ) == "only the admin hands out tokens"
}

test "a person keeps their name and role" {
  rule = "a person keeps their name and role"
  revoked = Person { role: :animator, token_hash: none }
  promoted = Person { role: :supervisor, token_hash: "2" }
  expect broken_rule(studio(), admin_id, state => state.people.put("ani", revoked)) == ""
  expect broken_rule(studio(), admin_id, state => state.people.put("ani", promoted)) == rule
  expect broken_rule(studio(), admin_id, state => state.people.remove("ani")) == rule
}

test "only a coordinator changes the stock or a shot" {
  barn = Item { kind: :set, character: none }
  expect broken_rule(studio(), "cora", state => state.items.insert("barn", barn)) == ""
  expect broken_rule(
    studio(),
    each("ani", "sue", admin_id),
    state => state.items.insert("barn", barn),
  ) == "only a coordinator changes the stock or a shot"
  expect broken_rule(studio(), "ani", state => state.shots.put("chase", shot(1, 9, [])))
    == "only a coordinator changes the stock or a shot"
}

test "no item is in two shots at once" {
  rule = "no item is in two shots at once"
  expect broken_rule(studio(), "cora", state => state.shots.put("nap", shot(4, 5, ["fox-1"]))) == ""
  expect broken_rule(studio(), "cora", state => state.shots.put("nap", shot(3, 5, ["fox-1"])))
    == rule
  expect broken_rule(studio(), "cora", state => {
    state.shots.put("nap", shot(7, 7, ["fox-1"]))
    state.shots.put("dream", shot(7, 7, ["fox-1"]))
  }) == rule
}

// A studio in which "chase" has also booked the cave for days 10 to 12.
fn booked_studio() -> State {
  var state = studio()
  state.shots.insert("nap", shot(4, 5, []))
  book(edit state, "chase", booking(10, 12, ["cave"]))
  state
}

fn book(edit state: State, name: Tag, run: Run) {
  expect state.shots.update(name, it => { it.bookings_made += 1 })
  state.bookings.insert((name, state.bookings_made(name)), run)
}

// Returns the rule that's broken by adding this booking.
fn add_booking(before: State, name: Tag, run: Run) -> Text {
  broken_rule(before, "cora", state => book(edit state, name, run))
}

test "no item is in two shots at once by way of a booking" {
  rule = "no item is in two shots at once"
  before = booked_studio()
  expect add_booking(before, "nap", booking(4, 9, ["cave", "fox-1"])) == ""
  expect add_booking(before, "chase", booking(1, 12, ["cave", "fox-1"])) == ""
  expect add_booking(before, "nap", booking(3, 9, ["fox-1"])) == rule
  expect add_booking(before, "nap", booking(4, 10, ["cave"])) == rule
  expect broken_rule(before, "cora", state => state.shots.put("nap", shot(12, 13, ["cave"])))
    == rule
}

test "only a coordinator changes a booking" {
  expect broken_rule(
    booked_studio(),
    each("ani", "sue", admin_id),
    state => state.bookings.remove(("chase", 1)),
  ) == "only a coordinator changes the stock or a shot"
}

test "a booking's number isn't used again" {
  rule = "a booking's number isn't used again"
  var before = booked_studio()
  before.bookings.remove(("chase", 1))
  run = booking(10, 12, ["cave"])
  expect add_booking(before, "chase", run) == ""

  // The first has been used, and the second would be given out again if the shot didn't count it.
  number: BookingNumber = each(1, 2)
  expect broken_rule(before, "cora", state => state.bookings.insert(("chase", number), run)) == rule
  expect broken_rule(before, "cora", state => state.shots.put("chase", shot(1, 3, []))) == rule
}

fn cancel_in_place(edit state: State, name: Tag) {
  expect state.shots.update(name, it => {
    it = Shot { ..it, own: Run { ..it.own, items: Set() }, is_canceled: true }
  })
}

fn move_or_remove_booking(edit state: State, is_moved: Bool) {
  if is_moved {
    state.bookings.put(("chase", 1), booking(20, 21, ["cave"]))
  } else {
    state.bookings.remove(("chase", 1))
  }
}

test "a booking stays until it's itself moved or removed, or its shot is canceled" {
  rule = "a booking stays until it's itself moved or removed, or its shot is canceled"
  var before = booked_studio()
  book(edit before, "chase", booking(14, 14, ["cave"]))
  expect broken_rule(before, "cora", state => state.bookings.put(("chase", 1), booking(10, 12, [
    "fox-1",
  ]))) == rule

  is_moved = each(false, true)
  expect broken_rule(before, "cora", state => move_or_remove_booking(edit state, is_moved)) == ""
  for other_edit in 0..4 {
    expect broken_rule(before, "cora", state => {
      move_or_remove_booking(edit state, is_moved)
      match other_edit {
        0 => expect state.shots.update("chase", it => { it.own.items.clear() })
        1 => retire(edit state, "fox-1")
        2 => state.bookings.remove(("chase", 2))
        else => cancel_in_place(edit state, "nap")
      }
    }) == rule
  }
}

test "only a shot that isn't canceled has bookings" {
  rule = "only a shot that isn't canceled has bookings"
  var state = booked_studio()
  expect broken_rule(state, "cora", after => cancel_in_place(edit after, "chase")) == rule
  expect broken_rule(state, "cora", after => {
    cancel_in_place(edit after, "chase")
    after.bookings.remove(("chase", 1))
  }) == ""

  cancel_in_place(edit state, "nap")
  expect add_booking(state, "nap", booking(20, 21, ["cave"])) == rule
}

fn retire(edit state: State, tag: Tag) {
  expect state.items.update(tag, item => { item.is_retired = true })
}

test "a reserved item is in the stock, and stays the same object" {
  rule = "a reserved item is in the stock, and stays the same object"
  expect broken_rule(studio(), "cora", state => state.shots.put("nap", shot(4, 5, ["cave"]))) == ""
  expect broken_rule(studio(), "cora", state => state.shots.put("nap", shot(4, 5, [
    "cave", "moon",
  ]))) == rule

  owl = Item { kind: :puppet, character: "owl" }
  expect broken_rule(studio(), "cora", state => state.items.remove("cave")) == ""
  expect broken_rule(studio(), "cora", state => state.items.remove("fox-2")) == rule
  expect broken_rule(studio(), "cora", state => state.items.put("fox-2", owl)) == rule
  expect broken_rule(studio(), "cora", state => retire(edit state, "fox-2")) == ""
}

test "a booked item is in the stock, and stays the same object" {
  rule = "a reserved item is in the stock, and stays the same object"
  before = booked_studio()
  owl = Item { kind: :puppet, character: "owl" }
  expect add_booking(before, "nap", booking(4, 5, ["cave", "moon"])) == rule
  expect broken_rule(before, "cora", state => state.items.remove("cave")) == rule
  expect broken_rule(before, "cora", state => state.items.put("cave", owl)) == rule
  expect broken_rule(before, "cora", state => retire(edit state, "cave")) == ""
}

// Returns the rule that's broken by logging this as the second frame.
fn log_frame(user_id: Str, new: Frame) -> Text {
  broken_rule(studio(), user_id, state => state.frames.insert(("chase", original, 2), new))
}

test "only an animator logs a frame, under their own name" {
  rule = "only an animator logs a frame, under their own name"
  expect log_frame("ani", frame()) == ""
  expect log_frame("sue", Frame { ..frame(), animator: "sue" }) == rule
  expect log_frame("ani", Frame { ..frame(), animator: "sue" }) == rule
}

test "a logged frame never changes" {
  rule = "a logged frame never changes"
  expect broken_rule(
    studio(),
    "ani",
    state => state.frames.put(("chase", original, 1), frame(day: 2)),
  ) == rule
  expect broken_rule(studio(), "ani", state => state.frames.remove(("chase", original, 1))) == rule
}

test "a frame uses only what its shot has reserved for that day" {
  rule = "a frame uses only what its shot has reserved for that day"
  expect log_frame("ani", frame(day: 3)) == ""
  expect log_frame("ani", frame(day: 4)) == rule
  expect log_frame("ani", frame(set: "cave")) == rule
  expect log_frame("ani", frame_of("fox", "fox-3", "fox-smile")) == rule
  expect log_frame("ani", frame_of("fox", "fox-1", "fox-frown")) == rule
  expect broken_rule(studio(), "ani", state => state.frames.insert(("nap", original, 1), frame()))
    == rule

  var postponed = studio()
  postponed.shots.put("chase", shot(2, 3, ["forest"]))
  expect log_in_take(postponed, original, 2) == rule
}

test "a frame uses a booked item only on the days that its own shot booked" {
  rule = "a frame uses only what its shot has reserved for that day"
  var before = booked_studio()
  book(edit before, "nap", booking(13, 13, ["cave"]))
  (filmed, broken) = each(
    (frame("cave", 10), ""),
    (frame("cave", 12), ""),
    (frame("cave", 3), rule),
    (frame("cave", 13), rule),
    (frame("forest", 10), rule),
  )
  expect broken_rule(before, "ani", state => state.frames.insert(("chase", original, 2), filmed))
    == broken
}

test "each of the frames that are logged at once uses only what its shot has for its day" {
  rule = "a frame uses only what its shot has reserved for that day"
  (good, bad) = (frame(), each(frame(day: 4), frame(set: "cave")))
  for (logged, broken) in [
    ([good, good, good], ""),
    ([bad, bad, bad], rule),
    ([bad, good, good], rule),
    ([good, bad, good], rule),
    ([good, good, bad], rule),
  ] {
    expect broken_rule(studio(), "ani", state => {
      for i, new in logged { state.frames.insert(("chase", original, i + 2), new) }
    }) == broken
  }

  // It's no excuse that an earlier change logged the very same frame.
  var before = studio()
  before.frames.put(("chase", original, 1), bad)
  expect broken_rule(before, "ani", state => state.frames.insert(("chase", original, 2), bad))
    == rule
}

// A frame in the forest, with just this character.
fn frame_of(character: Tag, puppet: Tag, face: Tag) -> Frame {
  position = Position { x: 0, y: 0, z: 0 }
  figure = Figure { puppet, face, position, facing: 0, pose: Map.of_pairs([("head", 0)]) }
  Frame {
    ..frame(),
    setup: Setup { set: "forest", characters: Map.of_pairs([(character, figure)]) },
  }
}

test "a frame uses each item as what it is" {
  rule = "a frame uses each item as what it is"
  expect log_frame("ani", frame_of("fox", "fox-2", "fox-smile")) == ""
  expect log_frame("ani", frame_of("owl", "fox-2", "fox-smile")) == rule
  expect log_frame("ani", frame_of("fox", "fox-smile", "fox-smile")) == rule
  expect log_frame("ani", frame_of("fox", "fox-1", "fox-2")) == rule
  expect log_frame("ani", frame(set: "fox-1")) == rule
}

test "a retired item isn't newly reserved or filmed" {
  rule = "a retired item isn't newly reserved or filmed"
  tag: Tag = each("forest", "fox-1", "fox-smile")
  var before = studio()
  before.shots.insert("nap", shot(7, 7, []))
  retire(edit before, tag)
  for (name, saved, broken) in [
    (Tag("chase"), shot(1, 3, [tag, "cave"]), ""),
    ("chase", shot(2, 4, ["cave"]), ""),
    ("chase", shot(1, 4, [tag]), rule),
    ("nap", shot(7, 7, [tag]), rule),
    ("dream", shot(9, 9, [tag]), rule),
  ] {
    expect broken_rule(before, "cora", state => state.shots.put(name, saved)) == broken
  }

  key: FrameKey = each(("chase", original, 2), ("chase", 2, 1))
  filmed = frame_of("fox", "fox-1", "fox-smile")
  expect broken_rule(before, "ani", state => state.frames.insert(key, filmed)) == rule
}

test "a retired item isn't newly booked" {
  rule = "a retired item isn't newly reserved or filmed"
  var before = booked_studio()
  retire(edit before, "cave")
  expect add_booking(before, "chase", booking(20, 20, ["forest"])) == ""
  expect add_booking(before, "chase", booking(20, 20, ["forest", "cave"])) == rule
  expect broken_rule(before, "cora", state => move_or_remove_booking(edit state, true)) == rule
  expect broken_rule(before, "cora", state => move_or_remove_booking(edit state, false)) == ""
}

// Returns the rule that's broken by approving this frame in the name of `supervisor`.
fn approve(user_id: Str, supervisor: Str, number: FrameNumber) -> Text {
  approval = Approval { take_number: original, supervisor, approved_at: Moment.epoch() }
  broken_rule(studio(), user_id, state => state.approvals.put(("chase", number), approval))
}

test "an item that's been filmed stays in the stock as the same object" {
  rule = "an item that's been filmed stays in the stock as the same object"
  var filmed = studio()
  take_number: TakeNumber = each(1, 2)  // One retake is canceled, and the other is open.
  filmed.frames.insert(("chase", take_number, 1), frame_of("fox", "fox-1", "fox-smile"))
  filmed.shots.put("chase", shot(1, 3, []))
  expect broken_rule(filmed, "cora", state => state.items.remove("fox-2")) == ""

  tag: Tag = each("forest", "fox-1", "fox-smile")
  owl = Item { kind: :puppet, character: "owl" }
  expect broken_rule(filmed, "cora", state => state.items.remove(tag)) == rule
  expect broken_rule(filmed, "cora", state => state.items.put(tag, owl)) == rule
  expect broken_rule(filmed, "cora", state => retire(edit state, tag)) == ""
}

test "only a supervisor approves, and only a frame that's been logged" {
  rule = "only a supervisor approves, and only a frame that's been logged"
  expect approve("sue", "sue", 1) == ""
  expect approve("ani", "ani", 1) == rule
  expect approve("sue", "sam", 1) == rule
  expect approve("sue", "sue", 2) == rule

  // Nor can anyone take an approval back, which would put the original in a retake's place.
  var approved = retaken_in("forest")
  approve_retake(edit approved)
  expect broken_rule(approved, "sue", state => state.approvals.remove(("chase", 1))) == rule
}

test "a retake keeps its frames, and is closed only once" {
  rule = "a retake keeps its frames, and is closed only once"
  canceled = Retake { span: first_frame, status: :canceled }
  longer = Retake { span: Span { first: 1, last: 2 }, status: :open }
  expect broken_rule(studio(), "sue", state => state.retakes.put(("chase", 2), canceled)) == ""
  expect broken_rule(studio(), "sue", state => state.retakes.put(("chase", 2), longer)) == rule
  expect broken_rule(studio(), "sue", state => state.retakes.remove(("chase", 2))) == rule
  expect broken_rule(studio(), "sue", state => state.retakes.put(("chase", 1), Retake {
    ..canceled,
    status: :open,
  })) == rule
}

// A studio in which the frame for retake 2 has been filmed on this set.
fn retaken_in(set: Tag) -> State {
  var state = studio()
  state.frames.insert(("chase", 2, 1), frame(set))
  state
}

fn mark_approved(edit state: State) {
  state.retakes.put(("chase", 2), Retake { span: first_frame, status: :approved })
}

fn cut_in(edit state: State, take_number: TakeNumber, number: FrameNumber = 1) {
  state.approvals.put(("chase", number), Approval {
    take_number,
    supervisor: "sue",
    approved_at: Moment.epoch(),
  })
}

fn approve_retake(edit state: State) {
  mark_approved(edit state)
  cut_in(edit state, 2)
}

test "an approved retake begins with the recorded continuity" {
  rule = "an approved retake begins with the recorded continuity"
  expect broken_rule(retaken_in("forest"), "sue", approve_retake) == ""
  expect broken_rule(retaken_in("barn"), "sue", approve_retake) == rule
  expect broken_rule(studio(), "sue", mark_approved) == rule
  expect broken_rule(retaken_in("forest"), "ani", mark_approved).starts_with("only a supervisor")
}

test "a retake is compared with an earlier one's later frame, and never with its first" {
  rule = "an approved retake begins with the recorded continuity"
  (smile, frown) = (frame_of("fox", "fox-1", "fox-smile"), frame_of("fox", "fox-1", "fox-frown"))

  // The fox smiled in frame 2, and frowns there in retake 1, which began at `first`.
  (first, recorded, other) = each((FrameNumber(1), frown, smile), (2, smile, frown))
  for (retaken, broken) in [(recorded, ""), (other, rule)] {
    var state = long_retake([3, 4])
    state.frames.put(("chase", original, 2), smile)
    state.retakes.put(("chase", 1), Retake { span: Span { first, last: 2 }, status: :approved })
    state.frames.insert(("chase", 1, 2), frown)
    cut_in(edit state, 1, 2)
    state.frames.insert(("chase", 3, 2), retaken)
    expect approve_with(state, [2, 3, 4]) == broken
  }
}

test "a frame is replaced only by approving a retake of it" {
  rule = "a frame is replaced only by approving a retake of it"
  var state = retaken_in("forest")
  expect broken_rule(state, "sue", approve_retake) == ""
  expect broken_rule(state, "sue", after => cut_in(edit after, 2)) == rule

  cut_in(edit state, 2)
  expect broken_rule(state, "sue", after => cut_in(edit after, original)) == rule
}

const second_to_fourth = Span { first: 2, last: 4 }

// A studio with five frames, of which the second to the fourth are in the open retake 3. That has
// these frames so far.
fn long_retake(numbers: [FrameNumber]) -> State {
  var state = studio()
  for number in 2..=5 { state.frames.insert(("chase", original, number), frame()) }
  state.retakes.insert(("chase", 3), Retake { span: second_to_fourth, status: :open })
  for number in numbers { state.frames.insert(("chase", 3, number), frame()) }
  state
}

// Returns the rule that's broken by approving retake 3, and cutting in just these frames.
fn approve_with(before: State, numbers: [FrameNumber]) -> Text {
  broken_rule(before, "sue", state => {
    state.retakes.put(("chase", 3), Retake { span: second_to_fourth, status: :approved })
    for number in numbers { cut_in(edit state, 3, number) }
  })
}

test "an approved retake is cut in whole" {
  rule = "an approved retake is cut in whole"
  filmed = long_retake([2, 3, 4])
  expect approve_with(filmed, [2, 3, 4]) == ""
  expect approve_with(filmed, []) == rule
  expect approve_with(filmed, [3, 4]) == rule
  expect approve_with(filmed, [2, 4]) == rule
  expect approve_with(filmed, [2, 3]) == rule
  expect approve_with(long_retake([2, 3]), [2, 3]) == rule

  // The last frame has an approval, but it's the original's.
  var approved = copy filmed
  cut_in(edit approved, original, 4)
  expect approve_with(approved, [2, 3]) == rule
}

const swap_rule =
  "a frame that's replaced keeps its set and its puppets, or takes those its retake has kept"

test "a frame that's replaced can't take a set or a puppet that's new to its retake" {
  rule = swap_rule
  number: FrameNumber = each(3, 4)
  for (retaken, broken) in [
    (frame_of("fox", "fox-1", "fox-frown"), ""),
    (frame_of("owl", "owl-1", "owl-blink"), ""),
    (frame_of("fox", "fox-2", "fox-smile"), rule),
    (frame("cave"), rule),
  ] {
    var state = long_retake([2, 3, 4])
    state.frames.put(("chase", original, number), frame_of("fox", "fox-1", "fox-smile"))
    state.frames.put(("chase", 3, number), retaken)
    expect approve_with(state, [2, 3, 4]) == broken
  }
}

test "a frame that's replaced may take a set or a puppet that its retake has kept" {
  (right, wrong) = (frame_of("fox", "fox-1", "fox-smile"), frame_of("fox", "fox-2", "fox-smile"))
  for (originals, retaken, broken) in [
    ([right, wrong, wrong], [right, right, right], ""),
    ([right, frame("cave"), right], [right, right, right], ""),
    ([right, wrong, wrong], [right, wrong, right], swap_rule),
    ([right, wrong, wrong], [right, frame(), right], swap_rule),
    ([frame(), frame(), wrong], [frame(), right, right], swap_rule),
    ([right, frame("cave"), frame("cave")], [right, frame("cave"), right], swap_rule),
  ] {
    var state = long_retake([])
    for i, number in [FrameNumber(2), 3, 4] {
      state.frames.put(("chase", original, number), originals[i])
      state.frames.put(("chase", 3, number), retaken[i])
    }

    expect approve_with(state, [2, 3, 4]) == broken
  }
}

test "a retake's first frame has kept nothing yet" {
  // The frame in use is the first of retake 1, so it isn't the one that's recorded.
  var state = long_retake([2, 3, 4])
  state.retakes.put(("chase", 1), Retake { span: Span { first: 2, last: 2 }, status: :approved })
  state.frames.insert(("chase", 1, 2), frame("cave"))
  cut_in(edit state, 1, 2)
  expect approve_with(state, [2, 3, 4]) == swap_rule
}

test "a retake replaces no frame outside its span, and none once it's closed" {
  rule = "a frame is replaced only by approving a retake of it"
  expect approve_with(long_retake([1, 2, 3, 4]), [1, 2, 3, 4]) == rule
  expect approve_with(long_retake([2, 3, 4, 5]), [2, 3, 4, 5]) == rule

  var closed = retaken_in("forest")
  mark_approved(edit closed)
  expect broken_rule(closed, "sue", state => cut_in(edit state, 2)) == rule
}

fn log_in_take(before: State, take_number: TakeNumber, number: FrameNumber) -> Text {
  broken_rule(before, "ani", state => state.frames.insert(("chase", take_number, number), frame()))
}

test "a retake's frame is logged while it's open, and within its span" {
  rule = "a retake's frame is logged while it's open, and within its span"
  expect log_in_take(long_retake([]), 3, 2) == "" and log_in_take(long_retake([2, 3]), 3, 4) == ""
  expect log_in_take(long_retake([]), 3, 1) == rule
  expect log_in_take(long_retake([2, 3, 4]), 3, 5) == rule
  expect log_in_take(studio(), 9, 1) == rule

  var closed = studio()
  closed.retakes.put(("chase", 2), Retake { span: first_frame, status: each(:approved, :canceled) })
  expect log_in_take(closed, 2, 1) == rule
}

test "a take's frames are logged in order" {
  rule = "a take's frames are logged in order"
  expect log_in_take(studio(), original, 2) == "" and log_in_take(long_retake([2]), 3, 3) == ""
  expect log_in_take(studio(), original, 3) == rule
  expect log_in_take(long_retake([]), 3, 3) == rule
  expect log_in_take(long_retake([2]), 3, 4) == rule
}

fn cancel_retake(edit state: State) {
  state.retakes.put(("chase", 2), Retake { span: first_frame, status: :canceled })
}

// Returns the rule that's broken by opening a retake of these frames.
fn open_retake(before: State, user_id: Str, first: FrameNumber, last: FrameNumber) -> Text {
  retake = Retake { span: Span { first, last }, status: :open }
  broken_rule(before, user_id, state => state.retakes.insert(("chase", 4), retake))
}

test "only an animator or a supervisor opens or cancels a retake" {
  rule = "only an animator or a supervisor opens or cancels a retake"
  for user_id in ["ani", "sue"] { expect open_retake(long_retake([]), user_id, 5, 5) == "" }
  for user_id in ["cora", admin_id, ""] {
    expect open_retake(long_retake([]), user_id, 5, 5) == rule
    expect broken_rule(studio(), user_id, cancel_retake) == rule
  }
}

test "a retake is of frames that have been logged" {
  rule = "a retake is of frames that have been logged"
  expect open_retake(long_retake([]), "sue", 5, 6) == rule
  expect open_retake(long_retake([]), "sue", 6, 6) == rule
}

test "no two open retakes share a frame" {
  rule = "no two open retakes share a frame"
  var state = long_retake([])
  expect open_retake(state, "sue", 5, 5) == ""
  expect open_retake(state, "sue", 4, 5) == rule
  expect open_retake(state, "sue", 3, 3) == rule

  cancel_retake(edit state)
  expect open_retake(state, "sue", 1, 1) == ""
  expect open_retake(state, "sue", 1, 2) == rule
  expect open_retake(state, "sue", 1, 5) == rule

  // Neither of these was there before the change.
  expect broken_rule(state, "sue", after => {
    for retake in 4..=5 {
      after.retakes.insert(("chase", retake), Retake { span: first_frame, status: :open })
    }
  }) == rule
}

fn cancel_chase(edit state: State) {
  state.shots.put("chase", Shot { ..shot(1, 3, []), is_canceled: true })
}

test "canceling a shot is final" {
  rule = "canceling a shot is final"
  expect broken_rule(studio(), "cora", cancel_chase) == ""

  var canceled = studio()
  cancel_chase(edit canceled)
  moved = Shot { ..shot(4, 5, []), is_canceled: true }
  expect broken_rule(canceled, "cora", state => state.shots.put("chase", shot(1, 3, []))) == rule
  expect broken_rule(canceled, "cora", state => state.shots.put("chase", moved)) == rule
  expect broken_rule(canceled, "cora", state => state.shots.remove("chase")) == rule
}

test "nothing is logged, retaken or approved in a canceled shot" {
  rule = "nothing is logged, retaken or approved in a canceled shot"
  var canceled = long_retake([2, 3, 4])
  cancel_chase(edit canceled)
  expect approve_with(canceled, [2, 3, 4]) == rule
  expect broken_rule(canceled, "sue", state => cut_in(edit state, original, 5)) == rule
  expect open_retake(canceled, "sue", 5, 5) == rule
  expect broken_rule(canceled, "sue", cancel_retake) == rule

  // An earlier rule already stops a frame, since a canceled shot has no set.
  expect log_in_take(canceled, original, 6).starts_with("a frame uses only")
}

test "a shot that has frames is never removed" {
  var state = studio()
  state.shots.insert("chase-2", shot(4, 5, []))
  expect broken_rule(state, "cora", after => after.shots.remove("chase-2")) == ""
  expect broken_rule(state, "cora", after => after.shots.remove("chase"))
    == "a shot that has frames is never removed"
}
