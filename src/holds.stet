// The routes for holding a pose, which logs the same setup for several frames.
import error
import json { Json }
import time { Date }
import server/http { Request, Response, SignedIn }
import server/verbs { Verbs }
import ./access
import ./continuity { Setup }
import ./film { Frame, FrameNumber, original, RetakeNumber, TakeNumber }
import ./filming { refusal_to_film, require_next, require_within, span_of_take, studio_day }
import ./frame_reply { reply_for }
import ./state { database, FrameKey, State }
import ./tags { Tag }

pub fn add_routes(edit router: http.Router<Text>) {
  // A hold may save 240 of the largest setup in one change, which is past the usual limits.
  router.with(http.Options { cpu: 30s, memory: 512 << 20 }, group => {
    group.write("POST /shots/:name/hold", hold_original)
    group.write("POST /shots/:name/retakes/:retake/hold", hold_retake)
  })
}

// The frames to log, all with the setup of the one before them. Each is stored in full while other
// changes wait, so a hold has a limit, which the time and memory above are sized for.
// This isn't a narrowed `Span`, because a body of that kind is refused without its message.
data Hold { first: FrameNumber, last: FrameNumber }
  where first <= last, "can't end before it begins",
    last - first + 1 <= 240, "a hold can't have more than 240 frames"

Hold is Json

fn hold_original(caller: SignedIn<Text>, request: Request, name: Tag, hold: Hold) -> Response {
  hold_in_take(caller, request, name, original, hold)
}

fn hold_retake(
  caller: SignedIn<Text>,
  request: Request,
  name: Tag,
  retake: RetakeNumber,
  hold: Hold,
) -> Response {
  hold_in_take(caller, request, name, retake, hold)
}

fn hold_in_take(
  caller: SignedIn<Text>,
  request: Request,
  name: Tag,
  take_number: TakeNumber,
  hold: Hold,
) -> Response {
  database.write(request, caller, (state, tx) => {
    access.permit(state, tx, :log_frames)
    day = studio_day(tx.now)
    log_held(edit state, name, take_number, hold, tx.user_id, tx.now, day)
  })
}

fn log_held(
  edit state: State,
  name: Tag,
  take_number: TakeNumber,
  hold: Hold,
  animator: Text,
  now: Moment,
  day: Date,
) -> Response {
  // It logs all of these frames with exactly the setup that they repeat, and does nothing else. Or
  // it's refused, and changes nothing.
  claim if succeeds and result.status == 201 {
    repeated_frame(old state, name, take_number, hold.first) is some(Frame { setup, .. })
      and only_adds(old state, state, name, take_number, hold.first, hold.last, Frame {
        setup,
        animator,
        logged_at: now,
        day,
      })
  } else {
    identical(state, old state)
  }

  // It leaves no gap in the take.
  claim if succeeds and result.status == 201 {
    every previous: FrameNumber {
      if hold.first - 1 <= previous < hold.last {
        state.frames.row((name, take_number, previous)) is not none
      }
    }
  }

  // The harms: a frame that no supervisor has seen passes as approved, or the film jumps in a hold.
  claim if (old state).is_valid() and succeeds and result.status == 201 {
    every number: FrameNumber {
      if hold.first <= number <= hold.last {
        state.approvals.row((name, number))?.take_number != take_number
          and if take_number == original {
            FrameNumber.of(number - 1) is some(previous)
              and state.frame_in_use(name, previous) is some(before)
              and state.frame_in_use(name, number) is some(held)
              and identical(held.setup, before.setup)
          }
      }
    }
  }

  require_next(state, name, take_number, hold.first)
  setup = setup_before(state, name, take_number, hold.first)
    else fail error.conflict("there's no frame to hold yet", code: "not_logged")
  require_within(span_of_take(state, name, take_number), hold.last)

  // The setup is filmed again today, and its items may have been released or retired since.
  frame = Frame { setup, animator, logged_at: now, day }
  if refusal_to_film(state, name, frame) is some(refusal) { return refusal }

  insert_copies(edit state, name, take_number, hold, frame)
  http.json_of(201, reply_for(state, name, take_number, hold.last))
}

fn insert_copies(edit state: State, name: Tag, take_number: TakeNumber, hold: Hold, frame: Frame) {
  claim only_adds(old state, state, name, take_number, hold.first, hold.last, frame)

  for number in hold.first..hold.last + 1 {
    state.frames.insert((name, take_number, number), frame)
  }
}

// A retake goes on from its own frames, and the shot from those that are now in use.
fn setup_before(state: State, name: Tag, take_number: TakeNumber, number: FrameNumber) -> Setup? {
  previous = try FrameNumber.of(number - 1)
  source = if take_number == original { state.take_in_use(name, previous) } else { take_number }
  state.frames.get((name, source, previous))?.setup
}

// ## What a hold has to do

// The frame that a hold has to repeat, if it begins at `first`.
spec fn repeated_frame(
  state: State,
  name: Tag,
  take_number: TakeNumber,
  first: FrameNumber,
) -> Frame? {
  previous = FrameNumber.of(first - 1) else return none
  match RetakeNumber.of(take_number) {
    some(retake) => state.frames.row((name, retake, previous))
    none => state.frame_in_use(name, previous)
  }
}

// The take has gained this frame under each number from `first` to `last`, and that's all.
spec fn only_adds(
  before: State,
  after: State,
  name: Tag,
  take_number: TakeNumber,
  first: Int,
  last: Int,
  frame: Frame,
) -> Bool {
  identical(after, State { ..before, frames: after.frames }) and every key: FrameKey {
    if key.0 == name and key.1 == take_number and first <= key.2 <= last {
      before.frames.row(key) is none and identical(after.frames.row(key), some(frame))
    } else {
      identical(after.frames.row(key), before.frames.row(key))
    }
  }
}
