// The routes for logging and approving a shot's frames.
import error
import json { Json }
import settings
import time { Date }
import zone { Zone }
import server/http { Request, Response, SignedIn }
import server/verbs { Verbs }
import ./access
import ./continuity { Setup }
import ./film { Approval, Frame, FrameNumber, original, RetakeNumber, Span, TakeNumber }
import ./pages { Page, Wanted }
import ./refusals
import ./state { database, FrameKey, State }
import ./tags { Tag }

pub fn add_routes(edit router: http.Router<Text>) {
  router.read("GET /shots/:name/frames", list)
  router.read("GET /shots/:name/original-frames", list_original)
  router.read("GET /shots/:name/frames/:number", show)
  router.write("POST /shots/:name/frames", log_original)
  router.read("GET /shots/:name/retakes/:retake/frames", list_retake)
  router.write("POST /shots/:name/retakes/:retake/frames", log_retake)
  router.write("POST /shots/:name/approve", approve)

  // A hold may save 240 of the largest setup in one change, which is past the usual limits.
  router.with(http.Options { cpu: 30s, memory: 512 << 20 }, group => {
    group.write("POST /shots/:name/hold", hold_original)
    group.write("POST /shots/:name/retakes/:retake/hold", hold_retake)
  })
}

data FrameReply is Json {
  number: FrameNumber,
  retake: RetakeNumber?,
  setup: Setup,
  animator: Text,
  logged_at: Moment,
  approved_by: Text?,
  approved_at: Moment?,
}

fn reply_for(state: State, name: Tag, take_number: TakeNumber, number: FrameNumber) -> FrameReply {
  Frame { setup, animator, logged_at, .. } =
    error.found(state.frames.get((name, take_number, number)))
  approval = if take_number == state.take_in_use(name, number) {
    state.approvals.get((name, number))
  } else {
    none
  }

  FrameReply {
    number,
    retake: RetakeNumber.of(take_number),
    setup,
    animator,
    logged_at,
    approved_by: approval?.supervisor,
    approved_at: approval?.approved_at,
  }
}

fn page_of_take(
  state: State,
  name: Tag,
  take_number: TakeNumber,
  wanted: Wanted,
) -> Page<FrameReply> {
  rows = state.frames.all().under((name, take_number))
  Page(
    rows.page(
      wanted.cursor,
      wanted.limit,
      ((_, _, number), _) => reply_for(state, name, take_number, number),
    )
  )
}

// Lists the shot as it now stands.
fn list(_: SignedIn<Text>, request: Request, name: Tag, wanted: Wanted) -> Page<FrameReply> {
  database.read(request, state => {
    if not state.shots.has(name) { fail error.not_found() }
    rows = state.frames.all().under((name, original))
    Page(rows.page(wanted.cursor, wanted.limit, ((_, _, number), _) => {
      reply_for(state, name, state.take_in_use(name, number), number)
    }))
  })
}

fn list_original(
  _: SignedIn<Text>,
  request: Request,
  name: Tag,
  wanted: Wanted,
) -> Page<FrameReply> {
  database.read(request, state => {
    if not state.shots.has(name) { fail error.not_found() }
    page_of_take(state, name, original, wanted)
  })
}

fn list_retake(
  _: SignedIn<Text>,
  request: Request,
  name: Tag,
  retake: RetakeNumber,
  wanted: Wanted,
) -> Page<FrameReply> {
  database.read(request, state => {
    if not state.retakes.has((name, retake)) { fail error.not_found() }
    page_of_take(state, name, retake, wanted)
  })
}

fn show(_: SignedIn<Text>, request: Request, name: Tag, number: FrameNumber) -> FrameReply {
  database.read(request, state => reply_for(state, name, state.take_in_use(name, number), number))
}

// The animator gives the number, so that a frame that's sent twice or skipped is noticed.
data NewFrame is Json { number: FrameNumber, setup: Setup }

fn log_original(caller: SignedIn<Text>, request: Request, name: Tag, new: NewFrame) -> Response {
  log(caller, request, name, original, new)
}

fn log_retake(
  caller: SignedIn<Text>,
  request: Request,
  name: Tag,
  retake: RetakeNumber,
  new: NewFrame,
) -> Response {
  log(caller, request, name, retake, new)
}

fn log(
  caller: SignedIn<Text>,
  request: Request,
  name: Tag,
  take_number: TakeNumber,
  new: NewFrame,
) -> Response {
  studio_zone = settings.Given<Zone>.get()
  database.write(request, caller, (state, tx) => {
    access.permit(state, tx, :log_frames)
    require_next(state, name, take_number, new.number)
    day = studio_zone.to_local(tx.now).date
    frame = Frame { setup: new.setup, animator: tx.user_id, logged_at: tx.now, day }
    if refusal_to_film(state, name, frame) is some(refusal) { return refusal }

    state.frames.insert((name, take_number, new.number), frame)
    http.json_of(201, reply_for(state, name, take_number, new.number))
  })
}

const longest_hold = 240

fn hold_original(caller: SignedIn<Text>, request: Request, name: Tag, span: Span) -> Response {
  hold(caller, request, name, original, span)
}

fn hold_retake(
  caller: SignedIn<Text>,
  request: Request,
  name: Tag,
  retake: RetakeNumber,
  span: Span,
) -> Response {
  hold(caller, request, name, retake, span)
}

// Logs the frames in `span`, all with the setup of the one before them.
fn hold(
  caller: SignedIn<Text>,
  request: Request,
  name: Tag,
  take_number: TakeNumber,
  span: Span,
) -> Response {
  frame_count = span.last - span.first + 1
  error.check(frame_count <= longest_hold, "a hold can't have more than {longest_hold} frames")

  studio_zone = settings.Given<Zone>.get()
  database.write(request, caller, (state, tx) => {
    access.permit(state, tx, :log_frames)
    day = studio_zone.to_local(tx.now).date
    log_held(edit state, name, take_number, span, tx.user_id, tx.now, day)
  })
}

fn log_held(
  edit state: State,
  name: Tag,
  take_number: TakeNumber,
  span: Span,
  animator: Text,
  now: Moment,
  day: Date,
) -> Response {
  // It logs all of these frames with exactly the setup that they repeat, and does nothing else. Or
  // it's refused, and changes nothing.
  claim if succeeds and result.status == 201 {
    repeated_frame(old state, name, take_number, span.first) is some(Frame { setup, .. })
      and only_adds(old state, state, name, take_number, span.first, span.last, Frame {
        setup,
        animator,
        logged_at: now,
        day,
      })
  } else {
    identical(state, old state)
  }

  // It leaves no gap in the take.
  claim if succeeds and result.status == 201 {
    every previous: FrameNumber {
      if span.first - 1 <= previous < span.last {
        state.frames.row((name, take_number, previous)) is not none
      }
    }
  }

  // The harms: a frame that no supervisor has seen passes as approved, or the film jumps in a hold.
  claim if (old state).is_valid() and succeeds and result.status == 201 {
    every number: FrameNumber {
      if span.first <= number <= span.last {
        state.approvals.row((name, number))?.take_number != take_number
          and if take_number == original {
            FrameNumber.of(number - 1) is some(previous)
              and state.frame_in_use(name, previous) is some(before)
              and state.frame_in_use(name, number) is some(held)
              and identical(held.setup, before.setup)
          }
      }
    }
  }

  require_next(state, name, take_number, span.first)
  setup = setup_before(state, name, take_number, span.first)
    else fail error.conflict("there's no frame to hold yet", code: "not_logged")
  require_within(span_of_take(state, name, take_number), span.last)

  // The setup is filmed again today, and its items may have been released or retired since.
  frame = Frame { setup, animator, logged_at: now, day }
  if refusal_to_film(state, name, frame) is some(refusal) { return refusal }

  insert_copies(edit state, name, take_number, span, frame)
  http.json_of(201, reply_for(state, name, take_number, span.last))
}

fn insert_copies(edit state: State, name: Tag, take_number: TakeNumber, span: Span, frame: Frame) {
  claim only_adds(old state, state, name, take_number, span.first, span.last, frame)

  for number in span.first..span.last + 1 {
    state.frames.insert((name, take_number, number), frame)
  }
}

// A retake goes on from its own frames, and the shot from those that are now in use.
fn setup_before(state: State, name: Tag, take_number: TakeNumber, number: FrameNumber) -> Setup? {
  previous = try FrameNumber.of(number - 1)
  source = if take_number == original { state.take_in_use(name, previous) } else { take_number }
  state.frames.get((name, source, previous))?.setup
}

// Returns the frames that this take may have. It fails if the take can't be filmed any more.
fn span_of_take(state: State, name: Tag, take_number: TakeNumber) -> Span {
  if RetakeNumber.of(take_number) is some(retake) { return state.span_of_open_retake(name, retake) }
  _ = state.active_shot(name)
  film.longest_shot
}

// Fails unless this is the frame that the take needs next.
fn require_next(state: State, name: Tag, take_number: TakeNumber, number: FrameNumber) {
  span = span_of_take(state, name, take_number)
  latest = state.frames.all().under((name, take_number)).reversed().limit(1).keys()
  next = if latest.first() is some((_, _, logged)) { logged + 1 } else { span.first }
  require_within(span, next)
  if number != next {
    fail error.conflict("the next frame is {next}", code: "wrong_frame")
  }
}

fn require_within(span: Span, number: Int) {
  if not span.has(number) {
    fail error.conflict("frame {span.last} was the last", code: "no_more_frames")
  }
}

// Says why the shot can't film this frame's items on its day, by failing or with a refusal.
fn refusal_to_film(state: State, name: Tag, frame: Frame) -> Response? {
  if not state.is_scheduled(name, frame.day) {
    fail error.conflict("the shot isn't scheduled for today", code: "not_scheduled")
  }

  wrong = state.wrong_items(frame.setup)
  if not wrong.is_empty() { return refusals.wrong_items(wrong) }

  unreserved = state.unreserved_items(name, frame)
  if not unreserved.is_empty() { return refusals.not_reserved(unreserved) }

  retired = state.retired_among(frame.items())
  if not retired.is_empty() { return refusals.item_retired(retired) }

  none
}

fn approve(caller: SignedIn<Text>, request: Request, name: Tag, span: Span) -> Response {
  database.write(request, caller, (state, tx) => {
    access.permit(state, tx, :approve)
    _ = state.active_shot(name)
    state.require_logged(name, original, span)
    state.require_no_open_retake(name, span)
    film.approve(edit state.approvals, name, span, Approval {
      take_number: original,
      supervisor: tx.user_id,
      approved_at: tx.now,
    })

    http.empty(204)
  })
}

// ## What a hold has to do

// The frame that a hold has to repeat, if it begins at `first`.
spec fn repeated_frame(
  state: State,
  name: Tag,
  take_number: TakeNumber,
  first: FrameNumber,
) -> Frame? {
  previous = FrameNumber.of(first - 1) else return none
  match RetakeNumber.of(take_number) {
    some(retake) => state.frames.row((name, retake, previous))
    none => state.frame_in_use(name, previous)
  }
}

// The take has gained this frame under each number from `first` to `last`, and that's all.
spec fn only_adds(
  before: State,
  after: State,
  name: Tag,
  take_number: TakeNumber,
  first: Int,
  last: Int,
  frame: Frame,
) -> Bool {
  identical(after, State { ..before, frames: after.frames }) and every key: FrameKey {
    if key.0 == name and key.1 == take_number and first <= key.2 <= last {
      before.frames.row(key) is none and identical(after.frames.row(key), some(frame))
    } else {
      identical(after.frames.row(key), before.frames.row(key))
    }
  }
}
