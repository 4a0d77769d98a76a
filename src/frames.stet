// The routes for reading a shot's frames, and for logging them one at a time.
import error
import json { Json }
import server/http { Request, Response, SignedIn }
import server/verbs { Verbs }
import ./access
import ./continuity { Setup }
import ./film { Frame, FrameNumber, original, RetakeNumber, TakeNumber }
import ./filming { refusal_to_film, require_next, studio_day }
import ./frame_reply { FrameReply, reply_for }
import ./pages { Page, Wanted }
import ./state { database, State }
import ./tags { Tag }

pub fn add_routes(edit router: http.Router<Text>) {
  router.read("GET /shots/:name/frames", list)
  router.read("GET /shots/:name/original-frames", list_original)
  router.read("GET /shots/:name/frames/:number", show)
  router.write("POST /shots/:name/frames", log_original)
  router.read("GET /shots/:name/retakes/:retake/frames", list_retake)
  router.write("POST /shots/:name/retakes/:retake/frames", log_retake)
}

fn page_of_take(
  state: State,
  name: Tag,
  take_number: TakeNumber,
  wanted: Wanted,
) -> Page<FrameReply> {
  rows = state.frames.all().under((name, take_number))
  Page(
    rows.page(
      wanted.cursor,
      wanted.limit,
      ((_, _, number), _) => reply_for(state, name, take_number, number),
    )
  )
}

// Lists the shot as it now stands.
fn list(_: SignedIn<Text>, request: Request, name: Tag, wanted: Wanted) -> Page<FrameReply> {
  database.read(request, state => {
    if not state.shots.has(name) { fail error.not_found() }
    rows = state.frames.all().under((name, original))
    Page(rows.page(wanted.cursor, wanted.limit, ((_, _, number), _) => {
      reply_for(state, name, state.take_in_use(name, number), number)
    }))
  })
}

fn list_original(
  _: SignedIn<Text>,
  request: Request,
  name: Tag,
  wanted: Wanted,
) -> Page<FrameReply> {
  database.read(request, state => {
    if not state.shots.has(name) { fail error.not_found() }
    page_of_take(state, name, original, wanted)
  })
}

fn list_retake(
  _: SignedIn<Text>,
  request: Request,
  name: Tag,
  retake: RetakeNumber,
  wanted: Wanted,
) -> Page<FrameReply> {
  database.read(request, state => {
    if not state.retakes.has((name, retake)) { fail error.not_found() }
    page_of_take(state, name, retake, wanted)
  })
}

fn show(_: SignedIn<Text>, request: Request, name: Tag, number: FrameNumber) -> FrameReply {
  database.read(request, state => reply_for(state, name, state.take_in_use(name, number), number))
}

// The animator gives the number, so that a frame that's sent twice or skipped is noticed.
data NewFrame is Json { number: FrameNumber, setup: Setup }

fn log_original(caller: SignedIn<Text>, request: Request, name: Tag, new: NewFrame) -> Response {
  log(caller, request, name, original, new)
}

fn log_retake(
  caller: SignedIn<Text>,
  request: Request,
  name: Tag,
  retake: RetakeNumber,
  new: NewFrame,
) -> Response {
  log(caller, request, name, retake, new)
}

fn log(
  caller: SignedIn<Text>,
  request: Request,
  name: Tag,
  take_number: TakeNumber,
  new: NewFrame,
) -> Response {
  database.write(request, caller, (state, tx) => {
    access.permit(state, tx, :log_frames)
    require_next(state, name, take_number, new.number)
    day = studio_day(tx.now)
    frame = Frame { setup: new.setup, animator: tx.user_id, logged_at: tx.now, day }
    if refusal_to_film(state, name, frame) is some(refusal) { return refusal }

    state.frames.insert((name, take_number, new.number), frame)
    http.json_of(201, reply_for(state, name, take_number, new.number))
  })
}
