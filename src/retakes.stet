// The routes for retaking part of a shot. judging.stet decides whether a retake may be approved.
import error
import json { Json }
import server/http { Request, Response, SignedIn }
import server/verbs { Verbs }
import ./access
import ./continuity { Difference, Setup }
import ./film { Approval, FrameNumber, original, Retake, RetakeNumber, Span, Status }
import ./pages { Page, Wanted }
import ./refusals
import ./state { cut_keeps_continuity, database, keeps_continuity, Mismatch, record_stays, State }
import ./tags { Tag }

pub fn add_routes(edit router: http.Router<Text>) {
  router.read("GET /shots/:name/retakes", list)
  router.read("GET /shots/:name/retakes/:retake", show)
  router.write("POST /shots/:name/retakes", open)
  router.write("POST /shots/:name/retakes/:retake/restart", restart)
  router.write("POST /shots/:name/retakes/:retake/cancel", cancel)

  // Comparing 10,000 frames of the largest setup takes more than the usual second.
  router.with(http.Options { cpu: 10s }, group => {
    group.write("POST /shots/:name/retakes/:retake/approve", approve)
  })
}

data RetakeReply is Json {
  retake: RetakeNumber,
  frames: Span,
  status: Status,
  frames_logged: Int,
  must_match: Setup?,              // while it's open
  differs_at: FrameNumber?,        // while it's open, if there are differences
  differences: List<Difference>?,  // while it's open, once it has a frame
}

fn reply_for(state: State, name: Tag, retake: RetakeNumber) -> RetakeReply {
  Retake { span, status } = error.found(state.retakes.get((name, retake)))
  frames_logged = state.frames.count_under((name, retake))
  is_compared = status is :open and frames_logged > 0
  mismatch = if is_compared { state.first_mismatch(name, retake, span) } else { none }
  RetakeReply {
    retake,
    frames: span,
    status,
    frames_logged,
    must_match: if status is :open { state.recorded_setup(name, span) } else { none },
    differs_at: mismatch?.frame,
    differences: if is_compared { some(mismatch?.differences else []) } else { none },
  }
}

fn list(_: SignedIn<Text>, request: Request, name: Tag, wanted: Wanted) -> Page<RetakeReply> {
  database.read(request, state => {
    if not state.shots.has(name) { fail error.not_found() }
    rows = state.retakes.all().under(name)
    Page(rows.page(wanted.cursor, wanted.limit, ((_, retake), _) => reply_for(state, name, retake)))
  })
}

fn show(_: SignedIn<Text>, request: Request, name: Tag, retake: RetakeNumber) -> RetakeReply {
  database.read(request, state => reply_for(state, name, retake))
}

fn open(caller: SignedIn<Text>, request: Request, name: Tag, span: Span) -> Response {
  database.write(request, caller, (state, tx) => {
    access.permit(state, tx, :plan_retakes)
    _ = state.active_shot(name)
    add_retake(edit state, name, span)
  })
}

fn approve(caller: SignedIn<Text>, request: Request, name: Tag, retake: RetakeNumber) -> Response {
  database.write(request, caller, (state, tx) => {
    access.permit(state, tx, :approve)
    approve_if_matching(edit state, name, retake, tx.user_id, tx.now)
  })
}

fn approve_if_matching(
  edit state: State,
  name: Tag,
  retake: RetakeNumber,
  supervisor: Text,
  now: Moment,
) -> Response {
  // An open retake that's complete and has no frame at fault is always approved. One that has such
  // a frame is refused with the earliest, and nothing changes.
  claim if (old state).shots.row(name)?.is_canceled == false
      and (old state).open_span(name, retake) is some(span) {
    if not (old state).has_no_fault(name, retake, span) {
      succeeds
        and result.status == 409
        and (old state).first_mismatch(name, retake, span) is some(Mismatch { frame, differences })
        and identical(result, refusals.continuity_mismatch(frame, differences))
        and identical(state, old state)
    } else if (old state).has_logged(name, retake, span) {
      succeeds and result.status == 200 and state.retakes.row((name, retake))?.status == :approved
    }
  }

  claim if (old state).is_valid() { keeps_continuity(old state, state) }

  span = state.span_of_open_retake(name, retake)

  // A mismatch is reported before any missing frames, since filming those wouldn't mend it.
  if state.first_mismatch(name, retake, span) is some(Mismatch { frame, differences }) {
    return refusals.continuity_mismatch(frame, differences)
  }

  state.require_logged(name, retake, span)
  state.retakes.put((name, retake), Retake { span, status: :approved })
  approval = Approval { take_number: retake, supervisor, approved_at: now }
  film.approve(edit state.approvals, name, span, approval)
  prove if (old state).is_valid() { keeps_continuity(old state, state) } by {
    cut_keeps_continuity(old state, state, name, retake, span)
  }

  http.json_of(200, reply_for(state, name, retake))
}

// Logged frames never change, so a retake that began badly is canceled, and another takes its
// place.
fn restart(caller: SignedIn<Text>, request: Request, name: Tag, retake: RetakeNumber) -> Response {
  database.write(request, caller, (state, tx) => {
    access.permit(state, tx, :plan_retakes)
    span = state.span_of_open_retake(name, retake)
    mark_canceled(edit state, name, retake, span)
    add_retake(edit state, name, span)
  })
}

fn cancel(caller: SignedIn<Text>, request: Request, name: Tag, retake: RetakeNumber) -> Response {
  database.write(request, caller, (state, tx) => {
    access.permit(state, tx, :plan_retakes)
    span = state.span_of_open_retake(name, retake)
    mark_canceled(edit state, name, retake, span)
    http.json_of(200, reply_for(state, name, retake))
  })
}

fn mark_canceled(edit state: State, name: Tag, retake: RetakeNumber, span: Span) {
  proved require state.open_span(name, retake) == span
  claim if (old state).is_valid() { state.is_valid() }

  state.retakes.put((name, retake), Retake { span, status: :canceled })
  proof record_stays(old state, state)
}

fn add_retake(edit state: State, name: Tag, span: Span) -> Response {
  claim if (old state).is_valid() { state.is_valid() }

  state.require_logged(name, original, span)
  state.require_no_open_retake(name, span)
  retake = state.retakes.count_under(name) + 1
  state.retakes.insert((name, retake), Retake { span, status: :open })
  proof record_stays(old state, state)
  http.json_of(201, reply_for(state, name, retake))
}
