// The routes for retaking part of a shot. frames.stet has those for a retake's frames.
import error
import json { Json }
import server/http { Request, Response, SignedIn }
import server/verbs { Verbs }
import ./access
import ./continuity { Difference, Setup }
import ./film { Approval, original, Retake, RetakeNumber, Span, Status }
import ./pages { Page, Wanted }
import ./refusals
import ./state { database, State }
import ./tags { Tag }

pub fn add_routes(edit router: http.Router<Text>) {
  router.read("GET /shots/:name/retakes", list)
  router.read("GET /shots/:name/retakes/:retake", show)
  router.write("POST /shots/:name/retakes", open)
  router.write("POST /shots/:name/retakes/:retake/approve", approve)
  router.write("POST /shots/:name/retakes/:retake/restart", restart)
  router.write("POST /shots/:name/retakes/:retake/cancel", cancel)
}

data RetakeReply is Json {
  retake: RetakeNumber,
  frames: Span,
  status: Status,
  frames_logged: Int,
  must_match: Setup?,              // while it's open
  differences: List<Difference>?,  // while it's open, once it has a frame
}

fn reply_for(state: State, name: Tag, retake: RetakeNumber) -> RetakeReply {
  Retake { span, status } = error.found(state.retakes.get((name, retake)))
  RetakeReply {
    retake,
    frames: span,
    status,
    frames_logged: state.frames.count_under((name, retake)),
    must_match: if status is :open { recorded_setup(state, name, span) } else { none },
    differences: if status is :open {
      differences_at_start(state, name, retake, span)
    } else {
      none
    },
  }
}

// The continuity that's recorded where a retake of this span begins.
fn recorded_setup(state: State, name: Tag, span: Span) -> Setup {
  state.frames.get((name, state.take_in_use(name, span.first), span.first))?.setup
    else panic("a retake is only opened on frames that have been logged")
}

// Returns none until the retake's first frame has been logged.
fn differences_at_start(
  state: State,
  name: Tag,
  retake: RetakeNumber,
  span: Span,
) -> List<Difference>? {
  // The frame that the shot uses now is quoted as `recorded`, and the retake's as `logged`.
  claim match state.frames.row((name, retake, span.first)) {
    some(logged) => state.frame_in_use(name, span.first) is some(recorded)
      and result is some(found)
      and continuity.lists_what_differs(found, recorded.setup, logged.setup)
    none => result is none
  }

  first = try state.frames.get((name, retake, span.first))
  continuity.differences(recorded_setup(state, name, span), first.setup)
}

fn list(_: SignedIn<Text>, request: Request, name: Tag, wanted: Wanted) -> Page<RetakeReply> {
  database.read(request, state => {
    if not state.shots.has(name) { fail error.not_found() }
    rows = state.retakes.all().under(name)
    Page(rows.page(wanted.cursor, wanted.limit, ((_, retake), _) => reply_for(state, name, retake)))
  })
}

fn show(_: SignedIn<Text>, request: Request, name: Tag, retake: RetakeNumber) -> RetakeReply {
  database.read(request, state => reply_for(state, name, retake))
}

fn open(caller: SignedIn<Text>, request: Request, name: Tag, span: Span) -> Response {
  database.write(request, caller, (state, tx) => {
    access.permit(state, tx, :plan_retakes)
    _ = state.active_shot(name)
    add_retake(edit state, name, span)
  })
}

fn approve(caller: SignedIn<Text>, request: Request, name: Tag, retake: RetakeNumber) -> Response {
  database.write(request, caller, (state, tx) => {
    access.permit(state, tx, :approve)
    approve_if_matching(edit state, name, retake, tx.user_id, tx.now)
  })
}

fn approve_if_matching(
  edit state: State,
  name: Tag,
  retake: RetakeNumber,
  supervisor: Text,
  now: Moment,
) -> Response {
  // An open retake that's complete and matches is always approved. One that doesn't match is
  // refused with the differences, and nothing changes.
  claim if (old state).shots.row(name)?.is_canceled == false
      and (old state).open_span(name, retake) is some(span)
      and (old state).frame_in_use(name, span.first) is some(recorded)
      and (old state).frames.row((name, retake, span.first)) is some(logged) {
    if not continuity.setups_match(recorded.setup, logged.setup) {
      spec found = continuity.differences(recorded.setup, logged.setup)
      succeeds
        and result.status == 409
        and identical(result, refusals.continuity_mismatch(span.first, found))
        and identical(state, old state)
    } else if (old state).has_logged(name, retake, span) {
      succeeds and result.status == 200 and state.retakes.row((name, retake))?.status == :approved
    }
  }

  span = state.span_of_open_retake(name, retake)

  // A mismatch is reported before any missing frames, since filming those wouldn't mend it.
  if differences_at_start(state, name, retake, span) is some(found) and not found.is_empty() {
    return refusals.continuity_mismatch(span.first, found)
  }

  state.require_logged(name, retake, span)
  state.retakes.put((name, retake), Retake { span, status: :approved })
  approval = Approval { take_number: retake, supervisor, approved_at: now }
  film.approve(edit state.approvals, name, span, approval)
  http.json_of(200, reply_for(state, name, retake))
}

// Logged frames never change, so a retake that began badly is canceled, and another takes its
// place.
fn restart(caller: SignedIn<Text>, request: Request, name: Tag, retake: RetakeNumber) -> Response {
  database.write(request, caller, (state, tx) => {
    access.permit(state, tx, :plan_retakes)
    span = state.span_of_open_retake(name, retake)
    state.retakes.put((name, retake), Retake { span, status: :canceled })
    add_retake(edit state, name, span)
  })
}

fn cancel(caller: SignedIn<Text>, request: Request, name: Tag, retake: RetakeNumber) -> Response {
  database.write(request, caller, (state, tx) => {
    access.permit(state, tx, :plan_retakes)
    span = state.span_of_open_retake(name, retake)
    state.retakes.put((name, retake), Retake { span, status: :canceled })
    http.json_of(200, reply_for(state, name, retake))
  })
}

fn add_retake(edit state: State, name: Tag, span: Span) -> Response {
  state.require_logged(name, original, span)
  state.require_no_open_retake(name, span)
  retake = state.retakes.count_under(name) + 1
  state.retakes.insert((name, retake), Retake { span, status: :open })
  http.json_of(201, reply_for(state, name, retake))
}
