// The routes for retaking part of a shot. frames.stet has those for a retake's frames.
import error
import json { Json }
import server/http { Request, Response, SignedIn }
import server/verbs { Verbs }
import ./access
import ./continuity { Difference, Setup }
import ./film { Approval, FrameNumber, original, Retake, RetakeNumber, Span, Status, TakeNumber }
import ./pages { Page, Wanted }
import ./refusals
import ./state { cut_keeps_continuity, database, keeps_continuity, Mismatch, record_stays, State }
import ./tags { Tag }

pub fn add_routes(edit router: http.Router<Text>) {
  router.read("GET /shots/:name/retakes", list)
  router.read("GET /shots/:name/retakes/:retake", show)
  router.write("POST /shots/:name/retakes", open)
  router.write("POST /shots/:name/retakes/:retake/restart", restart)
  router.write("POST /shots/:name/retakes/:retake/cancel", cancel)

  // Comparing 10,000 frames of the largest setup takes more than the usual second.
  router.with(http.Options { cpu: 10s }, group => {
    group.write("POST /shots/:name/retakes/:retake/approve", approve)
  })
}

data RetakeReply is Json {
  retake: RetakeNumber,
  frames: Span,
  status: Status,
  frames_logged: Int,
  must_match: Setup?,              // while it's open
  differs_at: FrameNumber?,        // while it's open, if there are differences
  differences: List<Difference>?,  // while it's open, once it has a frame
}

fn reply_for(state: State, name: Tag, retake: RetakeNumber) -> RetakeReply {
  Retake { span, status } = error.found(state.retakes.get((name, retake)))
  frames_logged = state.frames.count_under((name, retake))
  is_compared = status is :open and frames_logged > 0
  mismatch = if is_compared { first_mismatch(state, name, retake, span) } else { none }
  RetakeReply {
    retake,
    frames: span,
    status,
    frames_logged,
    must_match: if status is :open { recorded_setup(state, name, span) } else { none },
    differs_at: mismatch?.frame,
    differences: if is_compared { some(mismatch?.differences else []) } else { none },
  }
}

// The continuity that's recorded where a retake of this span begins.
fn recorded_setup(state: State, name: Tag, span: Span) -> Setup {
  state.frames.get((name, state.recorded_take(name, span.first), span.first))?.setup
    else panic("a retake is only opened on frames that have been logged")
}

// Returns the earliest of the retake's frames that's at fault, with what differs in that one.
fn first_mismatch(state: State, name: Tag, retake: RetakeNumber, span: Span) -> Mismatch? {
  claim match result {
    some(Mismatch { frame, differences }) => is_first_fault(state, name, retake, span, frame)
      and lists_faults(differences, state, name, retake, span, frame)
    none => has_no_fault(state, name, retake, span)
  }

  differences = state.frames.read((name, retake, span.first), logged => {
    continuity.differences(recorded_setup(state, name, span), logged.setup)
  }) else []

  if not differences.is_empty() { return Mismatch { frame: span.first, differences } }

  state.first_swap(name, retake, span)
}

fn list(_: SignedIn<Text>, request: Request, name: Tag, wanted: Wanted) -> Page<RetakeReply> {
  database.read(request, state => {
    if not state.shots.has(name) { fail error.not_found() }
    rows = state.retakes.all().under(name)
    Page(rows.page(wanted.cursor, wanted.limit, ((_, retake), _) => reply_for(state, name, retake)))
  })
}

fn show(_: SignedIn<Text>, request: Request, name: Tag, retake: RetakeNumber) -> RetakeReply {
  database.read(request, state => reply_for(state, name, retake))
}

fn open(caller: SignedIn<Text>, request: Request, name: Tag, span: Span) -> Response {
  database.write(request, caller, (state, tx) => {
    access.permit(state, tx, :plan_retakes)
    _ = state.active_shot(name)
    add_retake(edit state, name, span)
  })
}

fn approve(caller: SignedIn<Text>, request: Request, name: Tag, retake: RetakeNumber) -> Response {
  database.write(request, caller, (state, tx) => {
    access.permit(state, tx, :approve)
    approve_if_matching(edit state, name, retake, tx.user_id, tx.now)
  })
}

fn approve_if_matching(
  edit state: State,
  name: Tag,
  retake: RetakeNumber,
  supervisor: Text,
  now: Moment,
) -> Response {
  // An open retake that's complete and has no frame at fault is always approved. One that has such
  // a frame is refused with the earliest, and nothing changes.
  claim if (old state).shots.row(name)?.is_canceled == false
      and (old state).open_span(name, retake) is some(span) {
    if not has_no_fault(old state, name, retake, span) {
      succeeds
        and result.status == 409
        and first_mismatch(old state, name, retake, span) is some(Mismatch { frame, differences })
        and identical(result, refusals.continuity_mismatch(frame, differences))
        and identical(state, old state)
    } else if (old state).has_logged(name, retake, span) {
      succeeds and result.status == 200 and state.retakes.row((name, retake))?.status == :approved
    }
  }

  claim if (old state).is_valid() { keeps_continuity(old state, state) }

  span = state.span_of_open_retake(name, retake)

  // A mismatch is reported before any missing frames, since filming those wouldn't mend it.
  if first_mismatch(state, name, retake, span) is some(Mismatch { frame, differences }) {
    return refusals.continuity_mismatch(frame, differences)
  }

  state.require_logged(name, retake, span)
  state.retakes.put((name, retake), Retake { span, status: :approved })
  approval = Approval { take_number: retake, supervisor, approved_at: now }
  film.approve(edit state.approvals, name, span, approval)
  prove if (old state).is_valid() { keeps_continuity(old state, state) } by {
    cut_keeps_continuity(old state, state, name, retake, span)
  }

  http.json_of(200, reply_for(state, name, retake))
}

// Logged frames never change, so a retake that began badly is canceled, and another takes its
// place.
fn restart(caller: SignedIn<Text>, request: Request, name: Tag, retake: RetakeNumber) -> Response {
  database.write(request, caller, (state, tx) => {
    access.permit(state, tx, :plan_retakes)
    span = state.span_of_open_retake(name, retake)
    mark_canceled(edit state, name, retake, span)
    add_retake(edit state, name, span)
  })
}

fn cancel(caller: SignedIn<Text>, request: Request, name: Tag, retake: RetakeNumber) -> Response {
  database.write(request, caller, (state, tx) => {
    access.permit(state, tx, :plan_retakes)
    span = state.span_of_open_retake(name, retake)
    mark_canceled(edit state, name, retake, span)
    http.json_of(200, reply_for(state, name, retake))
  })
}

fn mark_canceled(edit state: State, name: Tag, retake: RetakeNumber, span: Span) {
  proved require state.open_span(name, retake) == span
  claim if (old state).is_valid() { state.is_valid() }

  state.retakes.put((name, retake), Retake { span, status: :canceled })
  proof record_stays(old state, state)
}

fn add_retake(edit state: State, name: Tag, span: Span) -> Response {
  claim if (old state).is_valid() { state.is_valid() }

  state.require_logged(name, original, span)
  state.require_no_open_retake(name, span)
  retake = state.retakes.count_under(name) + 1
  state.retakes.insert((name, retake), Retake { span, status: :open })
  proof record_stays(old state, state)
  http.json_of(201, reply_for(state, name, retake))
}

// ## What it means for a retake's frame to be at fault

// The first frame has to match the recorded continuity in full. A later one only has to keep the
// set and the puppets, of the frame that it would replace or of the retake so far.
spec fn is_at_fault(
  state: State,
  name: Tag,
  retake: RetakeNumber,
  span: Span,
  number: FrameNumber,
) -> Bool {
  if number != span.first { return state.has_swap_at(name, retake, span.first, number) }
  logged = state.frames.row((name, retake, number)) else return false
  not any take_number: TakeNumber {
    state.is_recorded_take(name, take_number, number)
      and state.frames.row((name, take_number, number)) is some(recorded)
      and continuity.setups_match(recorded.setup, logged.setup)
  }
}

spec fn has_no_fault(state: State, name: Tag, retake: RetakeNumber, span: Span) -> Bool {
  every number: FrameNumber {
    if span.first <= number <= span.last { not is_at_fault(state, name, retake, span, number) }
  }
}

spec fn is_first_fault(
  state: State,
  name: Tag,
  retake: RetakeNumber,
  span: Span,
  number: FrameNumber,
) -> Bool {
  span.first <= number <= span.last
    and is_at_fault(state, name, retake, span, number)
    and every earlier: FrameNumber {
      if span.first <= earlier < number { not is_at_fault(state, name, retake, span, earlier) }
    }
}

// The frame that it's compared with is quoted as `recorded`, and the retake's as `logged`.
spec fn lists_faults(
  list: [Difference],
  state: State,
  name: Tag,
  retake: RetakeNumber,
  span: Span,
  number: FrameNumber,
) -> Bool {
  if number != span.first {
    return state.lists_swaps(list, name, retake, span.first, number)
  }

  logged = state.frames.row((name, retake, number)) else return false
  any take_number: TakeNumber {
    state.is_recorded_take(name, take_number, number)
      and state.frames.row((name, take_number, number)) is some(recorded)
      and continuity.lists_what_differs(list, recorded.setup, logged.setup)
  }
}
