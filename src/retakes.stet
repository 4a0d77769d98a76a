// The routes for retaking part of a shot. frames.stet has those for a retake's frames.
import error
import json { Json }
import server/http { Request, Response, SignedIn }
import server/verbs { Verbs }
import ./access
import ./film { Retake, RetakeNumber, Span, Status }
import ./pages { Page, Wanted }
import ./state { database, State }
import ./tags { Tag }

pub fn add_routes(edit router: http.Router<Text>) {
  router.read("GET /shots/:name/retakes", list)
  router.read("GET /shots/:name/retakes/:retake", show)
  router.write("POST /shots/:name/retakes", open)
  router.write("POST /shots/:name/retakes/:retake/restart", restart)
  router.write("POST /shots/:name/retakes/:retake/cancel", cancel)
}

data RetakeReply is Json { retake: RetakeNumber, frames: Span, status: Status, frames_logged: Int }

fn reply_for(state: State, name: Tag, retake: RetakeNumber) -> RetakeReply {
  Retake { span, status } = error.found(state.retakes.get((name, retake)))
  RetakeReply {
    retake,
    frames: span,
    status,
    frames_logged: state.frames.count_under((name, retake)),
  }
}

fn list(_: SignedIn<Text>, request: Request, name: Tag, wanted: Wanted) -> Page<RetakeReply> {
  database.read(request, state => {
    if not state.shots.has(name) { fail error.not_found() }
    rows = state.retakes.all().under(name)
    Page(rows.page(wanted.cursor, wanted.limit, ((_, retake), _) => reply_for(state, name, retake)))
  })
}

fn show(_: SignedIn<Text>, request: Request, name: Tag, retake: RetakeNumber) -> RetakeReply {
  database.read(request, state => reply_for(state, name, retake))
}

fn open(caller: SignedIn<Text>, request: Request, name: Tag, span: Span) -> Response {
  database.write(request, caller, (state, tx) => {
    access.permit(state, tx, :plan_retakes)
    _ = state.active_shot(name)
    add_retake(edit state, name, span)
  })
}

// Logged frames never change, so a retake that began badly is canceled, and another takes its
// place.
fn restart(caller: SignedIn<Text>, request: Request, name: Tag, retake: RetakeNumber) -> Response {
  database.write(request, caller, (state, tx) => {
    access.permit(state, tx, :plan_retakes)
    span = state.span_of_open_retake(name, retake)
    state.retakes.put((name, retake), Retake { span, status: :canceled })
    add_retake(edit state, name, span)
  })
}

fn cancel(caller: SignedIn<Text>, request: Request, name: Tag, retake: RetakeNumber) -> Response {
  database.write(request, caller, (state, tx) => {
    access.permit(state, tx, :plan_retakes)
    span = state.span_of_open_retake(name, retake)
    state.retakes.put((name, retake), Retake { span, status: :canceled })
    http.json_of(200, reply_for(state, name, retake))
  })
}

fn add_retake(edit state: State, name: Tag, span: Span) -> Response {
  state.require_logged(name, span)
  state.require_no_open_retake(name, span)
  retake = state.retakes.count_under(name) + 1
  state.retakes.insert((name, retake), Retake { span, status: :open })
  http.json_of(201, reply_for(state, name, retake))
}
